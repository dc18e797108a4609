#!/usr/bin/env node
// Chromium saves what's in a page's fields to its profile, to restore a session. A scene can't see
// those files, so this signs out, closes a real browser and searches them all.
import { readFileSync, readdirSync } from "node:fs";
import { join, resolve } from "node:path";
import { setTimeout as sleep } from "node:timers/promises";
import { invited, openBrowser, signedIn, startServer } from "./support/built_app.mjs";

const [name, note] = ["Noda Jiro", "Behind with the rent"];

// Chromium writes its session a few seconds after a field has changed.
const pause = () => sleep(10_000);

await startServer();
const admin = await signedIn("admin");
const ann = await invited(admin, "ann");
const annId = (await admin("people/list")).find(it => it.email.startsWith("ann")).id;
await ann("diary/add", { entry: { activity: { date: "2020-02-10", kind: "visit" }, who: name, note } });
await ann("watch_list/add", { household: { name, note } });
await ann("returns/hand_in", { seen: (await ann("returns/month", { month: "2020-02" })).offer });

const cases = {
  async "a new entry"(tab) {
    await tab.signIn("ann", "/diary");
    await tab.click("New entry");
    await tab.type("Who or where", name);
    await tab.type("Private note", note);
    await pause();
    await tab.click("Save");
    await tab.shows("Written for");
  },

  async "an entry that's only opened"(tab) {
    await tab.signIn("ann", "/diary?month=2020-02");
    await tab.click(`Edit ${name} on Mon, Feb 10`);
    await pause();
    await tab.click("Cancel");
  },

  async "a household"(tab) {
    await tab.signIn("ann", "/watch");
    await tab.click("Add a household");
    await tab.type("Name", `${name} junior`);
    await tab.type("Private note", note);
    await pause();
    await tab.click("Save");
    await tab.shows("has been added");
  },

  async "a round"(tab) {
    await tab.signIn("ann", "/watch");
    await tab.click("Write a round");
    await tab.click(name);
    await tab.type(`Note for ${name}`, note);
    await pause();
    await tab.click("Save");
    await tab.shows("1 entry written");
  },

  async "a search"(tab) {
    await tab.signIn("ann", "/search");
    await tab.type("Words to find", name);
    await tab.shows("found");
    await pause();
  },

  async "an unsent question"(tab) {
    await tab.signIn("admin", `/ward/2020-02/${annId}`);
    await tab.click("Question a total");
    await tab.type("Your question", note);
    await pause();
  },

  // A page stores its typing when it's hidden, and erasing that leaves it in the browser's files.
  async "an unsent question in a tab that's been hidden"(tab) {
    await tab.signIn("admin", `/ward/2020-02/${annId}`);
    await tab.click("Question a total");
    await tab.type("Your question", note);
    await tab.send("Target.createTarget", { url: "about:blank" });
    await pause();
    await tab.send("Page.bringToFront");
  },

  // This shows that the search below can find a text.
  async "a field that nothing protects"(tab) {
    await tab.signIn("ann", "/search");
    await tab.evaluate(`document.body.prepend(Object.assign(document.createElement("textarea"), { ariaLabel: "Bare" }))`);
    await tab.type("Bare", note);
    await pause();
  },
};

function filesWithEitherText(profile) {
  const wanted = [name, note].flatMap(text => [Buffer.from(text), Buffer.from(text, "utf16le")]);
  return readdirSync(profile, { recursive: true, withFileTypes: true })
    .filter(entry => entry.isFile())
    .map(entry => join(entry.parentPath, entry.name))
    .filter(file => wanted.some(bytes => readFileSync(file).includes(bytes)));
}

const results = await Promise.all(Object.entries(cases).map(async ([title, steps], number) => {
  const profile = resolve(`profile-${number}`);
  const tab = await openBrowser(profile);
  await steps(tab);
  await tab.click("Sign out");
  await tab.shows("Welcome");
  await tab.close();
  const found = filesWithEitherText(profile);
  console.log(`${title}: ${found.length ? `left in ${found.join(", ")}` : "nothing is left"}`);
  return (found.length > 0) === (title === "a field that nothing protects");
}));

process.exit(results.every(Boolean) ? 0 : 1);
