#!/usr/bin/env node
// Types on while "Save and add another" waits for its reply. A scene aims each key at a field, so
// only a real browser shows where keys go by themselves.
import { resolve } from "node:path";
import { setTimeout as sleep } from "node:timers/promises";
import { invited, openBrowser, signedIn, startServer } from "./support/built_app.mjs";

// Each gives what she does before the reply comes.
const cases = {
  async both(tab) {
    await tab.type("Who or where", "Kato");
    await tab.type("Private note", "Has a cough");
  },
  name: tab => tab.type("Who or where", "Kato"),
  note: tab => tab.type("Private note", "Has a cough"),

  async unaimed(tab) {
    await tab.keys("Kato");
    await tab.type("Private note", "Has a cough");
  },

  async tabbed(tab) {
    await tab.keys("Kato");
    for (const type of ["keyDown", "keyUp"]) {
      await tab.send("Input.dispatchKeyEvent", { type, key: "Tab", windowsVirtualKeyCode: 9 });
    }
    await tab.shows("Written for");
    await tab.keys("Has a cough");
  },

  // The reply comes in the middle of the note. A space would press a button that had the focus.
  async across(tab) {
    await tab.type("Private note", "H");
    await tab.shows("Written for");
    await tab.keys("as a cough");
  },
};

await startServer();
const admin = await signedIn("admin");
const callers = {};
for (const name in cases) callers[name] = await invited(admin, name);

const results = await Promise.all(Object.entries(cases).map(async ([name, typeOn]) => {
  const tab = await openBrowser(resolve(name));
  await tab.signIn(name, "/diary");
  await tab.click("New entry");
  await tab.type("Who or where", "Ueda");
  await tab.send("Network.enable");
  await tab.send("Network.emulateNetworkConditions", {
    offline: false, latency: 4000, downloadThroughput: -1, uploadThroughput: -1,
  });

  await tab.click("Save and add another");
  await Promise.all([typeOn(tab), tab.shows("Written for")]);
  await sleep(1000);
  const [who, note] = [await tab.value("Who or where"), await tab.value("Private note")];
  const diary = (await callers[name]("diary/month")).entries.map(it => `${it.entry.who}:${it.entry.note}`);
  await tab.close();
  console.log(`${name}: ${JSON.stringify({ who, note, diary })}`);

  // On a busy machine the reply may beat her, and then a field takes the end of its own text.
  return diary.join() === "Ueda:" && "Kato".endsWith(who) && "Has a cough".endsWith(note);
}));

process.exit(results.every(Boolean) ? 0 : 1);
