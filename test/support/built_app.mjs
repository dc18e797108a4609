// Drives the built server and a Chromium with a profile on disk, for what a scene's tab can't show.
import { spawn, spawnSync } from "node:child_process";
import { once } from "node:events";
import { writeFileSync } from "node:fs";
import { setTimeout as sleep } from "node:timers/promises";

const url = process.env.URL;
const password = "a-long-password";

export async function until(what, condition) {
  for (const end = Date.now() + 60_000; Date.now() < end; await sleep(100)) {
    const result = await condition();
    if (result) return result;
  }
  throw new Error(`Gave up waiting for ${what}.`);
}

process.setMaxListeners(0);

function start(command, args, options) {
  const child = spawn(command, args, options);
  process.on("exit", () => child.kill());
  return child;
}

// ## The server

let log = "";

export async function startServer() {
  const settings = { ADMIN_EMAIL: "admin@example.com", ADMIN_PASSWORD: password, SMTP: "log" };
  const server = start(process.env.PROGRAM, [], { env: { ...process.env, ...settings } });
  for (const stream of [server.stdout, server.stderr]) stream.on("data", text => (log += text));
  await until("the server", () => fetch(`${url}/healthz`).then(reply => reply.ok, () => false));
}

async function post(call, args, cookie = "") {
  const reply = await fetch(`${url}/_calls/${call}`, {
    method: "POST",
    headers: { "content-type": "application/json", "idempotency-key": crypto.randomUUID(), cookie },
    body: JSON.stringify(args),
  });
  if (!reply.ok) throw new Error(`${call}: ${await reply.text()}`);
  return reply;
}

// Returns a function that makes calls as that person.
export async function signedIn(name) {
  const reply = await post("account/sign_in", { email: `${name}@example.com`, password });
  const cookie = reply.headers.getSetCookie().map(it => it.split(";")[0]).join("; ");
  return async (call, args = {}) => JSON.parse(await (await post(call, args, cookie)).text() || "null");
}

export async function invited(admin, name) {
  const since = log.length;
  await admin("people/invite", { role: "commissioner", email: `${name}@example.com`, details: { name } });
  const [, code] = await until("the invitation", () => log.slice(since).match(/\/reset#(\w+)"/));
  await post("reset/set_password", { code, password });
  return signedIn(name);
}

// ## The browser

// The script is skipped if there's none.
function findChromium() {
  const { CHROME, CHROME_PATH, SKIP_FILE } = process.env;
  const found = [CHROME, CHROME_PATH, "chromium", "chromium-browser", "google-chrome"]
    .find(command => command && spawnSync(command, ["--version"]).status === 0);
  if (found) return found;
  writeFileSync(SKIP_FILE, "It needs Chromium.");
  process.exit(0);
}

// Each target is a control's whole label.
export async function openBrowser(profile) {
  const flags = ["--headless", "--no-sandbox", "--no-first-run", "--remote-debugging-pipe"];
  const child = start(findChromium(), [...flags, "--window-size=1280,1000", `--user-data-dir=${profile}`, "about:blank"], {
    stdio: ["ignore", "ignore", "ignore", "pipe", "pipe"],
  });

  const waiting = [];
  let unread = "", sessionId;
  child.stdio[4].setEncoding("utf8").on("data", text => {
    const messages = (unread + text).split("\0");
    unread = messages.pop();
    for (const message of messages.map(it => JSON.parse(it))) waiting[message.id]?.(message.result);
  });

  const send = (method, params = {}) => new Promise(resolve => {
    const id = waiting.push(resolve) - 1;
    child.stdio[3].write(JSON.stringify({ id, method, params, sessionId }) + "\0");
  });

  const { targetId } = await until("a tab", async () =>
    (await send("Target.getTargets")).targetInfos.find(it => it.type === "page"));
  ({ sessionId } = await send("Target.attachToTarget", { targetId, flatten: true }));

  const evaluate = async expression =>
    (await send("Runtime.evaluate", { expression, returnByValue: true }))?.result.value;
  const control = label => `[...(document.querySelector(":modal") ?? document).querySelectorAll("a, button, input, select, textarea")]
    .find(it => (it.ariaLabel ?? it.labels?.[0]?.firstChild.textContent ?? it.textContent).trim() === ${JSON.stringify(label)})`;
  const shows = text => until(`“${text}”`, () => evaluate(`document.body.innerText.includes(${JSON.stringify(text)})`));

  async function click(label) {
    // The page drops a press that comes too soon after the last, as half of a double click.
    await sleep(700);
    const { x, y, width, height } = await until(label, () => evaluate(`${control(label)}?.getBoundingClientRect().toJSON()`));
    for (const type of ["mousePressed", "mouseReleased"]) {
      await send("Input.dispatchMouseEvent", { type, x: x + width / 2, y: y + height / 2, button: "left", clickCount: 1 });
    }
  }

  async function keys(text) {
    for (const key of text) {
      await send("Input.dispatchKeyEvent", { type: "keyDown", key, text: key });
      await send("Input.dispatchKeyEvent", { type: "keyUp", key });
    }
  }

  async function type(label, text) {
    await click(label);
    await keys(text);
  }

  return {
    click, evaluate, keys, send, shows, type,
    value: label => evaluate(`${control(label)}.value`),

    async signIn(name, address) {
      await send("Page.navigate", { url: url + address });
      await type("Email", `${name}@example.com`);
      await type("Password", password);
      await click("Sign in");
      await shows("Sign out");
    },

    async close() {
      sessionId = undefined;
      send("Browser.close");
      await once(child, "exit");
    },
  };
}
