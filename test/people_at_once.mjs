#!/usr/bin/env node
// The accounts and their details are read one after the other, so another core can invite or
// withdraw someone in between. A refusal would replace a clerk's screen, and any dialog on it.
import { signedIn, startServer } from "./support/built_app.mjs";

await startServer();
const admin = await signedIn("admin");
const invite = name =>
  admin("people/invite", { role: "commissioner", email: `${name}@example.com`, details: { name } });
for (let number = 0; number < 300; number++) await invite(`c${number}`);

let isChanging = true;
const readers = ["people/list", "ward/month", "ward/year"].flatMap(call => [call, call]).map(async call => {
  while (isChanging) await admin(call);
});

for (let round = 0; round < 200; round++) {
  await invite(`bo${round}`);
  const { id } = (await admin("people/list")).find(it => it.details.name === `bo${round}`);
  await admin("people/withdraw", { id });
}

isChanging = false;
await Promise.all(readers);
process.exit(0);
