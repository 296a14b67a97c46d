#!/usr/bin/env node
// A browser may freeze a page that's left, and show it again on Back without loading it. A scene's
// tab never does, so this has Chromium do it to results that are showing someone's votes.
import assert from "node:assert/strict";
import { spawn, spawnSync } from "node:child_process";
import { once } from "node:events";
import { writeFileSync } from "node:fs";
import { createServer, request } from "node:http";
import { setTimeout as sleep } from "node:timers/promises";

const { PROGRAM, PORT, SKIP_FILE, CHROME_PATH: chromium = "chromium" } = process.env;
const admin = { email: "admin@example.com", password: "a-long-password" };

if (spawnSync(chromium, ["--version"]).status !== 0) {
  writeFileSync(SKIP_FILE, "Chromium isn't installed");
  process.exit(0);
}

const server = spawn(PROGRAM, {
  env: { ...process.env, ADMIN_EMAIL: admin.email, ADMIN_PASSWORD: admin.password },
  stdio: "ignore",
});

// Whether a page that says no-store is frozen depends on the browser and on timing, so this relay
// drops that header.
const relayPort = Number(PORT) + 1;
const site = `http://127.0.0.1:${relayPort}`;
createServer((asked, answer) => {
  const { method, url: path, headers } = asked;
  asked.pipe(request({ host: "127.0.0.1", port: PORT, method, path, headers }, reply => {
    delete reply.headers["cache-control"];
    reply.pipe(answer.writeHead(reply.statusCode, reply.headers));
  }).on("error", () => answer.destroy()));
}).listen(relayPort, "127.0.0.1");

const flags = ["--headless", "--no-sandbox", "--remote-debugging-pipe", "--user-data-dir=profile"];
const browser = spawn(chromium, flags, { stdio: ["ignore", "ignore", "ignore", "pipe", "pipe"] });

process.on("exit", () => { server.kill(); browser.kill(); });
setTimeout(() => assert.fail("timed out"), 120_000).unref();

// Chromium's debugging protocol is JSON, with a zero byte after each message.
const replies = new Map();
let unread = "";
browser.stdio[4].setEncoding("utf8").on("data", chunk => {
  const messages = (unread + chunk).split("\0");
  unread = messages.pop();
  for (const { id, result } of messages.map(text => JSON.parse(text))) replies.get(id)?.(result);
});

function send(method, params, sessionId) {
  const id = replies.size + 1;
  browser.stdio[3].write(JSON.stringify({ id, method, params, sessionId }) + "\0");
  return new Promise(resolve => replies.set(id, resolve));
}

async function until(condition) { while (!await condition()) await sleep(100); }

let cookie = "";
async function call(path, args) {
  const headers = { "content-type": "application/json", cookie };
  const reply = await fetch(`${site}/_calls/${path}`, { method: "POST", headers, body: JSON.stringify(args) });
  assert(reply.ok, `${path} got ${reply.status}`);
  cookie ||= reply.headers.getSetCookie().map(line => line.split(";")[0]).join("; ");
  return reply.json();
}

await until(() => fetch(`${site}/healthz`).then(reply => reply.ok, () => false));
await call("account/sign_in", admin);
const id = await call("polls/create", { terms: { question: "What next?" } });
for (const title of ["Dog day", "Plants"]) await call("ideas/add", { poll_id: id, wording: { title } });
const ideas = (await call("ideas/list", { poll_id: id })).map(listed => listed.idea);
const { poll } = await call("polls/one", { id });
await call("voting/open", { seen: { poll, ideas }, deadline: new Date(Date.now() + 5_000) });
await call("ballots/save", { poll_id: id, replacing: 0, votes: { [ideas[0].id]: 5, [ideas[1].id]: -1 } });
await until(() => call("results/of_poll", { poll_id: id }));

const { targetId } = await send("Target.createTarget", { url: "about:blank" });
const { sessionId } = await send("Target.attachToTarget", { targetId, flatten: true });
const evaluate = async expression =>
  (await send("Runtime.evaluate", { expression, userGesture: true }, sessionId))?.result.value;
const myVotes = () => evaluate(`[...document.querySelectorAll(".mine")].map(it => it.textContent).join()`);

for (const [name, value] of cookie.split("; ").map(pair => pair.split("="))) {
  await send("Network.setCookie", { name, value, url: site }, sessionId);
}

// The server draws the first screen, so the switch may be there before the page's script is.
await send("Page.navigate", { url: `${site}/polls/${id}` }, sessionId);
await until(() => evaluate(`document.readyState == "complete" && !!document.querySelector("[role=switch]")`));
await evaluate(`document.querySelector("[role=switch]").click()`);
await until(async () => await myVotes() == "5 for,1 against");

// Only a page that was frozen still has this listener, which hears before the page is painted.
await evaluate(`addEventListener("pageshow", () => window.shownOnReturn = document.querySelectorAll(".mine").length)`);
await send("Page.navigate", { url: `http://localhost:${PORT}/healthz` }, sessionId);
await until(() => evaluate(`location.pathname == "/healthz"`));
await evaluate("history.back()");
await until(() => evaluate("window.shownOnReturn != null"));
assert.equal(await evaluate("window.shownOnReturn"), 0, "the page came back with votes showing");
await sleep(1_000);
assert.equal(await myVotes(), "", "the votes were shown again");

send("Browser.close");
await once(browser, "exit");
process.exit(0);
