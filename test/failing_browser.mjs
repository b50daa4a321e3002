#!/usr/bin/env node
// Has a real Chromium fail under the built page, in the ways that a page test can't: its database
// throws, its files can't be read, or another tab stops in the middle of a save.
import assert from "node:assert/strict";
import { spawn } from "node:child_process";
import { once } from "node:events";
import { mkdtempSync, readFile, rmSync } from "node:fs";
import { createServer } from "node:http";
import { tmpdir } from "node:os";
import { join } from "node:path";
import { setTimeout as sleep } from "node:timers/promises";

const server = createServer((request, response) => {
  const file = request.url === "/" ? "/index.html" : request.url;
  readFile(join(process.env.SITE, file), (error, body) => {
    const type = file.endsWith(".js") ? "text/javascript" : "text/html";
    response.writeHead(error ? 404 : 200, { "content-type": type }).end(body);
  });
}).listen(0, "127.0.0.1");
await once(server, "listening");
const url = `http://127.0.0.1:${server.address().port}`;

const profile = mkdtempSync(join(tmpdir(), "carving-"));
const flags = ["--headless", "--disable-gpu", "--remote-debugging-pipe", `--user-data-dir=${profile}`];
if (process.getuid() === 0) flags.push("--no-sandbox"); // Root can't have Chromium's own sandbox.
const chromium = spawn("chromium", flags, { stdio: ["ignore", "ignore", "ignore", "pipe", "pipe"] });
const exited = once(chromium, "exit");

const replies = [];
let unread = "", isPaused = false;
chromium.stdio[4].on("data", chunk => {
  const messages = (unread + chunk).split("\0");
  unread = messages.pop();
  for (const message of messages.map(text => JSON.parse(text))) {
    replies[message.id]?.(message);
    if (message.method === "Debugger.paused") isPaused = true;
    if (message.method === "Debugger.resumed") isPaused = false;
  }
});

async function send(method, params, sessionId) {
  const { result, error } = await new Promise(resolve => {
    const id = replies.push(resolve) - 1;
    chromium.stdio[3].write(JSON.stringify({ id, method, params, sessionId }) + "\0");
  });
  assert.ifError(error ?? result.exceptionDetails);
  return result;
}

async function within(seconds, what, isSo) {
  for (const end = Date.now() + seconds * 1000; !(await isSo()); await sleep(50)) {
    assert.ok(Date.now() < end, `not within ${seconds} s: ${what}`);
  }
}

// Each tab has a window of its own, since a hidden one has no frames.
async function openTab() {
  const { targetId } = await send("Target.createTarget", { url, newWindow: true });
  const { sessionId } = await send("Target.attachToTarget", { targetId, flatten: true });
  const tab = {
    send: (method, params) => send(method, params, sessionId),
    close: () => send("Target.closeTarget", { targetId }),
    run: async expression => (await tab.send("Runtime.evaluate", { expression, returnByValue: true })).result.value,
    texts: selector => tab.run(`[...document.querySelectorAll("${selector}")].map(it => it.textContent)`),
    says: async words => (await tab.texts("main")).join().includes(words),
    lists: async names => (await tab.texts(".shelf h3")).join() === names.join(),
    async click(...labels) {
      for (const label of labels) {
        await within(30, `a button "${label}"`, () => tab.run(`[...document.querySelectorAll("button")]
          .filter(it => (it.ariaLabel ?? it.textContent) === "${label}").map(it => it.click()).length`));
        await sleep(300);
      }
    },
  };
  await within(30, "the page", () => tab.says("Shelf"));
  return tab;
}

const notice = "couldn't look";

async function expectNotice(tab) {
  await within(15, "the notice", async () => {
    assert.ok(!(await tab.says("Nothing is here yet")) && !(await tab.says("Can't be read")));
    return tab.says(notice);
  });
}

async function expectRecovery(tab) {
  await within(10, "the whole list", async () => !(await tab.says(notice)) && tab.lists(["Cliff 2", "Cliff 1"]));
  await tab.close();
}

// Changes the tab's work, and stops the tab when its save calls `method`.
async function stopSaving(tab, method) {
  await tab.run(`window.sound = ${method};
    ${method} = function (...given) { ${method} = sound; debugger; return sound.apply(this, given) }`);
  await tab.click("Shields", "Add a shield", "Disc");
  await within(30, "a save", () => isPaused);
}

async function check() {
  const first = await openTab();
  await within(30, "the mason", () => first.says("the mason is"));
  for (const names of [["Cliff 1"], ["Cliff 2", "Cliff 1"]]) {
    await first.click("New cliff", "Ask the mason", "Keep this cliff", "Shelf");
    await within(30, "a work", async () => (await first.lists(names)) && !(await first.says("Not saved")));
    await first.click("Close");
  }

  for (const [method, failure] of [
    ["IDBDatabase.prototype.transaction", `throw new DOMException("", "InvalidStateError")`],
    ["Blob.prototype.arrayBuffer", `return Promise.reject(new DOMException("", "NotReadableError"))`],
  ]) {
    console.log(`${method} fails`);
    const tab = await openTab();
    await tab.run(`window.sound = ${method}; ${method} = () => { ${failure} }`);
    await tab.click("Shelf");
    await expectNotice(tab);
    await tab.run(`${method} = sound`);
    await expectRecovery(tab);
  }

  await first.send("Debugger.enable");
  console.log("another tab stops with the page's lock");
  await stopSaving(first, "Blob.prototype.arrayBuffer");
  const fresh = await openTab();
  await fresh.click("Shelf");
  await expectNotice(fresh);
  await first.send("Debugger.resume");
  await expectRecovery(fresh);

  console.log("another tab stops with the database waiting too");
  const tab = await openTab();
  await tab.click("Shelf");
  await within(30, "the list", () => tab.lists(["Cliff 2", "Cliff 1"]));
  await tab.click("Close");
  await stopSaving(first, "IDBObjectStore.prototype.put");
  await tab.click("Shelf");
  await expectNotice(tab);
  await tab.click("Open Cliff 1");
  await within(20, "a message", () => tab.says("“Cliff 1” couldn't be opened."));
  await first.send("Debugger.resume");
  await expectRecovery(tab);
}

try {
  await Promise.race([check(), sleep(300_000, 0, { ref: false }).then(() => assert.fail("it hung"))]);
} finally {
  chromium.stdio[3].end(); // Chromium closes when its pipe does.
  await exited;
  server.close();
  rmSync(profile, { recursive: true, force: true, maxRetries: 5 });
}
