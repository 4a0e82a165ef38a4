#!/usr/bin/env node
// Kills a real Chromium, which a page test can't do, and looks at what its next visit has.
import assert from "node:assert/strict";
import { mkdtempSync, rmSync } from "node:fs";
import { tmpdir } from "node:os";
import { join } from "node:path";
import { setTimeout as sleep } from "node:timers/promises";
import { launch, serve } from "./parts/chromium.mjs";

const loops = new Map([
  [1, [120, 404, -28, 21, 11, 382]],
  [2, [33, 184, 27, -40, -137, 430]],
  [3, [76, 158, 152, 44, -166, 441]],
]);

setTimeout(() => assert.fail("it took over three minutes"), 180_000).unref();
const site = await serve(process.env.SITE, process.env.PORT);
const profile = mkdtempSync(join(tmpdir(), "killed-"));

const shows = (tab, text) => tab.run((text) => document.body?.innerText.includes(text), text);

async function waitFor(tab, text, seconds) {
  const deadline = Date.now() + 1000 * seconds;
  while (!(await shows(tab, text))) {
    assert(Date.now() < deadline, `the page didn't show "${text}" within ${seconds} s`);
    await sleep(20);
  }
}

async function visit(browser) {
  const tab = await browser.openTab();
  await tab.send("Page.navigate", { url: site });
  await waitFor(tab, "Postmarks", 60);
  return tab;
}

async function press(tab, label) {
  await waitFor(tab, label, 30);
  await tab.run((label) => {
    [...document.querySelectorAll("button")].find((it) => it.innerText.trim() === label).click();
  }, label);
}

function openRound(tab, round) {
  return tab.run((round) => document.querySelectorAll("[role=tab]")[round - 1].click(), round);
}

function readDials(tab) {
  return tab.run(() => [...document.querySelectorAll("[type=range]")].map((it) => +it.value));
}

async function winRound(tab, round) {
  await openRound(tab, round);
  for (const [dial, setting] of loops.get(round).entries()) {
    await tab.run((dial, setting) => {
      const slider = document.querySelectorAll("[type=range]")[dial];
      slider.value = setting;
      for (const type of ["input", "change"]) {
        slider.dispatchEvent(new Event(type, { bubbles: true }));
      }
    }, dial, setting);
  }

  for (const label of ["Mail it", "Skip", "Keep tuning"]) await press(tab, label);
}

// Chromium writes localStorage to disk a few seconds after the page opens, and then waits a minute.
let browser = launch(profile);
const first = await visit(browser);
for (const round of loops.keys()) {
  await sleep(8000);
  await winRound(first, round);
}

await sleep(5000);

// The second kill comes before what was recovered is on disk, and then three tabs open at once.
let tabs;
for (const count of [1, 3]) {
  await browser.kill();
  browser = launch(profile);
  tabs = await Promise.all(Array.from({ length: count }, () => visit(browser)));
  await Promise.all(tabs.map((tab) => waitFor(tab, "Postmarks 3/7", 2)));
  for (const [round, loop] of loops.entries()) {
    await openRound(tabs[0], round);
    assert.deepEqual(await readDials(tabs[0]), loop);
  }
}

// With no tab open, clearing the site's data leaves nothing to come back.
for (const tab of tabs) await tab.close();
await sleep(1000);
const settings = await browser.openTab();
await settings.send("Storage.clearDataForOrigin", { origin: site, storageTypes: "all" });
const last = await visit(browser);
await sleep(2000);
assert(await shows(last, "Postmarks 0/7"), "the page didn't start afresh");

await browser.kill();
rmSync(profile, { recursive: true, maxRetries: 5 });
