#!/usr/bin/env node
// A browser that's killed keeps each change that was two seconds old, or had been issued.
import assert from "node:assert/strict";
import { mkdtempSync, rmSync } from "node:fs";
import { tmpdir } from "node:os";
import { join } from "node:path";
import { setTimeout as sleep } from "node:timers/promises";
import { open, serve } from "./chromium.mjs";

const address = await serve(process.env.SITE, process.env.PORT);
const profile = mkdtempSync(join(tmpdir(), "crash-"));
let page = await open(address, profile);

async function crashAndExpect(ending, stamp) {
  await page.kill();
  page = await open(address, profile);
  await page.until((words, stamped) => {
    const text = (selector) => document.querySelector(selector).textContent;
    return text("#step-10 p").endsWith(words) && text(".stamp").startsWith(stamped);
  }, ending, stamp);
  assert.equal((await page.text("#step-10 p")).split("at the back. ")[1], ending);
  assert.equal((await page.text(".stamp")).split(",")[0], stamp);
}

// Chromium writes out the first few saves within seconds, and then holds them for a minute.
await page.click("Edit step 10");
for (const words of ["One.", "Two.", "Three.", "Four."]) {
  await page.append("#passage-1", ` ${words}`);
  await sleep(4000);
}

await page.append("#passage-1", " Wear gloves.");
for (const label of ["Editions", "Issue edition", "Issue"]) await page.click(label);
assert.match(await page.text(".toast"), /Issued edition 1/);
await crashAndExpect("One. Two. Three. Four. Wear gloves.", "Revision 1");

await page.click("Edit step 10");
await page.append("#passage-1", " Last.");
await sleep(2000);
await crashAndExpect("One. Two. Three. Four. Wear gloves. Last.", "Proof");

await page.kill();
rmSync(profile, { recursive: true, maxRetries: 5 });
