#!/usr/bin/env node
// Chooses every page of the largest shelf list in the built site, and withdraws the spares.
import assert from "node:assert/strict";
import { downloadBackup, restoreBackup, withCopies } from "./support/backups.mjs";
import { inBrowser } from "./support/browser.mjs";

const size = 9999;

async function timed(what, steps) {
  const start = performance.now();
  await steps();
  console.log(`${what}: ${Math.round(performance.now() - start)} ms`);
}

await inBrowser(async (tab) => {
  // Nearly every volume is a later copy of one of the sample's.
  await tab.visit("/backup");
  const sample = await downloadBackup(tab);
  const originals = sample.volumes.map(([, volume]) => volume);
  const catalog = withCopies(sample, size, (id) => ({ shelf_mark: `Z ${id}` }));
  await restoreBackup(tab, catalog);
  await tab.waitFor("9,999 volumes.");

  await timed("the shelf list", () => tab.visit("/volumes"));
  await timed("choosing every page", async () => {
    await tab.run(() => {
      const select = [...document.querySelectorAll("select")].pop();
      select.value = "100";
      select.dispatchEvent(new Event("change", { bubbles: true }));
    });

    for (let page = 0; page < size / 100; page++) {
      await tab.run(() => document.querySelector(".choice input").click());
      await tab.run(() => document.querySelector("[aria-label='Next page']").click());
    }

    await tab.waitFor("9,999 chosen");
  });

  await timed("the question", async () => {
    await tab.click("Withdraw the spares…");
    await tab.waitFor("9,504 volumes will go");
  });

  await timed("withdrawing", async () => {
    await tab.click("Withdraw");
    await tab.waitFor("9,504 volumes have been withdrawn.");
  });

  // What's left is the sample without its own two spares, and each copy of A 1, since the library
  // has no whole Sforno on Genesis 12-14.
  for (const [at, [, volume]] of catalog.volumes.entries()) {
    const mark = originals[at % originals.length].shelf_mark;
    volume.is_withdrawn = at < originals.length ? ["D 1", "T 1"].includes(mark) : mark !== "A 1";
  }

  await tab.visit("/backup");
  assert.deepEqual(await downloadBackup(tab), catalog);
});
