#!/usr/bin/env node
// Downloads and restores backups in the built site, through the browser's real file chooser. The
// question about a restore once vanished there while every page test passed.
import assert from "node:assert/strict";
import { setTimeout as sleep } from "node:timers/promises";
import { chooseBackup, downloadBackup, withCopies, workTitled } from "./support/backups.mjs";
import { inBrowser, until } from "./support/browser.mjs";

const question = "Restore this backup?";

// A tenth of the copies have lost a leaf.
function copyAt(id, position) {
  const leaf = { id: 1, pages: { first: 3, last: 4 }, note: "", before: [], after: [] };
  return { shelf_mark: `עותק ${id}`, missing: position % 10 === 0 ? [leaf] : [] };
}

await inBrowser(async (tab) => {
  async function offer(catalog, answer) {
    await chooseBackup(tab, JSON.stringify(catalog));
    await tab.waitFor(question);
    await sleep(500);
    assert.ok(await tab.shows(question), "the question went before it was answered");
    await tab.click(answer);
    await until("the question to close", async () => !(await tab.shows(question)));
  }

  await tab.visit("/backup");
  const sample = await downloadBackup(tab);
  const large = withCopies(sample, 2000, copyAt);
  assert.equal(sample.volumes.length, 21);

  await chooseBackup(tab, JSON.stringify(large).slice(0, -100));
  await tab.waitFor("Nothing was changed.");
  await offer(large, "Cancel");
  assert.deepEqual(await downloadBackup(tab), sample);

  await offer(large, "Replace");
  await tab.waitFor("The catalog has 18 works, 7 editions and 2,000 volumes.");
  await tab.visit("/backup");
  assert.deepEqual(await downloadBackup(tab), large);

  // The sample's only Sforno on Genesis has lost chapters 12 to 14, and the copies make up for that.
  const [work, book] = ["Sforno", "Genesis"].map((title) => workTitled(sample, title).id);
  const sforno = `/?work=${work}&book=${book}&range=12-14`;
  await tab.visit(sforno);
  await tab.waitFor("The library has all of this, in 1 volume.");

  await tab.visit("/backup");
  await offer(sample, "Replace");
  await tab.waitFor("The catalog has 18 works, 7 editions and 21 volumes.");
  await tab.visit(sforno);
  await tab.waitFor("The library has none of this.");
});
