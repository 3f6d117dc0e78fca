#!/usr/bin/env node
// Downloads and restores backups in the built site, through the browser's real file chooser. The
// question about a restore once vanished there while every page test passed.
import assert from "node:assert/strict";
import { writeFileSync } from "node:fs";
import { join } from "node:path";
import { setTimeout as sleep } from "node:timers/promises";
import { inBrowser, until } from "./support/browser.mjs";

const question = "Restore this backup?";

// The sample with more copies of its volumes, a tenth of which have lost a leaf.
function enlarged(sample, size) {
  const catalog = structuredClone(sample);
  while (catalog.volumes.length < size) {
    const count = catalog.volumes.length;
    const [, original] = sample.volumes[count % sample.volumes.length];
    const id = ++catalog.last_id;
    const leaf = { id: 1, pages: { first: 3, last: 4 }, note: "", before: [], after: [] };
    const missing = count % 10 === 0 ? [leaf] : [];
    catalog.volumes.push([id, { ...original, id, shelf_mark: `עותק ${id}`, missing }]);
  }

  return catalog;
}

await inBrowser(async (tab, folder) => {
  const download = async () => JSON.parse(await tab.download("Download a backup"));

  async function choose(text) {
    const file = join(folder, "backup.json");
    writeFileSync(file, text);
    await tab.chooseFile("Restore one", file);
  }

  async function restore(catalog, answer) {
    await choose(JSON.stringify(catalog));
    await tab.waitFor(question);
    await sleep(500);
    assert.ok(await tab.shows(question), "the question went before it was answered");
    await tab.click(answer);
    await until("the question to close", async () => !(await tab.shows(question)));
  }

  await tab.visit("/backup");
  const sample = await download();
  const large = enlarged(sample, 2000);
  assert.equal(sample.volumes.length, 21);

  await choose(JSON.stringify(large).slice(0, -100));
  await tab.waitFor("Nothing was changed.");
  await restore(large, "Cancel");
  assert.deepEqual(await download(), sample);

  await restore(large, "Replace");
  await tab.waitFor("The catalog has 18 works, 7 editions and 2,000 volumes.");
  await tab.visit("/backup");
  assert.deepEqual(await download(), large);

  // The sample's only Sforno on Genesis has lost chapters 12 to 14, and the copies make up for that.
  const sforno = "/?work=15&book=1&range=12-14";
  await tab.visit(sforno);
  await tab.waitFor("The library has all of this, in 1 volume.");

  await tab.visit("/backup");
  await restore(sample, "Replace");
  await tab.waitFor("The catalog has 18 works, 7 editions and 21 volumes.");
  await tab.visit(sforno);
  await tab.waitFor("The library has none of this.");
});
