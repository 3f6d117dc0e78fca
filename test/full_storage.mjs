#!/usr/bin/env node
// Fills the browser's real storage under the built site, and stays when it asks about a reload.
import assert from "node:assert/strict";
import { inBrowser, until } from "./support/browser.mjs";

const notice = "Your changes haven't been stored";

await inBrowser(async (tab) => {
  async function recordMissing(shelfMark, pages) {
    for (const label of ["Volumes", shelfMark, "Record missing pages", "Pages"]) await tab.click(label);
    await tab.send("Input.insertText", { text: pages });
    await tab.click("Save");
    await until("the dialog to close", async () => !(await tab.shows("Pages missing from")));
  }

  await tab.visit("/");
  await tab.run(() => {
    let filler = "";
    for (let size = 1 << 23; size >= 1; size >>= 1) {
      try {
        localStorage.setItem("filler", filler + "x".repeat(size));
        filler += "x".repeat(size);
      } catch {}
    }
  });

  await recordMissing("T 2", "101-102");
  await tab.waitFor(notice);
  const backup = JSON.parse(await tab.download("Back up these changes"));
  const [, torn] = backup.volumes.find(([, volume]) => volume.shelf_mark === "T 2");
  assert.deepEqual(torn.missing[0].pages, { first: 101, last: 102 });

  await tab.run(() => location.reload());
  await until("the question", () => tab.questions.length > 0);
  assert.ok(await tab.shows(notice));

  await tab.run(() => localStorage.removeItem("filler"));
  await recordMissing("E 1", "7-8");
  assert.ok(!(await tab.shows(notice)));

  await tab.visit("/volumes");
  await tab.click("T 2");
  await tab.waitFor("pp. 101–102");
  await tab.click("Volumes");
  await tab.click("E 1");
  await tab.waitFor("pp. 7–8");
  assert.deepEqual(tab.questions, ["beforeunload"]);
});
