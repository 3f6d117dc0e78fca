#!/usr/bin/env node
// Gives one book 1,000 parts in the built site, and checks that typing stays about as quick.
import assert from "node:assert/strict";
import { downloadBackup, restoreBackup, workTitled } from "./support/backups.mjs";
import { inBrowser } from "./support/browser.mjs";

// Nearly every part's name begins like these, so they're the slowest to type.
const requests = ["Mishnah Berurah Hilchot cadafa", "h c - h d", "הלכות בםגםדם", "on hil 9999 to hil"];

function part(_, index) {
  const spelled = (letters, ending) => [...`${index}`].map((digit) => letters[digit] + ending).join("");
  const first = 1 + (index % 690);
  return {
    english: `Hilchot ${spelled("bcdfgklmnp", "a")}`,
    hebrew: `הלכות ${spelled("אבגדהוזחטי", "ם")}`,
    other_names: [`Laws of ${spelled("bcdfgklmnp", "o")}`],
    chapters: { first, last: first + 5 },
  };
}

await inBrowser(async (tab) => {
  // The middle time, in milliseconds, so that a busy machine's pauses don't count.
  async function timePerKey() {
    const times = [];
    for (const request of requests) {
      await tab.visit("/");
      await tab.run(() => document.querySelector("input").focus());
      for (const text of request) {
        const start = performance.now();
        await tab.send("Input.insertText", { text });
        await tab.run(() => document.body.offsetHeight);
        times.push(performance.now() - start);
      }
    }

    return times.sort((a, b) => a - b)[times.length >> 1];
  }

  const before = await timePerKey();
  await tab.visit("/backup");
  const catalog = await downloadBackup(tab);
  const book = workTitled(catalog, "Orach Chayim");
  book.parts = Array.from({ length: 1000 }, part);
  await restoreBackup(tab, catalog);

  const after = await timePerKey();
  assert.ok(after < 3 * before + 20, `a key took ${after} ms, and ${before} ms with the sample`);

  await tab.visit("/");
  await tab.run(() => document.querySelector("input").focus());
  await tab.send("Input.insertText", { text: "Mishnah Berurah Laws of popopo" });
  await tab.click("Look up");
  await tab.waitFor("Mishnah Berurah on Orach Chayim 310–315 (Hilchot papapa)");

  await tab.visit(`/works/${book.id}/edit`);
  await tab.click("Save");
  await tab.waitFor("Printed in");
  await tab.click("Backup");
  assert.deepEqual(await downloadBackup(tab), catalog);
});
