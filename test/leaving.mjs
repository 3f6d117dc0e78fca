#!/usr/bin/env node
// Leaves a changed form in the built site, where the questions are the browser's own pop-ups.
import assert from "node:assert/strict";
import { inBrowser, until } from "./support/browser.mjs";

await inBrowser(async (tab) => {
  async function expectToStay(question, leave) {
    tab.questions = [];
    await leave();
    await until("the question", () => tab.questions.length > 0);
    await until("the form's address", async () => (await tab.address()) === "/works/new");
    assert.deepEqual(tab.questions, [question]);
    assert.equal(await tab.run(() => document.querySelector("form input").value), "Malbim");
  }

  await tab.visit("/works");
  await tab.click("Add a work");
  await tab.click("English title");
  await tab.send("Input.insertText", { text: "Malbim" });

  await expectToStay("Leave without saving?", () => tab.click("Backup"));
  await expectToStay("Leave without saving?", () => tab.run(() => history.back()));
  await expectToStay("beforeunload", () => tab.run(() => location.reload()));

  tab.agrees = true;
  await tab.click("Backup");
  await tab.waitFor("The catalog has 18 works, 7 editions and 21 volumes.");
});
