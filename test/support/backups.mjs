// Downloading and restoring a backup, from a tab that's on the Backup screen.

export async function downloadBackup(tab) {
  return JSON.parse(await tab.download("Download a backup"));
}

// The page then asks whether to restore it, or says why it can't.
export function chooseBackup(tab, text) {
  return tab.upload("Restore one", "backup.json", text);
}

export async function restoreBackup(tab, catalog) {
  await chooseBackup(tab, JSON.stringify(catalog));
  await tab.click("Replace");
  await tab.waitFor("The catalog has been replaced.");
}

export function workTitled(catalog, english) {
  return catalog.works.find(([, work]) => work.english === english)[1];
}

// The catalog with more copies of its volumes, taken in turn, until it has `size`. `changes` gives
// the fields in which a copy differs, from its id and its position.
export function withCopies(catalog, size, changes) {
  const larger = structuredClone(catalog);
  for (let at = catalog.volumes.length; at < size; at++) {
    const [, original] = catalog.volumes[at % catalog.volumes.length];
    const id = ++larger.last_id;
    larger.volumes.push([id, { ...original, id, ...changes(id, at) }]);
  }

  return larger;
}
