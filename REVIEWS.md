# Reviews

## 2027-01-09, at 26af2cd

### What was tried

The built site was driven in Chromium, and requests were also run through `stet eval`.

- Some 115 requests written by hand, in both languages, and 15,000 generated ones. None panicked.
- 60 random libraries with damaged and withdrawn volumes, against a model that goes page by page.
  The answers, and the catalog after withdrawing the spares, agreed with it.
- Two tabs, double presses, Back with a dialog or a form open, odd links, a full storage, backups
  that were too large or edited by hand, and starting over and then restoring. No saved work was lost.
- A varied library of 7,000 volumes and 2,231 works. The shelf list took 8 seconds each time that it
  was opened, and the other screens under 3.

### Bugs, worst first

Each starts from the sample.

**1. A chapter that has lost pages counts as held if it runs on into the volume's next section.** Its
last whole copy can then be withdrawn with no warning.

- *Input.* Add a volume R 1, in any edition, with two sections of Genesis whose main text is Radak:
  chapters 1-6 on pages 1-55, and chapters 6-11 on pages 56-110. That's how the parashot divide.
  Record pages 53-54 as missing, with chapter 6 on both sides. The dialog says "This volume won't
  count for Radak on Genesis 6". Look up `Radak on Parashat Bereshit`. Then add R 2, with Radak on
  Genesis 1-11 in one section, choose it on the shelf list, and withdraw the spares.
- *Right.* Chapter 6 is a gap until R 2 is added, and R 2 then stays, as its only whole copy. SPEC.md
  says "Pages recorded as missing never count as held", and README.md says "A chapter that has lost
  one page isn't held in that volume".
- *Seen.* "The library has all of this, in 1 volume", within pp. 1–55 and 56–110 of R 1. The question
  says "Nothing would be lost", and R 2 goes with no tick. Its own page says that too.

**2. Both sides of one daf, with a full stop after them, open 42 dapim.**

- *Input.* Look up `שבת לא ע"א-ע"ב.`, as it would be pasted from the end of a footnote.
- *Right.* Shabbat 31, as it is without the stop. README.md says that this is both sides of one daf,
  and that "a dot or a colon after a number says nothing".
- *Seen.* It opens Shabbat 31–72 at once, and so does a colon in the stop's place. For Berakhot, it's
  refused with "Berakhot has only dapim 2–64". A stop also gets `שבת דף לא, א.` and `Genesis 12:3.`
  refused, with "Nothing in the catalog matches that".

**3. Outside Find, a Hebrew title isn't found if it's typed with the keyboard's quotation mark.**

- *Input.* Type `רש"י` or `רמב"ן` in the search on Works. Type `רש"י` in the search on Volumes, or in
  "In the margins" on D 1's form.
- *Right.* That work, or the 13 volumes that have Rashi. This is the usual way to type the title, and
  Find takes it.
- *Seen.* Both lists have no results, as if the library had no Rashi. The form offers nothing, and
  Save says "Pick “רש"י” from the list". `רשי` doesn't find him either. In Hebrew, only `רש״י` does,
  with a gershayim.

**4. A set that lacks nothing is said to lack pages, if its edition lists no contents.**

- *Input.* Edit the Vilna Talmud on Sets, and remove its three sections, as a new edition has none.
  Record pages 3-4 of T 1 as missing. T 1b is a whole copy of the same volume.
- *Right.* "Complete". README.md says that a set should have what its edition lists and what its
  volumes were printed with, and that a set with no gaps is called complete.
- *Seen.* "Has every volume, but lacks pages", with no passage under it.

### For the owner to decide

Each of these was seen. README.md allows them, but they could hurt someone.

- **A chapter that's split between two volumes counts as whole in each.** With Radak on Genesis 1-6
  in one and 6-11 in another, withdrawing the second lists only 7–11, though the rest of 6 goes too.
- **A request can open another passage than was meant, without asking.** Only the heading shows it.
  - `אורח חיים סימן רמב, מ"ב` opens the base text of siman 242, since מ"ב is read as a verse and not as
    the Mishnah Berurah.
  - `בראשית פרקים יב, טו` opens just chapter 12, though it says "chapters".
  - `שבת פ"ז`, the usual way to cite chapter 7, opens daf 87.
  - If Psalms has parts called Book 1 and Book 2, `Psalms Book 1-2` opens Psalm 2.
- **A slip can make missing pages count as held, with no tick.** Each of these makes the library hold
  Sforno on Genesis 12–14 again.
  - Correcting A 1's missing pages to 1115-1136, which it doesn't have. The dialog says only "None of
    the listed contents".
  - Changing A 1's section to Exodus, and in a second edit back to Genesis and Sforno, on pages
    201-700.
  - Misspelling `missing` in the browser's storage, by hand.
- **A tractate that has volumes can be changed from dapim to chapters, with no question.** Then
  `Shabbat chapter 7` is answered with daf 7.
