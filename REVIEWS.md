# Reviews

Each says what was seen at its commit. Bugs 1 to 5 have since been mended. The other findings stand,
and README.md gives them as limits.

## 2027-01-09, at 26af2cd

### What was tried

The built site was driven in Chromium, and requests were also run through `stet eval`.

- Some 115 requests written by hand, in both languages, and 15,000 generated ones. None panicked.
- 60 random libraries with damaged and withdrawn volumes, against a model that goes page by page.
  The answers, and the catalog after withdrawing the spares, agreed with it.
- Two tabs, double presses, Back with a dialog or a form open, odd links, a full storage, backups
  that were too large or edited by hand, and starting over and then restoring. No saved work was lost.
- A varied library of 7,000 volumes and 2,231 works. The shelf list took 8 seconds each time that it
  was opened, and the other screens under 3.

### Bugs, worst first

Each starts from the sample.

**1. A chapter that has lost pages counts as held if it runs on into the volume's next section.** Its
last whole copy can then be withdrawn with no warning.

- *Input.* Add a volume R 1, in any edition, with two sections of Genesis whose main text is Radak:
  chapters 1-6 on pages 1-55, and chapters 6-11 on pages 56-110. That's how the parashot divide.
  Record pages 53-54 as missing, with chapter 6 on both sides. The dialog says "This volume won't
  count for Radak on Genesis 6". Look up `Radak on Parashat Bereshit`. Then add R 2, with Radak on
  Genesis 1-11 in one section, choose it on the shelf list, and withdraw the spares.
- *Right.* Chapter 6 is a gap until R 2 is added, and R 2 then stays, as its only whole copy. SPEC.md
  says "Pages recorded as missing never count as held", and README.md says "A chapter that has lost
  one page isn't held in that volume".
- *Seen.* "The library has all of this, in 1 volume", within pp. 1–55 and 56–110 of R 1. The question
  says "Nothing would be lost", and R 2 goes with no tick. Its own page says that too.

**2. Both sides of one daf, with a full stop after them, open 42 dapim.**

- *Input.* Look up `שבת לא ע"א-ע"ב.`, as it would be pasted from the end of a footnote.
- *Right.* Shabbat 31, as it is without the stop. README.md says that this is both sides of one daf,
  and that "a dot or a colon after a number says nothing".
- *Seen.* It opens Shabbat 31–72 at once, and so does a colon in the stop's place. For Berakhot, it's
  refused with "Berakhot has only dapim 2–64". A stop also gets `שבת דף לא, א.` and `Genesis 12:3.`
  refused, with "Nothing in the catalog matches that".

**3. Outside Find, a Hebrew title isn't found if it's typed with the keyboard's quotation mark.**

- *Input.* Type `רש"י` or `רמב"ן` in the search on Works. Type `רש"י` in the search on Volumes, or in
  "In the margins" on D 1's form.
- *Right.* That work, or the 13 volumes that have Rashi. This is the usual way to type the title, and
  Find takes it.
- *Seen.* Both lists have no results, as if the library had no Rashi. The form offers nothing, and
  Save says "Pick “רש"י” from the list". `רשי` doesn't find him either. In Hebrew, only `רש״י` does,
  with a gershayim.

**4. A set that lacks nothing is said to lack pages, if its edition lists no contents.**

- *Input.* Edit the Vilna Talmud on Sets, and remove its three sections, as a new edition has none.
  Record pages 3-4 of T 1 as missing. T 1b is a whole copy of the same volume.
- *Right.* "Complete". README.md says that a set should have what its edition lists and what its
  volumes were printed with, and that a set with no gaps is called complete.
- *Seen.* "Has every volume, but lacks pages", with no passage under it.

### For the owner to decide

Each of these was seen. README.md allows them, but they could hurt someone.

- **A chapter that's split between two volumes counts as whole in each.** With Radak on Genesis 1-6
  in one and 6-11 in another, withdrawing the second lists only 7–11, though the rest of 6 goes too.
- **A request can open another passage than was meant, without asking.** Only the heading shows it.
  - `אורח חיים סימן רמב, מ"ב` opens the base text of siman 242, since מ"ב is read as a verse and not as
    the Mishnah Berurah.
  - `בראשית פרקים יב, טו` opens just chapter 12, though it says "chapters".
  - `שבת פ"ז`, the usual way to cite chapter 7, opens daf 87.
  - If Psalms has parts called Book 1 and Book 2, `Psalms Book 1-2` opens Psalm 2.
- **A slip can make missing pages count as held, with no tick.** Each of these makes the library hold
  Sforno on Genesis 12–14 again.
  - Correcting A 1's missing pages to 1115-1136, which it doesn't have. The dialog says only "None of
    the listed contents".
  - Changing A 1's section to Exodus, and in a second edit back to Genesis and Sforno, on pages
    201-700.
  - Misspelling `missing` in the browser's storage, by hand.
- **A tractate that has volumes can be changed from dapim to chapters, with no question.** Then
  `Shabbat chapter 7` is answered with daf 7.

## 2027-01-09, a second review, at 91ffd50

The code is the same as above, so those four bugs are still open, and aren't repeated here.

### What was tried

The built site was driven in Chromium, where the first review hadn't looked.

- The forms' pickers, lists of spellings and selects, with real keys. Jumping through the history
  from one form to another, and withdrawing by keyboard alone.
- Ten screens and two dialogs on a phone 360 pixels wide. None ran off its side.
- Killing the browser just after a save, going Back to a cached page after a change, and a storage
  that's blocked. Nothing that was saved was lost, and the blocked save got its notice.
- Some 180 requests, many in a library with real titles and parts that resemble numerals or
  keywords, such as ט״ז, ש״ך, צו and אף על פי. Links to parts whose names have `&`, `#` or `%`.
- The shelf list's order and search, and withdrawing a filtered list's last page.
- Backups edited to repeat margins or titles, or to leave a volume no sections. None caused a panic.
- Typing, with 2,402 volumes, 768 works and 2,000 parts. A key took under 100 ms in Find, and up to
  270 ms on the form of a volume with 40 sections.

I found no new way to lose an only copy, or to have a passage wrongly count as held.

### Bugs, worst first

Each starts from the sample.

**5. An other title that has a comma is saved as two titles,** and a request then opens the wrong book.

- *Input.* Add a book, Yoreh Deah, of 403 simanim. Type or paste `Shulchan Arukh, Yoreh Deah` in
  "Other titles", and press Save. Look up that title with `89` after it, and then `Shulchan Arukh 242`.
- *Right.* One other title, as it was typed, since the field says "Press Enter after each". The first
  request opens, and the second offers Orach Chayim and Yoreh Deah. Both do so if the same title
  comes from a backup.
- *Seen.* The book is "also known as Shulchan Arukh or Yoreh Deah". The first request gets only a
  guess. The second opens Yoreh Deah 242 at once, and Orach Chayim isn't offered.

**6. Find doesn't match a title's word if it's in parentheses.**

- *Input.* Add a book of 24 chapters, `Shabbat (Mishnah)` and `שבת (משנה)`. It needs some such title,
  since the form refuses a second Shabbat. Look up `Shabbat Mishnah 7`, `Mishnah Shabbat 7` and
  `משנה שבת ז`.
- *Right.* Its chapter 7, at least as a guess. README.md says that "the beginnings of a title's words"
  are a guess, and these are all of its words. Retitled `Shabbat, Mishnah`, both English ones find it.
- *Seen.* The first gets "Nothing in the catalog matches that". The others get "Hilchot Shabbat has
  only simanim 242–344". None offers the book. A commentary, `Maharsha (Aggadot)`, and a part,
  `Yom Tov (Festivals)`, are missed in the same way.

**7. Both sides of one daf are refused in English.**

- *Input.* Look up `Shabbat 31a-b`, or `Rashi on Berakhot 2a-b`.
- *Right.* Shabbat 31, and Rashi on Berakhot 2. That's the usual way to cite them. README.md says that
  a and b are sides, and takes the same range in Hebrew, `לא ע״א-ע״ב`. `Shabbat 31a-31b` opens.
- *Seen.* "Nothing in the catalog matches that", with no guess.

**8. A long form for a volume is refused out of sight.**

- *Input.* On D 1's page, press "Add another copy". Type `D 1` as the shelf mark, and press Enter.
- *Right.* The librarian sees why it wasn't saved, as she does on a long form for a book.
- *Seen.* The refusal is drawn 1,774 pixels down, in a window 813 high, and the page doesn't scroll
  to it. So Enter seems to do nothing.

**9. Back or a reload drops a title that's being typed, without asking.**

- *Input.* Edit Leviticus, and type `Lev` in "Other titles". With the cursor still there, go Back, or
  reload.
- *Right.* A question. README.md says "A link, Back or a reload asks before it leaves a changed form",
  and Save would have kept that title.
- *Seen.* No question, and the title is gone.

### For the owner to decide

Each of these was seen. README.md allows them, but they could hurt someone.

- **The spares take no account of sets.** Add G 1, another edition's copy of what's in T 3, and choose
  both. G 1 stays for its earlier shelf mark, and T 3 goes under "Nothing would be lost". The Vilna
  Talmud was complete, and now lacks vol. 3.
- **A good copy goes as a spare even if only a worn one is left.** Choose T 1b alone of the two. The
  question says "Nothing would be lost", and the worn T 1 is then the only Berakhot.
- **Shelf marks with Hebrew numerals sort by spelling.** The shelf list and the question about the
  spares both give `תנך ט`, `תנך טו`, `תנך טז`, `תנך י`, `תנך יא`, while marks in digits sort by value.
- **Some common ways to cite get "Nothing in the catalog matches that",** with no guess:
  `אורח חיים סימן רמב סעיף א`, `או"ח סי' רמב`, `בראשית פרק יב פסוק ג`, `בראשית יב עד טו`,
  `מסכת ברכות ב`, `(בראשית יב, ג)` and `Rashi on Genesis: Vayera`.
- **A dash after בראשית is read as a range of parashot.** `רש"י בראשית - פרשת וירא` opens chapters
  1–22 at once, though `Rashi on Genesis - Vayera` opens 18–22.
