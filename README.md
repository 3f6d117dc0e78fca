# Otzar

Otzar is a catalog for a study library. It tells a reader which volumes to take down for a passage,
even if it's printed in another work's margins. It shows the librarian the gaps in each set, and
warns her before she gives up the only copy of anything. It's a web page with no server, written in
Stet.

## Getting started

Run `stet run --watch`, and open http://127.0.0.1:8080. The first visit shows a sample library with
made-up holdings.

**To find a passage,** type `Ramban on Genesis 10-45` or `רמב"ן בראשית י-מה`, and press "Look up".
The page says "The library has all of this, in 2 volumes", and names them:

    10–39   C 1   The main text, within pp. 1–500
    40–45   A 1   In the margins of Genesis, within pp. 1–500

**To withdraw a volume,** go to Volumes, open C 1, and press "Withdraw…". The page first says:

    This is the only copy of these passages. The library would no longer hold:
    Ramban on Genesis 12–14
    No longer whole: Lech Lecha

Tick "I accept the loss of these passages", and press "Withdraw". The same request now gives 10–11
and 15–45 in A 1, and 12–14 as "Not held". To undo that, open C 1 and press "Put it back".

The page has five screens, and a switch at the top that cites passages in English or in Hebrew.

- **Find** answers a request, and says why any of it can't be had.
- **Sets** shows each edition on its shelf, with the volumes and passages that it lacks.
- **Volumes** is the shelf list, where you can withdraw the spares in one go. A volume's page shows
  what's only there, and is where you record missing pages or add another copy.
- **Works** has the books and commentaries, with their Hebrew, English and other titles. A book's
  *parts*, such as its parashot, chapters or headings, are entered on its form and listed on its
  page.
- **Backup** downloads and restores the catalog, which is otherwise kept only in this browser. Start
  an empty one there for your own library.

## What is proved, and what is only tested

The rules that are marked **Proved** below hold for every input. They cover what counts as held, the
answer for a passage, the gaps in a set, what a change would lose, and that the records agree. The
proofs have these bounds.

- They don't say what a screen draws, which values it passes to a rule, or that Find understands
  what was typed. Nor do they say that the page won't crash or hang.
- Restoring a backup and starting over replace the whole catalog, so no rule about changes applies.
- They believe the records. A volume is taken to have been printed with the whole of each chapter
  that it lists, and to lack just the pages that are recorded. The librarian has to enter the right
  pages, count them in their section's range, and read the chapters on either side correctly.

Every other rule is only tested, and so is all that the page draws, including that it shows each
list, waits for its tick and passes on what was ticked. The tests go furthest in these places.

- Plain models check, in generated libraries, the fewest changes of volume, the least that damage
  can cost, the cards on Sets, the lists of spares, and what a withdrawal or an edit shows and
  saves.
- Generated requests in both languages try numbering, verses, sides, stops and commentaries. What
  opens is compared with a plain list of whole titles and names, in a library of lookalikes.
- Page tests use two tabs at once, a phone's screen, a full storage and an unreadable catalog.
- Scripts drive the built site in Chromium, with a backup of 2,000 volumes, 1,000 parts, all of
  9,999 volumes chosen, a storage that's really full, and the question on leaving a form.

## The rules

### What counts as held

- Holdings go by whole chapters, dapim or simanim, all of which are called chapters here. A
  commentary follows its books' numbering. File a commentary on a commentary under those books too.
- **Proved: a commentary is never held because its base text is.** A volume holds a chapter of a
  work only if one of its sections names that work and has that chapter. It does hold it if all such
  sections are undamaged, whether the work is their main text or in their margins.
- **Proved:** a withdrawn volume holds nothing, and stays withdrawn until it's put back.
- **Proved: missing pages never count as held.** A volume doesn't hold a chapter of a work that they
  could have had in any section, even if another section lists it too, since the two may split it.
  They always cost a section at least one chapter, and all of them if it has no page left.
- Missing pages take all that's printed on them, margins included, and leave the volume's other
  works alone. If the chapters on either side aren't given, the whole section stops counting. Where
  the page numbers start again within a volume, a missing page counts against every section that has
  its number.
- A volume on the shelf is a *damaged only copy* of a chapter if no volume holds it, and a section
  that lists it for that work has a page left. Two damaged copies are both only copies. The records
  can't say how much survives, so it's listed even if nothing does. It's marked as damaged in "Only
  here" and "Handle with care", and counts in "Chapters only here", but it isn't held.

### Answers and sets

- **Proved: an answer is complete and true.** It accounts for each chapter once, in order. Each
  volume that's offered holds its whole range, and no volume holds any chapter of a gap. The count
  behind "all of this" is full just when there's no gap. The bars have each chapter once, and mark
  it as an only copy or as one of several just when it is.
- An answer has the fewest changes of volume. Where two volumes go equally far, it keeps to one that
  it already uses, and then spares a worn one.
- **Proved: a set's gaps are exact,** both its absent volumes and its absent passages. A set should
  have what its edition lists, and whatever its volumes on the shelf were printed with. It has gaps
  just when there's such a volume or passage to name, and is otherwise complete.
- **Proved: chapters sort by value** in an answer, a bar or a list of ranges, and so do a book's
  sections in a volume and the volumes of a set. A numeral that's accepted is worth what its digits
  say or its Hebrew letters add up to, and any number or range that the page writes reads back the
  same in a form. Which spellings are accepted, and the shelf list's order, are only tested.

### Titles in a request

- **A request opens at once only if its whole titles and names give just one passage.** Any title
  will do, and "the" and "of" may be left out. A commentary needs its book's title too, or a part's
  name, unless it has only one book. If two works share a title, a range that only one has settles
  it.
- Anything else, such as the beginnings of a title's words, gets up to eight guesses, and none opens
  until it's chosen. If whole titles have a range outside the book, its limits come above them.
- A request with the word "commentary", "on", "al", פירוש or על gets only commentaries, unless the
  book's own title or the part's name has that word.
- A full stop or a colon at the end never changes what a request opens, offers or refuses.

### Numbers in a request

- A request for a verse, written after a colon or a dot, is one for its chapter. A comma between two
  numerals in Hebrew letters is read as a colon, unless the first ends a whole title, as in
  `שמואל ב, ג`. `Genesis 12, 15`, in digits, is refused.
- Where a word is both a numeral and a title, and each reading gives a passage, both are offered. So
  `תהלים מב, ג` is Psalms 42, but `אורח חיים מב, ג` offers siman 42, and the Mishnah Berurah on
  siman 3. A numeral that only ends a longer title isn't a title, so `שמואל ב, ג` opens even beside
  a book called שמואל.
- **A chapter is never taken for a daf, nor a daf for a chapter.** In a tractate, numbers that are
  called chapters (perek, פרק), or that have a mishnah as in `9:5`, mean its numbered parts, and the
  page says if either end isn't recorded. Numbers that are called simanim (סימן) never match a
  tractate, and those that are called dapim (דף) or have a side match no other book. If that leaves
  nothing, the page says how the book is numbered. Elsewhere, chapter and siman stand for each
  other.
- Only those words and their plurals count, so `Berakhot 9` is daf 9, and so is `Berakhot 9a:5`. A
  word in the work's own title doesn't count, though just before the number it's taken for the
  title's only if the whole title is given.
- After a number, a, b, ע״א, ע״ב, עמוד א and עמוד ב are sides, but a dot or a colon isn't. After a
  daf with its side, a range that ends in just ע״א or ע״ב stays on that daf, and is refused if it
  runs backward. So `לא ע״א-ע״ב` is daf 31, and `לא ע״א-דף ע״ב` runs on to daf 72.
- In a tractate, א or ב after a comma or a colon may be a side or a mishnah, so the daf is offered
  and then the chapter. It opens only if the request calls its numbers one or the other, as
  `שבת דף לא, א` does.

### Parts in a request

- A part's name goes where the range would be, and the book's title may be left out, as in
  `Rashi on Lech Lecha`. "Parashat", "parshat", "perek", "chapter", פרשת or פרק may come before it.
- **Proved: a request that opens without any part keeps its meaning,** whatever parts are added. So
  `Bereshit` is all of Genesis, and `Parashat Bereshit` is the part. One that names a part may stop
  opening at once, if another book gains a part of that name.
- Among guesses, whole names come first. A shortened name is the beginnings of some of its words, in
  order, and more than a numeral. A commentary is guessed for a part only if the request begins its
  title, or asks for a commentary. No part is guessed after more words than all the titles of its
  work and its book have between them.
- **Proved: a part is answered for all of its range, and no more.** Numbers after its name give
  nothing outside it. Two whole parts give both and all between, and are refused just when they're
  in the wrong order. A tractate's chapter numbers give their dapim, just when both ends are
  recorded.
- Two parts of one book are joined by a dash or "to", as in `רשי נח-וירא`. Their order is that of
  the book's page, which goes by where they begin, and then by where they end.
- Numbers outside a part are refused with its limits. An answer for just some of it says "in Lech
  Lecha", so that it isn't taken for the whole.
- **Proved:** a link to whole parts leads back to their present range in the same work, and no link
  names a part beside chapters outside it. Writing a link as a web address is only tested. If no
  part has that name any longer, the page says that the passage isn't in the catalog.

### Withdrawing and editing a volume

- **Proved: an only copy isn't lost unawares, whole or damaged.** Unless the librarian has agreed, a
  withdrawal or an edit can't make the library stop holding a chapter, and can take all that a
  volume has of one only if a whole copy remains. The only other change that can lose a passage is
  recording missing pages.
- **Proved: the lists before a withdrawal or an edit are exact.** One has just the chapters that the
  library would no longer hold, and the other just those of which a damaged only copy would go.
  Gathering them into lines neither drops a chapter nor adds one. The parts that are named there are
  those for which the library holds all of that work now, and then wouldn't.
- One tick covers both lists, and has to be given again if either changes. It stands if only the
  names of the parts change.
- If a volume on the shelf has no page left, its page and its withdrawal say so, and it needs no
  tick.
- **Proved: an edit doesn't make a damaged chapter whole unawares,** as by moving a section's pages
  off the missing ones. The librarian has to agree to a list of just those chapters, even for a
  withdrawn volume. The only other ways are to say that the pages are back, and to correct their
  run.
- The tick for that list is off while the list is different, and on again if it changes back.
- **Proved: agreeing to the lists is enough** for a withdrawal, and for an edit that fits its works
  and its edition and has a free shelf mark. An edit saves just the works and ranges that were
  entered. Neither touches another record, nor changes anything if it's refused.
- **Proved: recording missing pages changes just that run of pages,** and so does saying that
  they're back. The library loses only chapters of the sections that they were in. The catalog takes
  any run for any of its volumes, and takes one off just when the volume still has that very run.
  Nothing else alters a volume's missing pages, short of deleting its record.

### Withdrawing the spares

- Volumes are chosen on the shelf list, singly or a page at once. The choice lasts through sorting
  and paging, until the librarian leaves the list. A volume that the search or the filter hides
  doesn't count as chosen until it shows again. Confirming clears those too.
- "Withdraw the spares…" asks one question, with no tick. It lists the volumes that will go, and
  then those that will stay, both in order of shelf mark. If none would go, it can't be confirmed.
- **Proved: those that go lose no chapter between them.** Each chosen volume on the shelf is in just
  one list, and no other is in either. None that stays could go with the others.
- A volume that has chapters only there, whole or damaged, stays, with the shelf list's count. So
  two copies that are damaged in the same chapter both stay, unless a third has it whole.
- Volumes that are each spare may not be spare together. T 1 and T 1b are the sample's two Berakhot,
  so if both are chosen one stays, with a count of what will then be only there. Those with missing
  pages go first, then worn ones, and then later shelf marks. Another choice might have let more go.
- **Proved: confirming withdraws just those listed, all of them or none,** and changes nothing else.
  It succeeds just when each is still on the shelf as it was listed, and a whole copy would remain
  of every chapter that they may have a page of.
- An open question follows another tab's changes, and its lists are drawn again after a refusal.

### Works and their parts

- A work's English or Hebrew title can't be another's, whatever its case, vowels, hyphens or spaces.
  Any other title may be shared, since one abbreviation can name two works.
- **Proved: no work takes another's title unawares.** It gains a title that another has only if the
  librarian has agreed that they're different works, and she's shown just those works. Agreeing is
  enough for the catalog to take a new work that's otherwise sound, though the form still keeps the
  rule above. Which spellings count as one title is only tested.
- That tick has to be given again if its list changes. A title that the work already had asks
  nothing, and nor does restoring a backup.
- The searches on Works and Volumes, and the fields that pick works, find a title as Find does, with
  its quotation marks typed either way or left out.
- An other title, or a part's other spelling, keeps its commas, typed or pasted. Enter, a semicolon,
  a tab, a line break or leaving the field ends it.
- A part has a range of whole chapters, and in a tractate it may have a chapter number. Parts may
  overlap, and may have the name of a work or of another book's part, with no tick. A commentary has
  none, and follows its books' parts.
- **Proved: no part lies outside its book,** whatever is edited or restored. Each has an English or
  a Hebrew name, and no two in a book share a number, a name or a spelling, compared as titles are.
  A tractate's chapter begins no earlier than the daf on which any lower one ends. The check finds a
  fault just when there is one. That it names the right part is only tested.

### Saving and backups

- **Proved: the records agree.** Every range is within its book, every work that's listed for it is
  that book or a commentary on it, and every volume has a place in an edition. No two volumes on the
  shelf have the same mark, in upper or lower case. A backup or a saved catalog is checked for this
  as it's read, and any that the page can make passes. Records that fail get a reason, and no others
  do.
- A replacement can take a withdrawn volume's mark. The form saves a mark with single spaces, and
  without characters that can't be seen. A deleted record's id isn't used again.
- A backup or a saved catalog that breaks a rule, as by repeating an id, is refused whole, and so is
  a backup with a misspelled field. The page gives the first fault that it finds: the rule, with the
  record's shelf mark, title or id, or else the field. Older catalogs open, with no parts.
- If the saved catalog is refused, the page shows the sample. It offers the saved text as a
  download, to be mended, and refuses every change until the librarian restores a backup or starts
  over.
- A link, Back or a reload asks before it leaves a changed form, or the dialog for missing pages.
  Save is refused if another tab has changed that record since the form opened, or if a work's name
  has been typed in a list's field but not picked.
- While the page has a change that the browser hasn't stored, every screen says so and offers a
  backup that includes it, and the browser asks before a reload or closing. The next save that
  succeeds stores the earlier changes too. If another tab has saved meanwhile, this one can't save
  over that, so its notice stays until it restores a backup or is reloaded.

The last three rules cover every screen, and their proofs rely on Stet's experimental model of a
page.

- **Proved:** restoring a backup, starting over, deleting a record and saying that pages are back
  each come only after a yes to a question. That it's the right question is only tested.
- **Proved:** nothing is saved except by the three functions in state.stet that change the catalog,
  replace it and choose the script.
- **Proved:** a pop-up message that isn't a warning or an error comes only after the page has found
  the catalog to be stored. That it checks after the change, and not before, is only tested.

## Limits

### The browser

- Stet's pages are experimental, and this one was only tried in Chromium.
- It's for under 10,000 volumes, since the browser's storage holds about 5 MB. With no id left,
  adding a record is refused.
- One person saves at a time. The storage has no lock, so of two saves within a few milliseconds,
  one may be lost.
- In a saved catalog that's been edited by hand in that storage, a misspelled optional field is
  skipped, even a volume's missing pages.

### Holdings

- **A chapter that's split between two volumes counts as whole in each,** and is held while either
  half is undamaged. With Radak on Genesis 1–6 in one and 6–11 in another, withdrawing the second
  lists only 7–11. Nor does an edit list a chapter when it removes one of two undamaged sections
  sharing it.
- **A slip can make missing pages count as held, with no tick.** If their run is corrected to pages
  that the volume doesn't have, the dialog says only "None of the listed contents". Each edit is
  judged by itself, so a section that's removed or changed to another book, and then entered again
  with other pages, is taken as new.
- **"Nothing would be lost" means only that a whole copy of each chapter remains,** for the spares
  and for one volume. A complete set may lose a volume, and a good copy may go and leave only a worn
  one that wasn't chosen.
- If a ticked list of losses becomes empty, the tick is forgotten only once there's a list again. So
  if another tab brings those losses back just before Save or Withdraw, the old tick still covers
  them.
- A tractate that has volumes can be changed from dapim to chapters with no question. Its numbers
  stay, so `Shabbat chapter 7` is then answered with what was daf 7.

### Requests

- **A request can open another passage than was meant,** and only the answer's heading shows it.
  - In a tractate, פ״ז is daf 87, and never chapter 7. Ask for that as `פרק ז`.
  - `אורח חיים סימן רמב, מ"ב` opens the base text of siman 242, since מ"ב is read as a verse.
  - `בראשית פרקים יב, טו` opens just chapter 12.
  - `רש"י בראשית - פרשת וירא` is read as a range of parashot, and opens chapters 1–22.
  - If Psalms has parts called Book 1 and Book 2, `Psalms Book 1-2` opens Psalm 2.
- **"Nothing in the catalog matches that" doesn't mean that the library lacks it.** Find doesn't
  read `Rashi on Genesis: Vayera`, a citation in parentheses, or words such as מסכת, סי׳, סעיף, פסוק
  and עד. Nor does it read `Shabbat 31a-b`, so write `31a-31b`.
- A word that's in parentheses in a title or a part's name is matched only with them, so
  `Mishnah Shabbat 7` doesn't even offer a book called Shabbat (Mishnah).

### Lists and forms

- Shelf marks with Hebrew numerals sort by spelling, so `תנך טו` comes before `תנך י`.
- Cancel, and Escape in the dialog for missing pages, drop what was typed without asking. So does
  Back or a reload, if the only change is an other title or spelling that's still being typed.
- On a long form for a volume, a refusal is drawn beside Save, and may be out of sight after Enter.
- Typing in a drop-down list, such as "Main text", is left to the browser, which matches quotation
  marks only as they're shown.

## Timings

These were measured by hand, and vary with the machine.

| Library | Time |
|-|-|
| 2,000 volumes, a tenth of them damaged | The slowest screen takes a second, or 5 if all of some 95 copies of each book are damaged. |
| 7,000 volumes and 2,231 works | The shelf list takes 8 seconds, and the other screens under 3. |
| 9,999 volumes and 468 works | Find takes 3 seconds, and refusing a backup half a second. |
| 9,999 copies of the sample's volumes | The shelf list takes 11 to 20 seconds. With all chosen, the question about the spares takes 9, and confirming it 15. |
| 1,000 parts in one book | A key in a request takes 10 ms, as with none. The book's form takes a second or two to open, and 150 ms for a key. |

## The code

    stet test            # runs the tests, which need Node 22.15 or later and Chromium
    stet test --scripts  # also drives the built site, with the scripts in test/
    stet prove           # proves the claims
    stet release         # writes the site to site/dist

A host has to serve index.html for the page's other addresses, such as /volumes/20. The program is
in site/src, with each module's tests beside it.

| Path | What's there |
|-|-|
| rules/ | The records and their rules, with most of the claims, and no state or views. volumes.stet says what's held, losses.stet what a change would lose, and spelling.stet how titles are compared. |
| rules/catalog.stet, rules/catalog/ | The catalog, every change to it, and the checks on a saved one. |
| rules/search.stet, rules/search/ | Reading a request, with a module for each step. |
| drafts/ | Reading what's typed in the forms, with a few more claims. |
| state.stet | Keeping the catalog in the browser. |
| app.stet, layout.stet | The claims that cover every screen, and the frame around them. |
| screens/, views/ | The screens, and the views that they share. |
| steps.tests, rules/fixtures.tests, rules/sample.tests, rules/search/asking.tests | What the tests share: steps on the page, small libraries, the sample's records by name, and ways to ask. |

saved/ records the types that are stored, so a change to them or to their checks needs
`stet accept`.

The page uses Stet's look, data table, combobox, dialogs, toasts, tooltips, file button and icons.
It leaves out extra/undo, since an Undo could take away an only copy without listing it, and
extra/tree_view, since a commentary belongs under many books. It leaves out the range slider, since
ranges are typed, often in Hebrew letters. The shelf list keeps its choice in the data table's
`Selection`, but draws its own checkboxes, since any search or filter clears the table's. Other
titles and spellings have a field of their own, since the combobox's `MultiSelect` ends an entry at
each comma.
