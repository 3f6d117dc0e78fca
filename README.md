# Otzar

A catalog for a study library. It links books, commentaries, editions and bound volumes, finds the
volumes that together cover a passage, and protects the only copy of any part. It's a web page with
no server, written in Stet. Stet's pages are experimental, and this one was only tried in Chromium.

    stet run --watch     # serves it at http://127.0.0.1:8080
    stet test            # runs the tests, which need Node 22.15 or later and Chromium
    stet test --scripts  # also drives the built site, with the scripts in test/
    stet prove           # proves the claims
    stet release         # writes the site to site/dist

A host has to serve index.html for the page's other addresses, such as /volumes/20.

## Limits

- One person saves at a time. The browser's storage has no lock, so of two saves within a few
  milliseconds, one may be lost.
- It's for under 10,000 volumes. The catalog is one value in that storage, which holds about 5 MB.
- A deleted record's id isn't used again. With no id left, adding a record is refused.

What counts as held, and what's withdrawn:

- **A chapter that's split between two volumes counts as whole in each.** With Radak on Genesis 1–6
  in one and 6–11 in another, withdrawing the second lists only 7–11, though the rest of 6 goes too.
  Chapter 6 also counts as held while either half is undamaged. Nor does an edit list such a chapter
  when it removes one of two undamaged sections of a volume that share it.
- **A slip in correcting missing pages can make them count as held, with no tick.** The page ranges
  that the librarian enters are believed. If a run is corrected to pages that the volume doesn't
  have, the dialog says only "None of the listed contents". Each edit is judged by itself, so the
  same happens if a section is changed to another book, and then back with other pages.
- Only a backup is checked for misspelled fields. In a saved catalog that's been edited by hand in
  the browser's storage, a misspelled optional field is skipped, even a volume's missing pages.
- **The spares take no account of sets, or of wear in copies that weren't chosen.** "Nothing would be
  lost" means only that a whole copy of each chapter remains, there and in a single withdrawal. A
  complete set may lose a volume, and a good copy may go and leave only a worn one.
- A tractate that has volumes can be changed from dapim to chapters with no question. Its numbers
  stay, so `Shabbat chapter 7` is then answered with what was daf 7.

Finding a passage:

- **A request can open another passage than was meant,** and only the answer's heading shows it.
  - In a tractate, פ״ז is daf 87, and never chapter 7. Ask for that as `פרק ז`.
  - `אורח חיים סימן רמב, מ"ב` opens the base text of siman 242, since מ"ב is read as a verse.
  - `בראשית פרקים יב, טו` opens just chapter 12.
  - `רש"י בראשית - פרשת וירא` is read as a range of parashot, and opens chapters 1–22.
  - If Psalms has parts called Book 1 and Book 2, `Psalms Book 1-2` opens Psalm 2.
- **"Nothing in the catalog matches that" doesn't mean that the library lacks it.** Find doesn't read
  `Shabbat 31a-b`, `Rashi on Genesis: Vayera`, a citation in parentheses, or words such as מסכת, סי׳,
  סעיף, פסוק and עד.
- A word that's in parentheses in a title or a part's name is matched only with them, so
  `Mishnah Shabbat 7` doesn't even offer a book called Shabbat (Mishnah).

The lists and the forms:

- Shelf marks with Hebrew numerals sort by spelling, so `תנך טו` comes before `תנך י`.
- Cancel, and Escape in the dialog for missing pages, drop what was typed without asking. So does
  Back or a reload, if the only change is an other title or spelling that's still being typed.
- On a long form for a volume, a refusal is drawn beside Save, and may be out of sight after Enter.
- Typing in a drop-down list, such as "Main text", is left to the browser, which matches quotation
  marks only as they're shown.

## Using it

- **Find.** Type a request in either language, such as `Rashi on Genesis 12-15` or
  `רשי בראשית יב-טו`. A named part can take the range's place, as in `Rashi on Lech Lecha`,
  `רשי נח-וירא`, `Tosafot, Berakhot chapter 9` or `משנה ברורה הלכות שבת`. The answer says which
  volumes to take down, whether to look in the margins, and why any of it can't be had. A request
  that doesn't name one passage by whole titles and names gets up to eight guesses to choose from.
  The switch at the top cites passages in English or in Hebrew.
- **Sets** shows each edition on its shelf, with the volumes and passages that it lacks.
- **Volumes** is the shelf list. Choose volumes there to withdraw the spares among them in one go. A
  volume's page shows what's only there, and is where you record missing pages, add another copy, or
  withdraw it. A withdrawn volume can be put back.
- **Works** has the books and commentaries, with their Hebrew, English and other titles. A book's
  parts, such as its parashot, chapters or headings, are entered on its form and listed on its page.
- **Backup** downloads and restores the catalog, which is otherwise kept only in this browser. The
  first visit shows a sample library with made-up holdings. Start an empty one here.

A link, Back or a reload asks before it leaves a changed form, or the dialog for missing pages. An
other title or spelling counts as a change only once it's been entered. Save is refused if another
tab has changed that record since the form opened, or if a work's name has been typed in a list's
field but not picked.

While the page has a change that the browser hasn't stored, every screen says so and offers a backup
that includes it, and the browser asks before a reload or closing. That ends with the next save that
succeeds, which stores the earlier changes too. If another tab has saved meanwhile, this one can't
save over that, so its notice stays until it restores a backup or is reloaded.

## The rules, and how each is checked

The rules in this first list are proved for every input. The claims are in site/src/rules, and a few
in site/src/drafts. They share these limits.

- No proof says what a screen draws, which values it passes to a rule, or that Find understands what
  was typed. Nor does one say that the page won't crash or hang.
- Restoring a backup and starting over replace the whole catalog, and no rule about changes applies
  to them.
- They believe the records. A volume is taken to have been printed with the whole of each chapter
  that it lists, and to lack just the pages that are recorded. Limits, above, says what that allows.

What counts as held:

- **A commentary is never held because its base text is.** A volume holds a chapter of a work only
  if one of its sections names that work and has that chapter. It does count if all such sections
  are undamaged, whether the work is their main text or in their margins. A withdrawn volume holds
  nothing, and stays withdrawn until it's put back. The volume form gives just the works and ranges
  that were entered.
- **Missing pages never count as held.** A volume doesn't hold a chapter of a work that its missing
  pages could have had in any section, even if another section lists it too. They always cost a
  section at least one chapter, and all of them if it has no page left. The proof relies on the
  librarian for three things: that she enters the right pages, that a section's page range includes
  its missing ones, and that she reads the chapters on either side of them correctly.
- **An answer is complete and true.** It accounts for each chapter of the passage once, in order.
  Each volume that's offered holds its whole range, and no volume holds any chapter of a gap. The
  count behind "all of this" is full just when there's no gap. The bars have each chapter once, and
  mark it as an only copy or as one of several just when it is.
- **A set's gaps are exact,** both its absent volumes and its absent passages. A set should have what
  its edition lists, and whatever its volumes on the shelf were printed with. It counts as having
  gaps just when there's such a volume or passage to name, and is otherwise complete.
- **Chapters sort by value.** The ranges of an answer, a bar or a list rise by value, and so do a
  book's sections in a volume, and the volumes of a set. A numeral that's accepted is worth what its
  digits say, or what its Hebrew letters add up to. Any number or range that the page writes, in
  either script, reads back the same in a form. How Find reads a range is only tested.

Changing a volume:

- **An only copy isn't lost unawares, whole or damaged.** A withdrawal or an edit can take away all
  that a volume has of a chapter only if a whole copy remains, or the librarian has agreed. Nor can
  it make the library stop holding a chapter, unless she has agreed. The only other change that can
  lose a passage is recording missing pages.
- **The two lists before a withdrawal or an edit are exact.** One has just the chapters that the
  library would no longer hold. The other has just those of which a damaged only copy would go, as
  defined below. Gathering them into lines neither drops a chapter nor adds one.
- **Agreeing to those lists is enough** for a withdrawal. With any list of damaged chapters that
  would count as held again, it's enough for an edit too, if that fits its works and its edition and
  has a free shelf mark. An edit saves just what was described, and keeps the volume's missing pages.
  Neither touches another record, nor changes anything if it's refused.
- **Withdrawing the spares takes just those listed, all of them or none,** and changes nothing else.
  It succeeds just when each is still on the shelf as it was listed, and a whole copy would remain of
  every chapter that they may have a page of.
- **The spares that are listed lose no chapter between them.** Each chosen volume on the shelf is
  listed as going or as staying, but not both, and no other is listed. None that stays could go with
  the others. Which of several copies stays, the lists' order and the reasons' counts are only tested.
- **Recording missing pages changes just that run of pages,** and so does saying that they're back.
  The library loses only chapters that are listed by the sections that the pages were in. The catalog
  takes any run for any of its volumes, and takes one off just when the volume still has that very
  run. Nothing else alters a volume's missing pages, short of deleting its record.
- **An edit doesn't make a damaged chapter whole unawares,** as by moving a section's pages off the
  missing ones. The librarian has to agree to a list of just those chapters, even for a withdrawn
  volume. Each edit is judged by itself, so a section that's removed in one and entered with other
  pages in the next is taken as new. The only other ways to make such a chapter whole are to say
  that its pages are back, and to correct their run, which asks nothing.

Works and their parts:

- **No work takes another's title unawares.** A work gains a title that another has, main or other,
  only if the librarian has agreed that they're different works. She's shown just those works.
  Agreeing is enough for the catalog to take a new work that's otherwise sound, but the form still
  refuses one whose English or Hebrew title is another's. That refusal is only tested, as is which
  spellings count as one title.
- **No part lies outside its book,** whatever is edited or restored. Each has a name, no two in a
  book share a name or a number, and a tractate's chapters rise with their dapim. The check of a
  work's parts finds a fault just when there is one. That it names the right part is only tested.
- **A request that opens without any part keeps its meaning,** whatever parts are added. One that
  names a part may stop opening at once, if another book gains a part of that name.
- **A part is answered for all of its range, and no more.** Numbers after its name give nothing
  outside it. Two whole parts give both and all between, and are refused just when they're in the
  wrong order. Chapter numbers in a tractate give those chapters' dapim, just when both ends are
  recorded. A link to whole parts leads back to their range in the same work, and no link names a
  part beside chapters outside it. Writing a link as a web address is only tested.
- **The parts that are named before a withdrawal or an edit are exact.** They're those for which the
  library holds all of that work now, and then wouldn't.

The catalog as a whole:

- **The records agree.** Every range is within its book, every work that's listed for it is that
  book or a commentary on it, and every volume has a place in an edition. No two volumes on the
  shelf have the same mark, in upper or lower case. A backup or a saved catalog is checked for all
  this as it's read, and those checks pass any catalog that the page can make. Records that fail
  them get a reason, and no others do. That it's the right reason is only tested, as are the reasons
  for a file whose fields can't be read.

Three more, in site/src/app.stet, cover every screen. They rely on Stet's experimental model of a
page.

- Restoring a backup, starting over, deleting a record and saying that pages are back each come only
  after a yes to a question. That it's the right question is only tested.
- Nothing is saved except by the three functions in state.stet that change the catalog, replace it
  and choose the script.
- A pop-up message that isn't a warning or an error comes only after the page has found the catalog
  to be stored. That it checks after the change, and not before, is only tested.

These are only tested.

- **The last step to the lines that the librarian ticks:** that the page draws each line, waits for
  the tick, and passes on the lists that were ticked. For what's lost by withdrawals and edits in
  generated libraries, the text on the page and what's then saved are compared with a plain model.
  So is what's said of a volume that would lose nothing.
- **Choosing volumes, and the question about the spares:** which count as chosen, and that the page
  draws both lists and passes on the one that it drew, also on a phone and beside another tab. The
  lists and their counts are compared with a plain model in generated libraries. A script chooses
  all of 9,999 volumes in the built site.
- **A guess is never opened unless it's chosen.** What opens is compared with a plain list of whole
  titles and names, on generated requests in a library whose titles begin, contain and repeat each
  other. Every name of the sample's parts is tried with every work on its book.
- **A chapter is never answered as a daf, nor a daf as a chapter,** nor a verse as a chapter, nor a
  request that says "commentary" or "on" with the book's own text. Those are tried on generated
  requests in both languages. The rest of understanding a request, and of reading the forms, is
  tested too, as is which spellings count as numerals.
- That a final stop changes nothing, and that a side isn't taken for daf 71 or 72, on generated
  requests.
- That the lists and the pickers find a title whatever its quotation marks, and that the form saves
  an other title as it was typed.
- That a set's card, the count of sets with gaps and their filter agree, in generated libraries.
- That an answer has the fewest changes of volume, and that damage costs no more chapters than it
  has to. Both are compared with plain models on generated inputs.
- The order of the shelf list, which volumes are under "Handle with care", whether a bar calls a
  chapter damaged or absent, and all else that the page draws.
- Writing a catalog as text and reading it back, including one in the first release's format.
- Downloading and restoring a backup of 2,000 volumes, the question on leaving a form, and a storage
  that's really full. Scripts try them in the built site, in Chromium, and time typing a request
  with 1,000 parts.
- Two tabs at work at once, and that neither's form undoes the other's correction.
- **A change that isn't stored never passes for stored:** the notice, its backup and the question on
  a reload, for changes to each kind of record and for replacing the catalog.
- That no change is saved over a catalog that can't be read.

With 2,000 volumes, a tenth of them damaged, the slowest screen took about a second to draw,
measured by hand. It took five seconds when every one of some 95 copies of each book was damaged.
With 9,999 volumes and 468 works, Find took three seconds, and a refused backup half a second.
A key in a request took about 10 ms, with 1,000 parts or with none. With all 1,000 in one book, that
book's form took a second or two to open, and 150 ms for a key. With 9,999 volumes that were all
copies of the sample's, the shelf list took 11 seconds to draw. With all of them chosen, the question
about the spares took 9 seconds, and confirming it 15.

## What was decided where the brief is silent

- Holdings go by whole chapters, dapim or simanim. A request for a verse, written after a colon or a
  dot, is one for its chapter. A chapter that has lost one page isn't held in that volume.
- A comma between two numerals in Hebrew letters is read as a colon, unless the first ends a whole
  title, as in `שמואל ב, ג`. `Genesis 12, 15`, in digits, is refused. Where a word is both a numeral
  and a title, and each reading gives a passage, both are offered. So `תהלים מב, ג` is Psalms 42,
  but `אורח חיים מב, ג` offers siman 42, and the Mishnah Berurah on siman 3. A numeral that only ends
  a longer title isn't one itself, so `שמואל ב, ג` opens even beside a book called שמואל.
- **A request opens at once only if it gives whole titles,** main or other, that name just one
  passage. A commentary needs its book's title too, or a part's name, unless it has only one book.
  "The" and "of" may be left out. Where two works share a title, a range that only one of them has
  settles it.
- Any other match, such as the beginnings of a title's words, is a guess, and opens only when it's
  chosen. A parenthesis counts as part of its word. If whole titles have a range that isn't in the
  book, its limits come above the guesses.
- A request with the word "commentary", "on", "al", פירוש or על gets only commentaries, unless the
  book's own title or the part's name has that word.
- **A chapter is never taken for a daf.** In a tractate, numbers that are called chapters (perek,
  פרק), or that have a mishnah as in `9:5`, mean its numbered parts. If either end isn't recorded,
  the page says so. Numbers that are called simanim (סימן) never match a tractate, and those that
  are called dapim (דף) or have a side match no other book. If that leaves nothing, the page says
  how the book is numbered. Outside a tractate, chapter and siman stand for each other. Only those
  words and their plurals count, so `Berakhot 9` is daf 9, and so is `Berakhot 9a:5`. A dot or a
  colon after a number isn't a side. A word in the work's own title doesn't count, though just
  before the number it's taken for the title's only if the whole title is given.
- A full stop or a colon at the end of a request never changes what it opens, offers or refuses.
- After a number, a, b, ע״א, ע״ב, עמוד א and עמוד ב are sides. After a daf with its side, a range
  that ends in just ע״א or ע״ב ends on that side of the same daf, and is refused if it runs backward.
  So `לא ע״א-ע״ב` is daf 31, and `לא ע״א-דף ע״ב` runs on to daf 72. In English, both ends need the
  number, as in `31a-31b`.
- In a tractate, א or ב after a comma or a colon may be a side or a mishnah. If the request calls
  its numbers dapim or chapters, as `שבת דף לא, א` does, that settles it, and it opens at once.
  Otherwise it never does, and the daf is offered and then the chapter.
- Missing pages take everything that's printed on them, margins included. If the chapters on either
  side aren't given, the whole section stops counting. In a volume whose parts each start again at
  page 1, a missing page counts against every part that has a page of that number.
- The records can't say whether two sections split a chapter or repeat it, so the worst is assumed.
  A chapter of a work that missing pages cost any section isn't held in that volume. Other works
  there are unaffected.
- A volume on the shelf is a *damaged only copy* of a chapter if no volume holds that chapter, and
  one of its sections names the work, has the chapter, and has a page that isn't recorded as
  missing. Two damaged copies are both only copies. **The records can't say how much of such a
  chapter survives,** so it's listed even if none of it does. It's marked as damaged in "Only here"
  and "Handle with care", and counts in "Chapters only here", but it's still not held.
- The only copy can be withdrawn or edited away, once the librarian has ticked what will be lost.
  One tick covers the whole passages and the damaged ones, and has to be given again if either list
  changes.
- If a volume on the shelf has no page left of any section, its page and its withdrawal say so, and
  it needs no tick.
- Where two volumes go equally far, the answer keeps to one that it already uses, and then spares a
  worn one.
- A commentary follows the numbering of its books. File a commentary on a commentary under those
  books too.
- A shelf mark is unique among the volumes on the shelf, so a replacement can take a withdrawn
  one's. The form saves it with single spaces, and without characters that can't be seen.
- A work's English or Hebrew title can't be another's, whatever its case, vowels, hyphens or spaces.
  Any other title may be shared, since one abbreviation can name two works. The form then names each
  such work, and waits for a tick that this is a different one, which has to be given again if the
  list changes. A title that the work already had asks nothing, and nor does restoring a backup.
- In the searches on Works and Volumes, and in the fields that pick works, a title's quotation marks
  count as they do in Find: typed either way, or left out.
- An other title, or a part's other spelling, keeps its commas, typed or pasted. Enter, a semicolon, a
  tab, a line break or leaving the field ends it.
- A backup or a saved catalog that breaks a rule is refused whole, and isn't mended by guesswork.
  That includes one that was edited by hand to repeat a shelf mark or an id, and a backup with a
  misspelled field. The page gives the first fault that it finds: the rule, with the record's shelf
  mark, title or id, or else the field. If it's the saved one, the page shows the sample. It offers
  the saved text as a download, to be mended and restored, and refuses every change until the
  librarian restores a backup or starts over.

## Named parts

- A part has an English or a Hebrew name, any other spellings, and a range of whole chapters or
  dapim within its book. Parts may overlap. A commentary has none, and follows its books' parts.
- A tractate's part may have a chapter number. A chapter begins no earlier than the daf on which any
  lower one ends.
- No two parts of one book share a number, or a name or spelling, compared as titles are. Any other
  name may be shared, without a tick. An edit, a backup or a saved catalog that breaks one of these
  rules is refused, naming the part. Older ones open with no parts.
- A part's name follows the titles, where the range would be, and the book's title may be left out.
  "Parashat", "parshat", "perek", "chapter", פרשת or פרק may come before it.
- **Words that name a passage without any part keep that meaning,** so `Bereshit` is all of Genesis,
  and `Parashat Bereshit` is the part. Otherwise whole names that give just one passage open it.
- Several such passages, or shortened names, are guesses, with whole names first. A shortened name
  is the beginnings of some of its words, in order, and more than a numeral. A commentary is guessed
  for a part only if the request begins its title, or asks for a commentary. No part is guessed after
  more words than all the titles of its work and its book have between them.
- Two parts of one book, joined by a dash or "to", ask for both and all between. They have to be in
  the order of the book's page, which goes by where they begin, and then by where they end.
- Numbers after a name narrow that part, and are refused with its limits if they go outside it. The
  answer then says "in Lech Lecha", so that it isn't taken for the whole part.
- A link to a whole part has its name, and so follows a correction of its range. If no part has that
  name any longer, the page says that the passage isn't in the catalog.
- Before a withdrawal or an edit, each line of whole passages also names the parts for which the
  library holds all of that work now, and then wouldn't. The tick is for the passages, so it stands
  if only those names change.

## Withdrawing the spares

- Volumes are chosen on the shelf list, one at a time or a page at once. The choice lasts through
  sorting and paging, until the librarian leaves the list. A volume that the search or the filter
  hides doesn't count as chosen, but counts again once it shows. Confirming clears those too.
- "Withdraw the spares…" asks one question, with no tick. It lists the chosen volumes that will go,
  and then those that will stay, with their reasons, both in order of shelf mark. One that's already
  withdrawn is in neither list. If none would go, it can't be confirmed.
- A volume that has chapters only there, whole or damaged, stays, with the shelf list's count. So two
  copies that are damaged in the same chapter both stay, unless a third has it whole.
- **Volumes that are each spare may not be spare together.** T 1 and T 1b both show "None", but the
  library has no third Berakhot. The ticket has every spare go, but an only copy is never lost
  without a tick, so one of them stays. Its reason counts the chapters that will then be only there.
  Of those chosen, the ones with missing pages are the first to go, then worn ones, and then later
  shelf marks. Each that stays is needed, though keeping other copies might have let more go.
- An open question follows another tab's changes. If this tab hadn't heard of one, and a volume that
  was listed as going has changed or is no longer spare, none goes, and the lists are drawn again.

## The code

In site/src, rules/ has the catalog and its rules, and drafts/ reads what's typed in the forms.
Neither has any state or views. state.stet keeps the catalog in the browser, screens/ has the
screens, and parts/ has the views that they share.

It uses Stet's look, data table, combobox, dialogs, toasts, tooltips, file button and icons. It
leaves out extra/undo, since an Undo could take away an only copy without listing it, and
extra/tree_view, since a commentary belongs under many books. It leaves out the range slider, since
ranges are typed, often in Hebrew letters. The shelf list keeps its choice in the data table's
`Selection`, but draws its own checkboxes, since any search or filter clears the table's. Other
titles and spellings have a field of their own, since the combobox's `MultiSelect` ends an entry at
each comma.
