import sim
import ./citations
import ./fixtures { part, span }
import ./named_parts { Part }
import ./numerals
import ./sample { work_id }
import ./search/asking {
  complaint, drawn_number, drawn_title, finder, library, offered, opened, some_ranges,
  undivided_finder, with_parts,
}
import ./works { Kind, Source, Work }

test "a request may use any title, in either language" {
  expect offered("Rashi on Genesis 12-15")[0] == "Rashi on Genesis 12–15"
  expect offered("bereishis, RASHI, chapters 12 to 15")[0] == "Rashi on Genesis 12–15"
  expect offered(`רש"י על בראשית פרקים יב-טו`)[0] == "Rashi on Genesis 12–15"
  expect offered("רשי בְּרֵאשִׁית יב־טו")[0] == "Rashi on Genesis 12–15"
  expect offered("Nachmanides שמות כ")[0] == "Ramban on Exodus 20"
  expect offered(`מ"ב סימן שדמ`)[0] == "Mishnah Berurah on Orach Chayim 344"
  expect offered("ibn-ezra tehillim 119")[0] == "Ibn Ezra on Psalms 119"
}

test "without a range, the whole book is meant" {
  expect offered("שמות")[0] == "Exodus 1–40"
  expect offered("Tosafot on Berakhot")[0] == "Tosafot on Berakhot 2–64"
}

test "verses and the sides of a daf widen to whole chapters" {
  expect offered("Genesis 12:3")[0] == "Genesis 12"
  expect offered("Genesis 12:3-19")[0] == "Genesis 12"
  expect offered("Genesis 12:30-14:2")[0] == "Genesis 12–14"
  expect offered("Shabbat 2b-5a")[0] == "Shabbat 2–5"
  expect offered("שבת דף ב:-ה.")[0] == "Shabbat 2–5"
}

test "the beginnings of words are enough, and a book comes before its commentaries" {
  expect offered("ra ps 23") == ["Rashi on Psalms 23", "Radak on Psalms 23"]
  expect offered("ps 23")[..2] == ["Psalms 23", "Rashi on Psalms 23"]
  expect offered("רשי שמ")[0] == "Rashi on Exodus 1–40"
}

test "a commentary that isn't there never becomes its base text" {
  for typed in ["Malbim on Genesis 12", "Ramban on Psalms 23", "Genesis Malbim", "", " on ", "-"] {
    expect offered(typed).is_empty()
  }
}

test "a range that's impossible is refused, with the reason" {
  expect offered("Genesis 49-51").is_empty() and offered("Genesis 15-12").is_empty()
  expect complaint("Rashi on Genesis 49-51") == "Genesis has only chapters 1–50."
  expect complaint("Berakhot 1") == "Berakhot has only dapim 2–64."
}

test "a title may end in a numeral" {
  var prophets = Catalog()
  for (english, hebrew) in [("Samuel 1", "שמואל א"), ("Samuel 2", "שמואל ב")] {
    _ = prophets.save_work(Work {
      id: WorkId(0),
      english,
      hebrew,
      kind: :book(:chapter, span(1, 24)),
    })
  }

  expect offered("שמואל ב", within: prophets)[0] == "Samuel 2 1–24"
  expect offered("שמואל ב ג", within: prophets)[0] == "Samuel 2 3"
  expect offered("samuel 1 2", within: prophets)[0] == "Samuel 1 2"
}

test "a word that suits the book changes nothing, and chapter and siman stand for each other" {
  expect offered("Berakhot 9")[0] == "Berakhot 9" and offered("Berakhot daf 9")[0] == "Berakhot 9"
  expect offered("Berakhot dapim 54-64")[0] == "Berakhot 54–64"
  expect offered("בראשית פרק יב")[0] == "Genesis 12"
    and offered("Genesis siman 12")[0] == "Genesis 12"
  expect offered("Orach Chayim chapter 42")[0] == "Orach Chayim 42"
  expect offered("chapters of Genesis 3-4")[0] == "Genesis 3–4"
  expect offered("Rashi chapter 9")
    == ["Genesis", "Exodus", "Leviticus", "Numbers", "Deuteronomy", "Psalms"].map(
      book => "Rashi on {book} 9"
    ) + ["Rashi on Berakhot 54–64 (HaRoeh)"]
}

test "without a number, such a word says nothing" {
  expect offered("Berakhot chapter")[0] == "Berakhot 2–64"
  expect offered("chapter").is_empty() and offered("daf 9").is_empty()
}

test "a word that doesn't suit the book is refused, with how the book is numbered" {
  (typed, reason) = each(
    ("Berakhot chapter 10", "Chapter 10 isn't recorded. Berakhot goes by dapim, 2–64."),
    ("Berakhot chapters 9-10", "Chapter 10 isn't recorded. Berakhot goes by dapim, 2–64."),
    ("Berakhot chapter 9a", "Berakhot goes by dapim, 2–64."),
    ("Berakhot daf 9:5", "Berakhot goes by dapim, 2–64."),
    ("Berakhot simanim 2-3", "Berakhot goes by dapim, 2–64."),
    ("Berakhot daf 2 to chapter 5", "Berakhot goes by dapim, 2–64."),
    ("עירובין פרק ב", "Chapter 2 isn't recorded. Eruvin goes by dapim, 2–105."),
    ("Mishnah Berurah daf 3", "Orach Chayim goes by simanim, 1–697."),
    // Rashi is on some tractates, so here it's the range that's wrong.
    ("Rashi daf 200", "Berakhot has only dapim 2–64."),
  )

  expect offered(typed).is_empty() and complaint(typed) == reason
}

test "a word in a work's own title doesn't say how it's numbered" {
  var shelf = library
  (genesis, berakhot) = (work_id("Genesis"), work_id("Berakhot"))
  for (english, hebrew, kind) in [
    ("The Last Chapter", "פרק חלק", Kind.book(:daf, span(2, 113))),
    ("Daf Notes", "", Kind.commentary([genesis])),
    ("Simanim", "", Kind.commentary([berakhot])),
  ] {
    _ = shelf.save_work(Work { id: WorkId(0), english, hebrew, kind })
  }

  (typed, expected) = each(
    ("Last Chapter 90", "The Last Chapter 90"),
    ("Last Chapter daf 90", "The Last Chapter 90"),
    ("פרק חלק צ", "The Last Chapter 90"),
    ("פרק חל צ", "The Last Chapter 90"),
    ("חלק צ", "The Last Chapter 90"),
    ("Daf Notes on Genesis 12", "Daf Notes on Genesis 12"),
    ("daf no gen chapter 12", "Daf Notes on Genesis 12"),
    ("Simanim on Berakhot 9", "Simanim on Berakhot 9"),
    ("Last Chapter chapter 9", "nothing"),
    ("פרק חלק פרק ח", "nothing"),
    ("חלק פרק ח", "nothing"),
    ("Daf Notes on Genesis daf 12", "nothing"),
    ("Simanim on Berakhot simanim 9", "nothing"),
    ("Genesis daf 12", "nothing"),
    ("שבת פרק ז", "nothing"),
  )

  expect (offered(typed, within: shelf).first() else "nothing") == expected
}

const words_for_dapim: List<Text> = ["daf", "Dapim", "דף", "דַּף", "דפים"]

const words_for_chapters: List<Text> = [
  "chapter", "Chapters", "siman", "simanim", "פרק", "פרקים", "סימן", "סימנים",
]

test "with no parts, a word for the numbers leaves just the books that are numbered that way" (
  _: Int,
) {
  (title, range) = (drawn_title(), sim.one_of(some_ranges))
  for word in words_for_dapim + words_for_chapters {
    suited = undivided_finder.offers("{title} {range}").filter(it => {
      (library.works[it.passage.source.book].unit() == :daf) == words_for_dapim.has(word)
    })

    expect undivided_finder.offers("{title} {word} {range}") == suited

    // However oddly it's put, nothing else is offered.
    for typed in ["{word} {title} {range}", "{title} {range} {word}", "{title}-{word}. {range}"] {
      expect undivided_finder.offers(typed).all(it => {
        (library.works[it.passage.source.book].unit() == :daf) == words_for_dapim.has(word)
      })
    }
  }
}

test "in a tractate, a chapter is only ever answered with the dapim of the part that has its number" (
  _: Int,
) {
  (title, first, last) = (drawn_title(), drawn_number(), drawn_number())
  berakhot = library.works[work_id("Berakhot")]
  for word in words_for_chapters + ["perek"] {
    for typed in ["{title} {word} {first}-{last}", "{word} {title} {first}:3-{last}:4"] {
      for it in finder.offers(typed).map(request => request.passage) {
        if library.works[it.source.book].unit() != :daf { continue }
        expect it.source.book == berakhot.id
          and not word.starts_with("siman")
          and not word.starts_with("סימ")
        expect it.chapters
          == span(berakhot.parts[first - 1].chapters.first, berakhot.parts[last - 1].chapters.last)
      }
    }
  }
}

test "a side at either end of a range does just what the word daf does" (_: Int) {
  (title, side) = (drawn_title(), sim.one_of(["a", "b"]))
  for range in ["2{side}", "60{side}", "2{side}-5", "2-5{side}", "3{side} to 4b", "200{side}"] {
    (by_side, by_word) =
      ("{title} {range}", "{title} daf {range.replace("a", "").replace("b", "")}")
    expect offered(by_side) == offered(by_word)
    expect complaint(by_side) == complaint(by_word)
  }

  for range in ["9{side}:5", "9{side}:5-7", "2:3-5{side}"] {
    found = finder.offers("{title} {range}")
    expect found.all(it => library.works[it.passage.source.book].unit() == :daf)
  }
}

test "every citation finds its own passage" {
  script = each(numerals.Script.english, :hebrew)
  for source in library.sources() {
    chapters = span(15, 27)
    cited = citations.cite(library, source, [chapters], script)
    expect finder.offers(cited).first()?.passage == Passage { source, chapters }
  }
}

test "nothing that's typed causes a panic" (typed: Text) {
  _ = finder.offers("Genesis {typed}")
  _ = complaint(typed)
}

test "a word that's pasted hundreds of times is answered in good time" {
  expect opened(each("Genesis ", "Genesis-", "ב ", "Noach to ").repeat(750)) == "nothing"
}

test "the longest way to write a range is still read" {
  expect opened("ברכות דף ב עמוד א: ג - דף ד עמוד ב: ה") == "Berakhot 2–4"
}

test "a verse isn't taken for the chapter, nor a range of chapters for verses" {
  typed = each(
    // Each of these chapters is also the first letter of a title.
    "בראשית ב ג",
    "רשי בראשית ב ד",
    "דברים ד ט",
    "בראשית א ב",
    "בראשית ב-א",
    // In digits, a comma may part two chapters.
    "Genesis 12, 15",
    "בראשית יב, 15",
    // Verse 14 can't come after verse 30.
    "Genesis 12:30-14",
    // A daf has no verses, so this is the fifth mishnah of the ninth chapter.
    "Shabbat 9:5",
  )

  expect offered(typed).is_empty()
  expect offered("Genesis 12:3 to chapter 15")[0] == "Genesis 12–15"
}

test "however a verse is cited, its chapters are offered or nothing is" (_: Int) {
  (source, script) = (sim.one_of(library.sources()), sim.one_of(numerals.Script.all))
  (chapter, verse) = (drawn_number(), drawn_number())
  title = citations.name(library, source, script)
  (later_chapter, later_verse) = (drawn_number(from: chapter), drawn_number(from: verse))
  [at, from, to_chapter, to_verse] = [chapter, verse, later_chapter, later_verse].map(
    number => numerals.write(number, script)
  ) else panic("there are four")

  for separator in [":", ".", ", ", " "] {
    for (place, last) in [
      ("{at}{separator}{from}", chapter),
      ("{at}{separator}{from}-{to_verse}", chapter),
      ("{at}{separator}{from}-{to_chapter}{separator}{to_verse}", later_chapter),
      ("{at}{separator}{from} to chapter {to_chapter}", later_chapter),
    ] {
      book = library.works[source.book]
      cited = Passage { source, chapters: span(chapter, last) }
      is_answerable = book.unit() != :daf and book.chapters()?.has(last) == true
      found = finder.offers("{title} {place}").map(it => it.passage)
      looks_like_a_side =
        book.unit() == :daf and script == :hebrew and verse <= 2 and separator != " "
      if looks_like_a_side and not place.contains("chapter") {
        // It may be a side, which the tests below try.
        expect finder.opens("{title} {place}") is none
      } else if book.english == "Berakhot" and last <= 9 {
        dapim = span(book.parts[chapter - 1].chapters.first, book.parts[last - 1].chapters.last)
        expect found.all(it => it.chapters == dapim)
        if looks_like_a_side {
          expect finder.opens("{title} {place}")?.passage == Passage { source, chapters: dapim }
        }
      } else {
        expect found.all(it => is_answerable and it.chapters == cited.chapters)
      }

      marks_a_verse = separator == ":" or (separator == ", " and script == :hebrew)
      if is_answerable and marks_a_verse {
        expect finder.opens("{title} {place}")?.passage == cited
      }
    }
  }
}

test "a title that's cut short may still look like a numeral, or have one of its own" {
  expect offered("רשי שמ ג")[0] == "Rashi on Exodus 3" and offered("תה כג")[0] == "Psalms 23"
  expect offered("ברא ב")[0] == "Genesis 2"
    and offered(`או"ח מ"ב ה`)[0] == "Mishnah Berurah on Orach Chayim 5"

  var prophets = Catalog()
  for (english, hebrew) in [("Samuel 1", "שמואל א"), ("Samuel 2", "שמואל ב")] {
    _ = prophets.save_work(Work { ..fixtures.book(english, 24), hebrew })
  }

  expect offered(each("sam 2 3", "שמו ב ג"), within: prophets)[0] == "Samuel 2 3"
  expect offered("שמואל ב ב ג", within: prophets).is_empty()
}

test "a line on one side of a daf is that daf, and a mishnah is its chapter" {
  expect offered("Berakhot 9a:5-7")[0] == "Berakhot 9"
    and offered("Berakhot 9a:5-11b")[0] == "Berakhot 9–11"
  expect opened("Rashi on Berakhot 9:5") == "Rashi on Berakhot 54–64 (HaRoeh)"
  expect complaint("Rashi on Shabbat 9:5")
    == "Chapter 9 isn't recorded. Shabbat goes by dapim, 2–157."
}

test "a request for a commentary isn't answered with the base text" {
  expect offered("commentary on Genesis 12")[0] == "Onkelos on Genesis 12"
  expect offered("פירוש על בראשית יב")[0] == "Onkelos on Genesis 12"

  // Bereshit Rabbah isn't in the catalog, and its initials begin the book's own title.
  expect offered(`ב"ר על בראשית יב`).first() != "Genesis 12"
}

test "whatever is said to be on a book, or a commentary, is never a book's own text" (_: Int) {
  (name, title, range) = (drawn_title(), drawn_title(), sim.one_of(some_ranges))
  for word in ["on", "al", "על", "Commentary on", "commentary", "פירוש", "פֵּרוּשׁ", "פירוש על"] {
    for typed in ["{word} {title} {range}", "{name} {word} {title} {range}", "{title} {word}"] {
      expect finder.offers(typed).all(it => it.passage.source.is_commentary())
    }
  }
}

test "a book whose own title has such a word is still found by it" {
  var shelf = library
  _ = shelf.save_work(Work { ..fixtures.book("Commentary on the Mishnah", 63), hebrew: "על המשנה" })
  typed = each("Commentary on the Mishnah 3", "על המשנה ג", "mishnah commentary 3")
  expect offered(typed, within: shelf).has("Commentary on the Mishnah 3")
}

// The sample, with titles that begin others, are inside others, or belong to two works.
fn with_lookalikes() -> Catalog {
  var shelf = library
  (genesis, psalms) = (work_id("Genesis"), work_id("Psalms"))
  for work in [
    fixtures.book("Genesis Rabbah", 100),
    Work { ..fixtures.book("First Book", 5), other_titles: ["Bereshit"] },
    Work { ..fixtures.book("Ezra", 1), kind: :commentary([psalms]) },
    Work {
      ..fixtures.book("Rash", 1),
      other_titles: ["Kimhi"],
      kind: :commentary([genesis, psalms]),
    },
  ] {
    _ = shelf.save_work(work, different: library.works.keys())
  }

  shelf
}

const lookalikes = with_lookalikes()

// A plain model: every way to write a source's name in whole titles.
fn whole_names(shelf: Catalog, source: Source) -> List<Text> {
  (work, book) = (shelf.works[source.work], shelf.works[source.book])
  if work == book { return book.titles() }
  var names: List<Text> = if work.kind == :commentary([book.id]) { work.titles() } else { [] }
  for one in work.titles() {
    for other in book.titles() { names.extend(["{one} {other}", "{other} {one}"]) }
  }

  names
}

// The same for a part of it, which needs no book's title.
fn whole_part_names(shelf: Catalog, source: Source, named: Part) -> List<Text> {
  short: List<Text> = if source.is_commentary() { shelf.works[source.work].titles() } else { [""] }
  (whole_names(shelf, source) + short).flat_map(
    title => named.names().map(name => Text("{title} {name}".trim()))
  )
}

// A title or a name as it stands, or one of its words, or its beginning.
fn drawn_piece_of(titles: [Text]) -> Text {
  title = sim.one_of(titles)
  word = Text(sim.one_of(title.words().list()))
  sim.one_of([title, title, word, Text(title.first_bytes(4).trim())])
}

test "a request opens just when its whole titles and names give one passage, and opens that" (
  _: Int,
) {
  for _ in 0..10 {
    source = sim.one_of(lookalikes.sources())
    (work, book, other) = (source.work, source.book, sim.one_of(lookalikes.works.keys()))
    ids = sim.one_of<List<WorkId>>([[work], [work, book], [book, work], [work, other]])
    var pieces = ids.map(id => drawn_piece_of(lookalikes.works[id].titles()))
    if sim.one_of([false, true]) {
      pieces.push(drawn_piece_of([
        "Bereshit", "בראשית", "Toldot", "Me'eimatai", "Ein Omdin", "Hilchot Shabbat",
      ]))
    }

    name = pieces.join(" ")
    chapters = sim.one_of([span(3, 3), span(3, 30), span(3, 60), span(26, 27), span(30, 31)])
    by_titles = lookalikes.sources().filter(it => {
      whole_names(lookalikes, it).has(name)
        and lookalikes.works[it.book].chapters()?.includes(chapters) == true
    })

    by_parts = lookalikes.sources().filter(it => {
      lookalikes.works[it.book].parts.any(
        one => one.chapters.includes(chapters) and whole_part_names(lookalikes, it, one).has(name)
      )
    })

    named = if by_titles.is_empty() { by_parts } else { by_titles }
    expected: Passage? = if named is [only] { Passage { source: only, chapters } } else { none }
    typed = "{name} {chapters.write()}"
    expect (typed, Finder(lookalikes).opens(typed)?.passage) == (typed, expected)
  }
}

test "whole titles that name two passages open neither" {
  // The same two letters are siman 42 and the Mishnah Berurah.
  expect opened("אורח חיים מב") == "nothing"
  expect offered("אורח חיים מב") == ["Orach Chayim 42", "Mishnah Berurah on Orach Chayim 1–697"]

  expect opened("Bereshit 3", within: lookalikes) == "nothing"
  expect opened("Bereshit 30", within: lookalikes) == "Genesis 30"
}

test "a title isn't whole without its word for a commentary" {
  var shelf = library
  _ = shelf.save_work(fixtures.book("Commentary on the Mishnah", 63))
  _ = shelf.save_work(Work {
    ..fixtures.book("Commentary on Exodus", 1),
    kind: :commentary([work_id("Exodus")]),
  })

  expect opened("Mishnah 3", within: shelf) == "nothing"
  expect opened("Commentary on Mishnah 3", within: shelf) == "Commentary on the Mishnah 3"
  expect opened("Exodus 3", within: shelf) == "Exodus 3"
  expect opened("Commentary on Exodus 3", within: shelf) == "Commentary on Exodus on Exodus 3"
}

test "a guess's limits aren't given above other guesses" {
  expect offered("Rashi 58").size == 4 and complaint("Rashi 58") is none
}

test "a comma between Hebrew numerals comes before a verse" {
  (typed, expected) = each(
    ("בראשית יב, ג", "Genesis 12"),
    ("בראשית, יב", "Genesis 12"),
    ("בראשית ב,ג", "Genesis 2"),
    ("רשי בראשית ב, ג-ד", "Rashi on Genesis 2"),
    (`בראשית, פרק י"ב , ג׳ – י"ד, ב`, "Genesis 12–14"),
    ("אורח חיים רמב, א", "Orach Chayim 242"),
    // 42 is spelled like a title of the Mishnah Berurah.
    ("תהלים מב, ג", "Psalms 42"),
    ("משנה ברורה מב, ג", "Mishnah Berurah on Orach Chayim 42"),
    ("אורח חיים סימן מב, ג", "Orach Chayim 42"),
    ("ברכות ט, ה", "Berakhot 54–64 (HaRoeh)"),
  )

  expect opened(typed) == expected
}

test "a comma after a whole title, or inside one, doesn't" {
  var shelf = library
  for hebrew in ["שמואל", "שמואל ב", "מלכים א, ב"] {
    _ = shelf.save_work(Work { ..fixtures.book("", 24), hebrew })
  }

  (typed, expected) = each(
    ("שמואל ב, ג", "שמואל ב 3"),
    ("שמואל ב ב, ג", "שמואל ב 2"),
    ("שמואל ב, ב, ג", "שמואל ב 2"),
    ("שמואל ד, ג", "שמואל 4"),
    ("מלכים א, ב ה, ג", "מלכים א, ב 5"),
    (`מ"ב, ג`, "Mishnah Berurah on Orach Chayim 3"),
  )

  expect opened(typed, within: shelf) == expected
}

test "after any title, such a comma does just what a colon does" (_: Int) {
  title = drawn_title()
  [chapter, verse, last] = [drawn_number(), drawn_number(), drawn_number(from: 50)].map(
    number => numerals.write(number, :hebrew)
  ) else panic("there are three")

  for place in ["{chapter}:{verse}", "{last}:{verse}", "{chapter}:{verse}-{last}:{verse}"] {
    (by_colon, by_comma) = ("{title} {place}", "{title} {place.replace(":", ", ")}")
    expect offered(by_comma) == offered(by_colon)
    expect complaint(by_comma) == complaint(by_colon)
  }
}

test "a tractate's chapters are its numbered parts, and a bare number is still a daf" {
  haroeh = "Tosafot on Berakhot 54–64 (HaRoeh)"
  (typed, expected) = each(
    ("Tosafot Berakhot chapter 9", haroeh),
    ("Tosafot, Berakhot perek 9", haroeh),
    ("תוספות ברכות פרק ט", haroeh),
    ("תוספות ברכות ט, ה", haroeh),
    ("Berakhot chapters 4-5", "Berakhot 26–34 (Tefillat HaShachar – Ein Omdin)"),
    ("Berakhot 1:5-3:4", "Berakhot 2–26 (Me'eimatai – Mi Shemeto)"),
    ("Berakhot 2:1", "Berakhot 13–17 (Hayah Korei)"),
    ("Berakhot 9", "Berakhot 9"),
    ("Berakhot chapters 5-4", "nothing"),
    ("Tosafot chapter 9", "nothing"),
  )

  expect opened(typed) == expected
}

test "both ends of a range of chapters have to be recorded, but not those between" {
  shelf =
    with_parts("Shabbat", [part("Amar", 82, 90, number: 9), part("Klal Gadol", 67, 76, number: 7)])
  expect opened("Shabbat chapter 7", within: shelf) == "Shabbat 67–76 (Klal Gadol)"
  expect opened("Shabbat chapters 7-9", within: shelf) == "Shabbat 67–90 (Klal Gadol – Amar)"
  expect opened("שבת פ\u{05f4}ז", within: shelf) == "Shabbat 87"
  expect offered("Shabbat chapters 6-7", within: shelf).is_empty()
  expect complaint("Shabbat chapters 6-7", within: shelf)
    == "Chapter 6 isn't recorded. Shabbat goes by dapim, 2–157."
}

test "in a tractate, א or ב opens nothing, and offers the daf and then the chapter, whichever exist" {
  (second, second_and_third) =
    ("Berakhot 13–17 (Hayah Korei)", "Berakhot 13–26 (Hayah Korei – Mi Shemeto)")
  (typed, expected) = each<(Text, List<Text>)>(
    ("ברכות ב, א", ["Berakhot 2", second]),
    ("ברכות ב:ב", ["Berakhot 2", second]),
    ("Berakhot 2, א׳", ["Berakhot 2", second]),
    ("ברכות ב, א-ב", ["Berakhot 2", second]),
    ("ברכות ב, א - ג, ב", ["Berakhot 2–3", second_and_third]),
    ("ברכות ב, א-ה", ["Berakhot 2–5", second]),
    ("ברכות ב, ה - ג, א", [second_and_third]),
    ("ברכות א, א", ["Berakhot 2–13 (Me'eimatai)"]),
    ("שבת לא, א", ["Shabbat 31"]),
  )

  expect opened(typed) == "nothing" and complaint(typed) is none
  expect offered(typed)[..expected.size] == expected
  expect offered(typed)[expected.size..].all(it => it.contains(" on "))
}

test "with a word for a daf or a chapter, א or ב opens at once" {
  second = "Berakhot 13–17 (Hayah Korei)"
  (typed, expected) = each(
    ("שבת דף לא, א", "Shabbat 31"),
    ("ברכות דף ב, א", "Berakhot 2"),
    ("ברכות פרק ב, א", second),
    ("Berakhot daf 2, ב", "Berakhot 2"),
    ("Berakhot chapter 2:ב", second),
    ("ברכות דפים ב, א - ג, ב", "Berakhot 2–3"),
    ("ברכות פרקים ב, א - ג, ב", "Berakhot 13–26 (Hayah Korei – Mi Shemeto)"),
    ("תוספות הרואה דף נה, א", "Tosafot on Berakhot 55 (in HaRoeh)"),
  )

  expect opened(typed) == expected and complaint(typed) is none
  expect offered(typed)[0] == expected and offered(typed)[1..].all(it => it.contains(" on "))
}

test "that word never opens the other meaning, and says nothing in a title or before a name" {
  var shelf = library
  _ = shelf.save_work(Work { ..fixtures.book("Perek HaShalom", 1), kind: :book(:daf, span(2, 9)) })
  expect opened("Perek HaShalom 3", within: shelf) == "Perek HaShalom 3"

  typed = each(
    "שבת פרק ז, א",
    "ברכות דף א, א",
    "ברכות סימן ב, א",
    "ברכות פרק ב, א - דף ג, א",
    "ברכות פרק הרואה נה, א",
    "Perek HaShalom 3, א",
  )

  expect opened(typed, within: shelf) == "nothing"
}

test "if neither the daf nor the chapter exists, the reason is given" {
  expect complaint("שבת ר, א") == "Shabbat has only dapim 2–157."
  expect complaint("שבת פרק ז, א") == "Chapter 7 isn't recorded. Shabbat goes by dapim, 2–157."
}

test "what would be rising verses in another book is a falling range of dapim in a tractate" {
  expect opened("תהלים קיט, עא-פ") == "Psalms 119"

  typed = each("שבת קיט, עא-פ", "שבת דף קיט, עב-פ")
  expect offered(typed).is_empty() and opened(typed) == "nothing"
  expect complaint(typed) == "Give a range from low to high. Shabbat goes by dapim, 2–157."
}

test "a side in Hebrew is one after a number, and nowhere else" {
  (typed, expected) = each(
    ("שבת לא ע\u{05f4}ב", "Shabbat 31"),
    ("שבת דף לא עמוד ב", "Shabbat 31"),
    (`שבת לא, ע"א`, "Shabbat 31"),
    ("Shabbat 31, עמוד א׳", "Shabbat 31"),
    (`שבת לא ע"א-ע"ב`, "Shabbat 31"),
    (`שבת לא, ע"ב - לג, ע"א`, "Shabbat 31–33"),
    (`שבת ע"ב ע"ב`, "Shabbat 72"),
    ("שבת ע\u{05f4}ב", "Shabbat 72"),
    (`שבת דף ע"ב`, "Shabbat 72"),
    (`שבת לא-ע"ב`, "Shabbat 31–72"),
    (`תהלים קיט, ע"ב`, "Psalms 119"),
    ("בראשית ב, א", "Genesis 2"),
    (`בראשית יב ע"ב`, "nothing"),
    ("בראשית 12, א", "nothing"),
  )

  expect opened(typed) == expected
}

test "a side in Hebrew does just what one in English does" (_: Int) {
  (title, (hebrew, english)) = (drawn_title(), sim.one_of([(`ע"א`, "a"), ("עמוד ב", "b")]))
  for range in ["2_", "60_", "2_-5", "2-5_", "3_ to 4_", "200_"] {
    (one, other) =
      ("{title} {range.replace("_", " {hebrew}")}", "{title} {range.replace("_", english)}")
    expect offered(one) == offered(other) and opened(one) == opened(other)
  }
}

test "a word that's both a numeral and a title offers both passages, if each is one" {
  var shelf = library
  yad = shelf.save_work(Work { ..fixtures.book("Yad", 20), hebrew: "יד" })
  _ = shelf.save_work(Work { ..fixtures.book("Kesef", 1), kind: :commentary([yad]) })
  (typed, expected) = each<(Text, List<Text>)>(
    ("אורח חיים מב, ג", ["Orach Chayim 42", "Mishnah Berurah on Orach Chayim 3"]),
    ("Kesef יד", ["Kesef on Yad 14", "Kesef on Yad 1–20"]),
    ("Kesef יד, ג", ["Kesef on Yad 3", "Kesef on Yad 14"]),
  )

  expect opened(typed, within: shelf) == "nothing" and offered(typed, within: shelf) == expected
  expect complaint(typed, within: shelf) is none

  // The Mishnah Berurah has no siman 700.
  expect opened("אורח חיים מב, תש") == "Orach Chayim 42"
}

test "a citation opens with the stop that ended its footnote" {
  (typed, expected) = each(
    (`שבת לא ע"א-ע"ב.`, "Shabbat 31"),
    (`שבת לא ע"א-ע"ב:`, "Shabbat 31"),
    ("שבת דף לא, א.", "Shabbat 31"),
    (`ברכות ב ע"א-ע"ב.`, "Berakhot 2"),
    ("Genesis 12:3.", "Genesis 12"),
    ("בראשית יב, ג.", "Genesis 12"),
    (`שבת ע"ב.`, "Shabbat 72"),
    ("ברכות ב, א.", "nothing"),
  )

  expect opened(typed) == expected
  expect offered("ברכות ב, א.")[..2] == ["Berakhot 2", "Berakhot 13–17 (Hayah Korei)"]
}

test "a range ends at daf 71 or 72 only if that can't be a side" {
  (typed, expected) = each(
    (`שבת לא ע"ב-ע"א`, "nothing"),
    (`שבת לא ע"א-ע"א`, "Shabbat 31"),
    (`שבת ע-ע"ב`, "Shabbat 70–72"),
    (`שבת לא ע"א-ע"ב ע"א`, "Shabbat 31–72"),
    (`שבת לא ע"ב-דף ע"א`, "Shabbat 31–71"),
  )

  expect opened(typed) == expected
}

const some_endings: List<Text> = [
  "",
  "12:3",
  "12:3-9",
  "ב, א",
  "דף ב, א",
  "2, ב",
  `ב ע"א-ע"ב`,
  `ב, ע"ב`,
  "2a",
  "2a:5",
  "ב.-ה",
  "12-",
  "chapter",
  "commentary",
  "Noach",
  "נח-וירא",
  "הרואה נה, א",
  "200",
]

// A stop may be pasted along with a space, a direction mark or a closing quotation mark.
test "a stop or a colon at the end of any request changes nothing" (_: Int) {
  typed = "{drawn_title()} {sim.one_of(some_endings + some_ranges)}"
  for stop in [".", ":", " . ", ".:", ".\u{200f}", `."`] {
    stopped = "{typed}{stop}"
    expect (stopped, finder.opens(stopped)) == (stopped, finder.opens(typed))
    expect finder.offers(stopped) == finder.offers(typed)
    expect finder.complaint(stopped) == finder.complaint(typed)
  }
}

// Each way to write a daf's first side, with its second.
const sides: List<(Text, Text)> = [
  (` ע"א`, ` ע"ב`),
  (`, ע"א`, `, ע"ב`),
  (" עמוד א", " עמוד ב"),
  (", א", ", ב"),
  ("a", "b"),
]

test "from any side of a daf, a range to just a side is that daf, unless it runs backward" (
  _: Int,
) {
  (daf, script) = (sim.one_of([2, 31, 70, 71, 72, 73, 157]), sim.one_of(numerals.Script.all))
  (title, dash) = (sim.one_of(["Shabbat", "Rashi on Shabbat"]), sim.one_of(["-", " – ", " to "]))
  start = "{title} דף {numerals.write(daf, script)}"
  for (first, second) in sides {
    for range in [first + dash + `ע"א`, first + dash + `ע"ב`, second + dash + `ע"ב`] {
      expect (range, opened("{start}{range}")) == (range, "{title} {daf}")
    }

    backward = "{start}{second}{dash}ע\"א"
    expect offered(backward).is_empty() and complaint(backward) is not none
  }
}

test "a range of sides stays on one daf or runs on to the next, and never runs backward" {
  expect opened(each("שבת לא עמוד א-עמוד ב", `שבת לא ע"א-ב`)) == "Shabbat 31"
  for typed in [`שבת לא ע"ב-לב ע"א`, "שבת דף לא עמוד ב - דף לב עמוד א", "Shabbat 31b-32a"] {
    expect opened(typed) == "Shabbat 31–32"
  }

  for typed in ["שבת לא עמוד ב-עמוד א", "שבת לא, ב-א"] {
    expect opened(typed) == "nothing" and offered(typed).is_empty()
  }
}

test "a side in English isn't followed by a lone b, ב or עמוד ב" {
  expect offered(each("Shabbat 31a-b", "Shabbat 31a-ב", "Shabbat 31a-עמוד ב")).is_empty()
}
