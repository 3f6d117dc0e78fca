// Ranges and verses.
import sim
import ../citations
import ../fixtures { span }
import ../works { Passage }
import ./asking { complaint, drawn_number, finder, library, offered, opened }

test "without a range, the whole book is meant" {
  expect offered("שמות")[0] == "Exodus 1–40"
  expect offered("Tosafot on Berakhot")[0] == "Tosafot on Berakhot 2–64"
}

test "verses and the sides of a daf widen to whole chapters" {
  expect offered("Genesis 12:3")[0] == "Genesis 12"
  expect offered("Genesis 12:3-19")[0] == "Genesis 12"
  expect offered("Genesis 12:30-14:2")[0] == "Genesis 12–14"
  expect offered("Shabbat 2b-5a")[0] == "Shabbat 2–5"
  expect offered("שבת דף ב:-ה.")[0] == "Shabbat 2–5"
}

test "the longest way to write a range is still read" {
  expect opened("ברכות דף ב עמוד א: ג - דף ד עמוד ב: ה") == "Berakhot 2–4"
}

test "a verse isn't taken for the chapter, nor a range of chapters for verses" {
  typed = each(
    // Each of these chapters is also the first letter of a title.
    "בראשית ב ג",
    "רשי בראשית ב ד",
    "דברים ד ט",
    "בראשית א ב",
    "בראשית ב-א",
    // In digits, a comma may part two chapters.
    "Genesis 12, 15",
    "בראשית יב, 15",
    // Verse 14 can't come after verse 30.
    "Genesis 12:30-14",
    // A daf has no verses, so this is the fifth mishnah of the ninth chapter.
    "Shabbat 9:5",
  )

  expect offered(typed).is_empty()
  expect offered("Genesis 12:3 to chapter 15")[0] == "Genesis 12–15"
}

test "however a verse is cited, its chapters are offered or nothing is" (_: Int) {
  (source, script) = (sim.one_of(library.sources()), sim.one_of(numerals.Script.all))
  (chapter, verse) = (drawn_number(), drawn_number())
  title = citations.name(library, source, script)
  (later_chapter, later_verse) = (drawn_number(from: chapter), drawn_number(from: verse))
  [at, from, to_chapter, to_verse] = [chapter, verse, later_chapter, later_verse].map(
    number => numerals.write(number, script)
  ) else panic("there are four")

  for separator in [":", ".", ", ", " "] {
    for (place, last) in [
      ("{at}{separator}{from}", chapter),
      ("{at}{separator}{from}-{to_verse}", chapter),
      ("{at}{separator}{from}-{to_chapter}{separator}{to_verse}", later_chapter),
      ("{at}{separator}{from} to chapter {to_chapter}", later_chapter),
    ] {
      book = library.works[source.book]
      cited = Passage { source, chapters: span(chapter, last) }
      is_answerable = book.unit() != :daf and book.chapters()?.has(last) == true
      found = finder.offers("{title} {place}").map(it => it.passage)
      looks_like_a_side =
        book.unit() == :daf and script == :hebrew and verse <= 2 and separator != " "
      if looks_like_a_side and not place.contains("chapter") {
        // It may be a side, which the tests below try.
        expect finder.opens("{title} {place}") is none
      } else if book.english == "Berakhot" and last <= 9 {
        dapim = span(book.parts[chapter - 1].chapters.first, book.parts[last - 1].chapters.last)
        expect found.all(it => it.chapters == dapim)
        if looks_like_a_side {
          expect finder.opens("{title} {place}")?.passage == Passage { source, chapters: dapim }
        }
      } else {
        expect found.all(it => is_answerable and it.chapters == cited.chapters)
      }

      marks_a_verse = separator == ":" or (separator == ", " and script == :hebrew)
      if is_answerable and marks_a_verse {
        expect finder.opens("{title} {place}")?.passage == cited
      }
    }
  }
}

test "a line on one side of a daf is that daf, and a mishnah is its chapter" {
  expect offered("Berakhot 9a:5-7")[0] == "Berakhot 9"
    and offered("Berakhot 9a:5-11b")[0] == "Berakhot 9–11"
  expect opened("Rashi on Berakhot 9:5") == "Rashi on Berakhot 54–64 (HaRoeh)"
  expect complaint("Rashi on Shabbat 9:5")
    == "Chapter 9 isn't recorded. Shabbat goes by dapim, 2–157."
}

test "what would be rising verses in another book is a falling range of dapim in a tractate" {
  expect opened("תהלים קיט, עא-פ") == "Psalms 119"

  typed = each("שבת קיט, עא-פ", "שבת דף קיט, עב-פ")
  expect offered(typed).is_empty() and opened(typed) == "nothing"
  expect complaint(typed) == "Give a range from low to high. Shabbat goes by dapim, 2–157."
}
