// What a request calls its numbers: chapters, dapim or simanim.
import sim
import ../fixtures { part, span }
import ../sample { work_id }
import ../works { Kind, Work, WorkId }
import ./asking {
  complaint, drawn_number, drawn_title, finder, library, offered, opened, some_ranges,
  undivided_finder, with_parts,
}

test "a word that suits the book changes nothing, and chapter and siman stand for each other" {
  expect offered("Berakhot 9")[0] == "Berakhot 9" and offered("Berakhot daf 9")[0] == "Berakhot 9"
  expect offered("Berakhot dapim 54-64")[0] == "Berakhot 54–64"
  expect offered("בראשית פרק יב")[0] == "Genesis 12"
    and offered("Genesis siman 12")[0] == "Genesis 12"
  expect offered("Orach Chayim chapter 42")[0] == "Orach Chayim 42"
  expect offered("chapters of Genesis 3-4")[0] == "Genesis 3–4"
  expect offered("Rashi chapter 9")
    == ["Genesis", "Exodus", "Leviticus", "Numbers", "Deuteronomy", "Psalms"].map(
      book => "Rashi on {book} 9"
    ) + ["Rashi on Berakhot 54–64 (HaRoeh)"]
}

test "without a number, such a word says nothing" {
  expect offered("Berakhot chapter")[0] == "Berakhot 2–64"
  expect offered("chapter").is_empty() and offered("daf 9").is_empty()
}

test "a word that doesn't suit the book is refused, with how the book is numbered" {
  (typed, reason) = each(
    ("Berakhot chapter 10", "Chapter 10 isn't recorded. Berakhot goes by dapim, 2–64."),
    ("Berakhot chapters 9-10", "Chapter 10 isn't recorded. Berakhot goes by dapim, 2–64."),
    ("Berakhot chapter 9a", "Berakhot goes by dapim, 2–64."),
    ("Berakhot daf 9:5", "Berakhot goes by dapim, 2–64."),
    ("Berakhot simanim 2-3", "Berakhot goes by dapim, 2–64."),
    ("Berakhot daf 2 to chapter 5", "Berakhot goes by dapim, 2–64."),
    ("עירובין פרק ב", "Chapter 2 isn't recorded. Eruvin goes by dapim, 2–105."),
    ("Mishnah Berurah daf 3", "Orach Chayim goes by simanim, 1–697."),
    // Rashi is on some tractates, so here it's the range that's wrong.
    ("Rashi daf 200", "Berakhot has only dapim 2–64."),
  )

  expect offered(typed).is_empty() and complaint(typed) == reason
}

test "a word in a work's own title doesn't say how it's numbered" {
  var shelf = library
  (genesis, berakhot) = (work_id("Genesis"), work_id("Berakhot"))
  for (english, hebrew, kind) in [
    ("The Last Chapter", "פרק חלק", Kind.book(:daf, span(2, 113))),
    ("Daf Notes", "", Kind.commentary([genesis])),
    ("Simanim", "", Kind.commentary([berakhot])),
  ] {
    _ = shelf.save_work(Work { id: WorkId(0), english, hebrew, kind })
  }

  (typed, expected) = each(
    ("Last Chapter 90", "The Last Chapter 90"),
    ("Last Chapter daf 90", "The Last Chapter 90"),
    ("פרק חלק צ", "The Last Chapter 90"),
    ("פרק חל צ", "The Last Chapter 90"),
    ("חלק צ", "The Last Chapter 90"),
    ("Daf Notes on Genesis 12", "Daf Notes on Genesis 12"),
    ("daf no gen chapter 12", "Daf Notes on Genesis 12"),
    ("Simanim on Berakhot 9", "Simanim on Berakhot 9"),
    ("Last Chapter chapter 9", "nothing"),
    ("פרק חלק פרק ח", "nothing"),
    ("חלק פרק ח", "nothing"),
    ("Daf Notes on Genesis daf 12", "nothing"),
    ("Simanim on Berakhot simanim 9", "nothing"),
    ("Genesis daf 12", "nothing"),
    ("שבת פרק ז", "nothing"),
  )

  expect (offered(typed, within: shelf).first() else "nothing") == expected
}

const words_for_dapim: List<Text> = ["daf", "Dapim", "דף", "דַּף", "דפים"]

const words_for_chapters: List<Text> = [
  "chapter", "Chapters", "siman", "simanim", "פרק", "פרקים", "סימן", "סימנים",
]

test "with no parts, a word for the numbers leaves just the books that are numbered that way" (
  _: Int,
) {
  (title, range) = (drawn_title(), sim.one_of(some_ranges))
  for word in words_for_dapim + words_for_chapters {
    suited = undivided_finder.offers("{title} {range}").filter(it => {
      (library.works[it.passage.source.book].unit() == :daf) == words_for_dapim.has(word)
    })

    expect undivided_finder.offers("{title} {word} {range}") == suited

    // However oddly it's put, nothing else is offered.
    for typed in ["{word} {title} {range}", "{title} {range} {word}", "{title}-{word}. {range}"] {
      expect undivided_finder.offers(typed).all(it => {
        (library.works[it.passage.source.book].unit() == :daf) == words_for_dapim.has(word)
      })
    }
  }
}

test "a tractate's chapters are its numbered parts, and a bare number is still a daf" {
  haroeh = "Tosafot on Berakhot 54–64 (HaRoeh)"
  (typed, expected) = each(
    ("Tosafot Berakhot chapter 9", haroeh),
    ("Tosafot, Berakhot perek 9", haroeh),
    ("תוספות ברכות פרק ט", haroeh),
    ("תוספות ברכות ט, ה", haroeh),
    ("Berakhot chapters 4-5", "Berakhot 26–34 (Tefillat HaShachar – Ein Omdin)"),
    ("Berakhot 1:5-3:4", "Berakhot 2–26 (Me'eimatai – Mi Shemeto)"),
    ("Berakhot 2:1", "Berakhot 13–17 (Hayah Korei)"),
    ("Berakhot 9", "Berakhot 9"),
    ("Berakhot chapters 5-4", "nothing"),
    ("Tosafot chapter 9", "nothing"),
  )

  expect opened(typed) == expected
}

test "both ends of a range of chapters have to be recorded, but not those between" {
  shelf =
    with_parts("Shabbat", [part("Amar", 82, 90, number: 9), part("Klal Gadol", 67, 76, number: 7)])
  expect opened("Shabbat chapter 7", within: shelf) == "Shabbat 67–76 (Klal Gadol)"
  expect opened("Shabbat chapters 7-9", within: shelf) == "Shabbat 67–90 (Klal Gadol – Amar)"
  expect opened("שבת פ\u{05f4}ז", within: shelf) == "Shabbat 87"
  expect offered("Shabbat chapters 6-7", within: shelf).is_empty()
  expect complaint("Shabbat chapters 6-7", within: shelf)
    == "Chapter 6 isn't recorded. Shabbat goes by dapim, 2–157."
}

test "in a tractate, a chapter is only ever answered with the dapim of the part that has its number" (
  _: Int,
) {
  (title, first, last) = (drawn_title(), drawn_number(), drawn_number())
  berakhot = library.works[work_id("Berakhot")]
  for word in words_for_chapters + ["perek"] {
    for typed in ["{title} {word} {first}-{last}", "{word} {title} {first}:3-{last}:4"] {
      for it in finder.offers(typed).map(request => request.passage) {
        if library.works[it.source.book].unit() != :daf { continue }
        expect it.source.book == berakhot.id
          and not word.starts_with("siman")
          and not word.starts_with("סימ")
        expect it.chapters
          == span(berakhot.parts[first - 1].chapters.first, berakhot.parts[last - 1].chapters.last)
      }
    }
  }
}
