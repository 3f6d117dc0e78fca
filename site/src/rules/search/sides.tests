import sim
import ../fixtures { span }
import ../works { Work }
import ./asking { complaint, drawn_title, finder, library, offered, opened }

test "a side at either end of a range does just what the word daf does" (_: Int) {
  (title, side) = (drawn_title(), sim.one_of(["a", "b"]))
  for range in ["2{side}", "60{side}", "2{side}-5", "2-5{side}", "3{side} to 4b", "200{side}"] {
    (by_side, by_word) =
      ("{title} {range}", "{title} daf {range.replace("a", "").replace("b", "")}")
    expect offered(by_side) == offered(by_word)
    expect complaint(by_side) == complaint(by_word)
  }

  for range in ["9{side}:5", "9{side}:5-7", "2:3-5{side}"] {
    found = finder.offers("{title} {range}")
    expect found.all(it => library.works[it.passage.source.book].unit() == :daf)
  }
}

test "a side in Hebrew is one after a number, and nowhere else" {
  (typed, expected) = each(
    ("שבת לא ע\u{05f4}ב", "Shabbat 31"),
    ("שבת דף לא עמוד ב", "Shabbat 31"),
    (`שבת לא, ע"א`, "Shabbat 31"),
    ("Shabbat 31, עמוד א׳", "Shabbat 31"),
    (`שבת לא ע"א-ע"ב`, "Shabbat 31"),
    (`שבת לא, ע"ב - לג, ע"א`, "Shabbat 31–33"),
    (`שבת ע"ב ע"ב`, "Shabbat 72"),
    ("שבת ע\u{05f4}ב", "Shabbat 72"),
    (`שבת דף ע"ב`, "Shabbat 72"),
    (`שבת לא-ע"ב`, "Shabbat 31–72"),
    (`תהלים קיט, ע"ב`, "Psalms 119"),
    ("בראשית ב, א", "Genesis 2"),
    (`בראשית יב ע"ב`, "nothing"),
    ("בראשית 12, א", "nothing"),
  )

  expect opened(typed) == expected
}

test "a side in Hebrew does just what one in English does" (_: Int) {
  (title, (hebrew, english)) = (drawn_title(), sim.one_of([(`ע"א`, "a"), ("עמוד ב", "b")]))
  for range in ["2_", "60_", "2_-5", "2-5_", "3_ to 4_", "200_"] {
    (one, other) =
      ("{title} {range.replace("_", " {hebrew}")}", "{title} {range.replace("_", english)}")
    expect offered(one) == offered(other) and opened(one) == opened(other)
  }
}

test "a range of sides stays on one daf or runs on to the next, and never runs backward" {
  expect opened(each("שבת לא עמוד א-עמוד ב", `שבת לא ע"א-ב`)) == "Shabbat 31"
  for typed in [`שבת לא ע"ב-לב ע"א`, "שבת דף לא עמוד ב - דף לב עמוד א", "Shabbat 31b-32a"] {
    expect opened(typed) == "Shabbat 31–32"
  }

  for typed in ["שבת לא עמוד ב-עמוד א", "שבת לא, ב-א"] {
    expect opened(typed) == "nothing" and offered(typed).is_empty()
  }
}

test "a side in English isn't followed by a lone b, ב or עמוד ב" {
  expect offered(each("Shabbat 31a-b", "Shabbat 31a-ב", "Shabbat 31a-עמוד ב")).is_empty()
}

test "a range ends at daf 71 or 72 only if that can't be a side" {
  (typed, expected) = each(
    (`שבת לא ע"ב-ע"א`, "nothing"),
    (`שבת לא ע"א-ע"א`, "Shabbat 31"),
    (`שבת ע-ע"ב`, "Shabbat 70–72"),
    (`שבת לא ע"א-ע"ב ע"א`, "Shabbat 31–72"),
    (`שבת לא ע"ב-דף ע"א`, "Shabbat 31–71"),
  )

  expect opened(typed) == expected
}

// Each way to write a daf's first side, with its second.
const spellings: List<(Text, Text)> = [
  (` ע"א`, ` ע"ב`),
  (`, ע"א`, `, ע"ב`),
  (" עמוד א", " עמוד ב"),
  (", א", ", ב"),
  ("a", "b"),
]

test "from any side of a daf, a range to just a side is that daf, unless it runs backward" (
  _: Int,
) {
  (daf, script) = (sim.one_of([2, 31, 70, 71, 72, 73, 157]), sim.one_of(numerals.Script.all))
  (title, dash) = (sim.one_of(["Shabbat", "Rashi on Shabbat"]), sim.one_of(["-", " – ", " to "]))
  start = "{title} דף {numerals.write(daf, script)}"
  for (first, second) in spellings {
    for range in [first + dash + `ע"א`, first + dash + `ע"ב`, second + dash + `ע"ב`] {
      expect (range, opened("{start}{range}")) == (range, "{title} {daf}")
    }

    backward = "{start}{second}{dash}ע\"א"
    expect offered(backward).is_empty() and complaint(backward) is not none
  }
}

test "in a tractate, א or ב opens nothing, and offers the daf and then the chapter, whichever exist" {
  (second, second_and_third) =
    ("Berakhot 13–17 (Hayah Korei)", "Berakhot 13–26 (Hayah Korei – Mi Shemeto)")
  (typed, expected) = each<(Text, List<Text>)>(
    ("ברכות ב, א", ["Berakhot 2", second]),
    ("ברכות ב:ב", ["Berakhot 2", second]),
    ("Berakhot 2, א׳", ["Berakhot 2", second]),
    ("ברכות ב, א-ב", ["Berakhot 2", second]),
    ("ברכות ב, א - ג, ב", ["Berakhot 2–3", second_and_third]),
    ("ברכות ב, א-ה", ["Berakhot 2–5", second]),
    ("ברכות ב, ה - ג, א", [second_and_third]),
    ("ברכות א, א", ["Berakhot 2–13 (Me'eimatai)"]),
    ("שבת לא, א", ["Shabbat 31"]),
  )

  expect opened(typed) == "nothing" and complaint(typed) is none
  expect offered(typed)[..expected.size] == expected
  expect offered(typed)[expected.size..].all(it => it.contains(" on "))
}

test "with a word for a daf or a chapter, א or ב opens at once" {
  second = "Berakhot 13–17 (Hayah Korei)"
  (typed, expected) = each(
    ("שבת דף לא, א", "Shabbat 31"),
    ("ברכות דף ב, א", "Berakhot 2"),
    ("ברכות פרק ב, א", second),
    ("Berakhot daf 2, ב", "Berakhot 2"),
    ("Berakhot chapter 2:ב", second),
    ("ברכות דפים ב, א - ג, ב", "Berakhot 2–3"),
    ("ברכות פרקים ב, א - ג, ב", "Berakhot 13–26 (Hayah Korei – Mi Shemeto)"),
    ("תוספות הרואה דף נה, א", "Tosafot on Berakhot 55 (in HaRoeh)"),
  )

  expect opened(typed) == expected and complaint(typed) is none
  expect offered(typed)[0] == expected and offered(typed)[1..].all(it => it.contains(" on "))
}

test "that word never opens the other meaning, and says nothing in a title or before a name" {
  var shelf = library
  _ = shelf.save_work(Work { ..fixtures.book("Perek HaShalom", 1), kind: :book(:daf, span(2, 9)) })
  expect opened("Perek HaShalom 3", within: shelf) == "Perek HaShalom 3"

  typed = each(
    "שבת פרק ז, א",
    "ברכות דף א, א",
    "ברכות סימן ב, א",
    "ברכות פרק ב, א - דף ג, א",
    "ברכות פרק הרואה נה, א",
    "Perek HaShalom 3, א",
  )

  expect opened(typed, within: shelf) == "nothing"
}
