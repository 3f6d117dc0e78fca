import ../fixtures
import ../works { Work }
import ./asking { complaint, drawn_number, drawn_title, library, offered, opened }

test "a comma between Hebrew numerals comes before a verse" {
  (typed, expected) = each(
    ("בראשית יב, ג", "Genesis 12"),
    ("בראשית, יב", "Genesis 12"),
    ("בראשית ב,ג", "Genesis 2"),
    ("רשי בראשית ב, ג-ד", "Rashi on Genesis 2"),
    (`בראשית, פרק י"ב , ג׳ – י"ד, ב`, "Genesis 12–14"),
    ("אורח חיים רמב, א", "Orach Chayim 242"),
    // 42 is spelled like a title of the Mishnah Berurah.
    ("תהלים מב, ג", "Psalms 42"),
    ("משנה ברורה מב, ג", "Mishnah Berurah on Orach Chayim 42"),
    ("אורח חיים סימן מב, ג", "Orach Chayim 42"),
    ("ברכות ט, ה", "Berakhot 54–64 (HaRoeh)"),
  )

  expect opened(typed) == expected
}

test "a comma after a whole title, or inside one, doesn't" {
  var shelf = library
  for hebrew in ["שמואל", "שמואל ב", "מלכים א, ב"] {
    _ = shelf.save_work(Work { ..fixtures.book("", 24), hebrew })
  }

  (typed, expected) = each(
    ("שמואל ב, ג", "שמואל ב 3"),
    ("שמואל ב ב, ג", "שמואל ב 2"),
    ("שמואל ב, ב, ג", "שמואל ב 2"),
    ("שמואל ד, ג", "שמואל 4"),
    ("מלכים א, ב ה, ג", "מלכים א, ב 5"),
    (`מ"ב, ג`, "Mishnah Berurah on Orach Chayim 3"),
  )

  expect opened(typed, within: shelf) == expected
}

test "after any title, such a comma does just what a colon does" (_: Int) {
  title = drawn_title()
  [chapter, verse, last] = [drawn_number(), drawn_number(), drawn_number(from: 50)].map(
    number => numerals.write(number, :hebrew)
  ) else panic("there are three")

  for place in ["{chapter}:{verse}", "{last}:{verse}", "{chapter}:{verse}-{last}:{verse}"] {
    (by_colon, by_comma) = ("{title} {place}", "{title} {place.replace(":", ", ")}")
    expect offered(by_comma) == offered(by_colon)
    expect complaint(by_comma) == complaint(by_colon)
  }
}
