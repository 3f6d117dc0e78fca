import sim
import ../fixtures { part }
import ../search { Finder }
import ./asking {
  complaint, finder, library, offered, opened, undivided, undivided_finder, with_parts,
}

const lech_lecha = "Rashi on Genesis 12–17 (Lech Lecha)"

test "a part's whole name opens it, with or without its book's title" {
  (typed, expected) = each(
    ("Rashi Lech Lecha", lech_lecha),
    (`רש"י פרשת לך לך`, lech_lecha),
    ("Rashi on Genesis, Parashat Lech-Lecha", lech_lecha),
    ("bereishis rashi - parshat לֶךְ־לְךָ", lech_lecha),
    ("Lech Lecha", "Genesis 12–17 (Lech Lecha)"),
    ("Sforno Toldot", "Sforno on Genesis 25–28 (Toledot)"),
    ("Tosafot perek HaRoeh", "Tosafot on Berakhot 54–64 (HaRoeh)"),
    ("Berakhot chapter Meeimatai", "Berakhot 2–13 (Me'eimatai)"),
    ("משנה ברורה הלכות שבת", "Mishnah Berurah on Orach Chayim 242–344 (Hilchot Shabbat)"),
    ("רשי נח", "Rashi on Genesis 6–11 (Noach)"),
    ("בראשית נח", "Genesis 6–11 (Noach)"),
  )

  expect opened(typed) == expected and offered(typed)[0] == expected
}

test "a part is never offered in a work that wasn't asked for" {
  typed = each(
    "Tosafot Noach",
    "Malbim Noach",
    "Exodus Noach",
    "Noach Malbim",
    "Parashat",
    "Radak HaRoeh",
  )
  expect offered(typed).is_empty()
  expect offered("commentary on Noach").all(it => it.contains(" on Genesis 6–11"))
  expect opened("commentary on Noach") == "nothing"
}

test "words that name a passage without any part keep that meaning" {
  expect opened("Rashi Bereshit") == "Rashi on Genesis 1–50"
  expect opened("Rashi Parashat Bereshit") == "Rashi on Genesis 1–6 (Bereshit)"
  expect opened("Bereshit 3") == "Genesis 3" and opened("תהלים נח") == "Psalms 58"
  expect complaint("Bereshit 51") == "Genesis has only chapters 1–50."
}

test "a shortened name or title is only a guess" {
  expect offered(each("Rashi Lech", "Rashi Parashat Lecha", "Rashi Gen Lech Lecha")) == [lech_lecha]
  expect opened(each("Rashi Lech", "Rashi Gen Lech Lecha", "Lecha")) == "nothing"
  expect offered("הלכות ראש") == ["Orach Chayim 417–428 (Hilchot Rosh Chodesh)"]
}

test "a name that two books have opens neither, and whole names come first" {
  shelf = with_parts("Exodus", [part("Noachides", 1, 1), part("Noach", 1, 2)])
  expect opened("Rashi Noach", within: shelf) == "nothing"
  expect offered("Rashi Noach", within: shelf) == [
    "Rashi on Genesis 6–11 (Noach)",
    "Rashi on Exodus 1–2 (Noach)",
    "Rashi on Exodus 1 (Noachides)",
  ]
  expect opened("Rashi Exodus Noach", within: shelf) == "Rashi on Exodus 1–2 (Noach)"
  expect opened("Rashi Noach 7", within: shelf) == "Rashi on Genesis 7 (in Noach)"
}

test "numbers after a name are the book's own, and narrow the request" {
  (typed, expected) = each(
    ("Rashi Lech Lecha 14:18", "Rashi on Genesis 14 (in Lech Lecha)"),
    ("Rashi Lech Lecha, chapters 13-15", "Rashi on Genesis 13–15 (in Lech Lecha)"),
    ("Rashi Lech Lecha 12-17", lech_lecha),
    ("רשי נח, ז, ג", "Rashi on Genesis 7 (in Noach)"),
    ("Tosafot perek HaRoeh 55b", "Tosafot on Berakhot 55 (in HaRoeh)"),
    ("מאימתי ב", "Berakhot 2 (in Me'eimatai)"),
    ("HaRoeh 9:5", "Berakhot 54–64 (HaRoeh)"),
    ("הרואה נה, א", "nothing"),
  )

  expect opened(typed) == expected
  expect offered("הרואה נה, א") == ["Berakhot 55 (in HaRoeh)"]
}

test "numbers outside a part are refused with its limits" {
  (typed, reason) = each(
    ("Rashi Lech Lecha 20", "Lech Lecha has only chapters 12–17."),
    ("Rashi Lech Lecha 2", "Lech Lecha has only chapters 12–17."),
    ("Rashi Lech Lecha 15-60", "Lech Lecha has only chapters 12–17."),
    ("בראשית נח, כ", "Noach has only chapters 6–11."),
    ("Me'eimatai chapter 9", "Me'eimatai has only dapim 2–13."),
    ("Noach daf 7", "Genesis goes by chapters, 1–50."),
  )

  expect offered(typed).is_empty() and complaint(typed) == reason
}

test "a name may have a number, a prefix or a word such as “on” of its own" {
  names = ["Book 2", "Perek Shirah", "Al HaNissim", "The Laws of Blessings on Fruit", "Psalm: א, ב"]
  shelf = with_parts("Psalms", List.filled_by(names.size, i => part(names[i], i + 1, i + 20)))
  for i, name in names {
    expect opened(name, within: shelf) == "Psalms {i + 1}–{i + 20} ({name})"
    expect opened("Radak on {name} 9", within: shelf) == "Radak on Psalms 9 (in {name})"
  }

  expect opened(each("HaNissim", "Shirah", "commentary Al HaNissim"), within: shelf) == "nothing"
}

test "each name of each part opens all of its range, in just the work that was asked for" {
  prefix = each("", "Parashat ", "perek ", "פרשת ", "פרק ")
  for source in library.sources() {
    (work, book) = (library.works[source.work], library.works[source.book])
    titles = if work == book { book.hebrew } else { "{work.english} {book.english}" }
    for it in book.parts {
      for name in it.names() {
        request = finder.opens("{titles} {prefix}{name}") else panic("{name} didn't open")
        expect request.passage.source == source and request.passage.chapters == it.chapters
        expect request.parts == Stretch.single(it)
      }
    }
  }
}

test "what opens with no parts opens the same with parts that are named after its own words" (
  _: Int,
) {
  source = sim.one_of(library.sources())
  ids = if source.is_commentary() {
    [source.work, source.book]
  } else {
    List.filled(1, source.book)
  }

  titles = ids.map(id => sim.one_of(library.works[id].titles()))
  range = sim.one_of(["", "3", "נח", "ב, ג", "chapter 9", "פרק ב", "2-4", "ג to ה", "2b", "מב"])
  typed = "{titles.join(" ")} {range}"
  before = undivided_finder.opens(typed) else return
  var shelf = undivided
  for book in library.books() {
    name = sim.one_of(
      titles
        + [typed, "{titles[titles.size - 1]} {range}", "{range} 3".first_bytes(max(range.size, 2))]
    )
    shelf = with_parts(
      book.english,
      [part(name, 2, 4, number: if book.unit() == :daf { 9 } else { none })],
      shelf: shelf,
    )
  }

  expect Finder(shelf).opens(typed) == before
}

test "no more shortened names are read than can be offered, but a whole one always is" {
  shelf =
    with_parts("Psalms", List.filled_by(40, i => part("Song{"s".repeat(39 - i)}", i + 1, i + 1)))
  expect offered("Song", within: shelf)[..3].map(it => it.cut(' ').1?.cut(' ').0 else "")
    == ["40", "1", "2"]
  expect offered("Song", within: shelf).size == 9
  expect offered("Son 30", within: shelf).size == 1
}

test "two parts of one book ask for both and all between" {
  (typed, expected) = each(
    ("Ramban Lech Lecha to Vayeshev", "Ramban on Genesis 12–40 (Lech Lecha – Vayeshev)"),
    ("רשי נח-וירא", "Rashi on Genesis 6–22 (Noach – Vayera)"),
    ("Parashat Lech-Lecha – Parashat Chayei-Sarah", "Genesis 12–25 (Lech Lecha – Chayei Sarah)"),
    ("Rashi Bereshit-Noach", "Rashi on Genesis 1–11 (Bereshit – Noach)"),
    ("בראשית - נח", "Genesis 1–11 (Bereshit – Noach)"),
    ("Genesis - Noach", "Genesis 6–11 (Noach)"),
    ("Noach to Noach", "Genesis 6–11 (Noach)"),
    ("Lech Lecha 14 to Vayera 19:3", "Genesis 14–19 (in Lech Lecha – Vayera)"),
    ("Noach to Vayera 19", "Genesis 6–19 (in Noach – Vayera)"),
    ("Noach Vayera", "nothing"),
    ("Noach to HaRoeh", "nothing"),
    ("Noach to Vayesh", "nothing"),
  )

  expect opened(typed) == expected
  expect offered("Rashi Vayet to Vayi") == [
    "Rashi on Genesis 28–36 (Vayetze – Vayishlach)",
    "Rashi on Genesis 28–47 (Vayetze – Vayigash)",
  ]
}

test "parts in the wrong order are refused, even if they share a chapter" {
  (typed, reason) = each(
    ("Vayera to Noach", "Noach (6–11) comes before Vayera (18–22). Give them in that order."),
    ("Noach-Bereshit", "Bereshit (1–6) comes before Noach (6–11). Give them in that order."),
    ("Noach 9 to Noach 7", "Noach (7) comes before Noach (9). Give them in that order."),
    ("Noach to Vayera 30", "Vayera has only chapters 18–22."),
  )

  expect offered(typed).is_empty() and complaint(typed) == reason
}

type Psalm = Int where 1 <= it <= 6

test "however two parts overlap, joining them leaves out none of either, and adds only what's between" (
  ends: [Psalm; 4],
) {
  one = part("Alpha", min(ends[0], ends[1]), max(ends[0], ends[1]))
  other = part("Beta", min(ends[2], ends[3]), max(ends[2], ends[3]))
  asked = Finder(with_parts("Psalms", [other, one])).opens("Radak Alpha to Beta")?.passage.chapters
  is_in_order =
    (one.chapters.first, one.chapters.last) <= (other.chapters.first, other.chapters.last)
  expect (asked is not none) == is_in_order
  if asked is some(chapters) {
    expect chapters.first == ends.min() and chapters.last == ends.max()
  }
}

test "a name that has a dash or “to” in it is still one name" {
  parts = [
    part("Vayakhel", 35, 38), part("Pekudei", 38, 40), part("Vayakhel-Pekudei", 35, 40),
    part("Road to Sinai", 15, 18),
  ]
  shelf = with_parts("Exodus", parts)
  expect opened("Vayakhel-Pekudei", within: shelf) == "Exodus 35–40 (Vayakhel-Pekudei)"
  expect opened("Road to Sinai to Vayakhel", within: shelf)
    == "Exodus 15–38 (Road to Sinai – Vayakhel)"
}
