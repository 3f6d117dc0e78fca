import ../catalog { Catalog }
import ../citations
import ../fixtures { span }
import ../works { Passage }
import ./asking { complaint, finder, library, offered, opened }

test "a request may use any title, in either language" {
  expect offered("Rashi on Genesis 12-15")[0] == "Rashi on Genesis 12–15"
  expect offered("bereishis, RASHI, chapters 12 to 15")[0] == "Rashi on Genesis 12–15"
  expect offered(`רש"י על בראשית פרקים יב-טו`)[0] == "Rashi on Genesis 12–15"
  expect offered("רשי בְּרֵאשִׁית יב־טו")[0] == "Rashi on Genesis 12–15"
  expect offered("Nachmanides שמות כ")[0] == "Ramban on Exodus 20"
  expect offered(`מ"ב סימן שדמ`)[0] == "Mishnah Berurah on Orach Chayim 344"
  expect offered("ibn-ezra tehillim 119")[0] == "Ibn Ezra on Psalms 119"
}

test "every citation finds its own passage" {
  script = each(numerals.Script.english, :hebrew)
  for source in library.sources() {
    chapters = span(15, 27)
    cited = citations.cite(library, source, [chapters], script)
    expect finder.offers(cited).first()?.passage == Passage { source, chapters }
  }
}

test "the beginnings of words are enough, and a book comes before its commentaries" {
  expect offered("ra ps 23") == ["Rashi on Psalms 23", "Radak on Psalms 23"]
  expect offered("ps 23")[..2] == ["Psalms 23", "Rashi on Psalms 23"]
  expect offered("רשי שמ")[0] == "Rashi on Exodus 1–40"
}

test "a title may end in a numeral" {
  var prophets = Catalog()
  for (english, hebrew) in [("Samuel 1", "שמואל א"), ("Samuel 2", "שמואל ב")] {
    _ = prophets.save_work(Work {
      id: WorkId(0),
      english,
      hebrew,
      kind: :book(:chapter, span(1, 24)),
    })
  }

  expect offered("שמואל ב", within: prophets)[0] == "Samuel 2 1–24"
  expect offered("שמואל ב ג", within: prophets)[0] == "Samuel 2 3"
  expect offered("samuel 1 2", within: prophets)[0] == "Samuel 1 2"
}

test "a title that's cut short may still look like a numeral, or have one of its own" {
  expect offered("רשי שמ ג")[0] == "Rashi on Exodus 3" and offered("תה כג")[0] == "Psalms 23"
  expect offered("ברא ב")[0] == "Genesis 2"
    and offered(`או"ח מ"ב ה`)[0] == "Mishnah Berurah on Orach Chayim 5"

  var prophets = Catalog()
  for (english, hebrew) in [("Samuel 1", "שמואל א"), ("Samuel 2", "שמואל ב")] {
    _ = prophets.save_work(Work { ..fixtures.book(english, 24), hebrew })
  }

  expect offered(each("sam 2 3", "שמו ב ג"), within: prophets)[0] == "Samuel 2 3"
  expect offered("שמואל ב ב ג", within: prophets).is_empty()
}

test "a word that's both a numeral and a title offers both passages, if each is one" {
  var shelf = library
  yad = shelf.save_work(Work { ..fixtures.book("Yad", 20), hebrew: "יד" })
  _ = shelf.save_work(Work { ..fixtures.book("Kesef", 1), kind: :commentary([yad]) })
  (typed, expected) = each<(Text, List<Text>)>(
    ("אורח חיים מב, ג", ["Orach Chayim 42", "Mishnah Berurah on Orach Chayim 3"]),
    ("Kesef יד", ["Kesef on Yad 14", "Kesef on Yad 1–20"]),
    ("Kesef יד, ג", ["Kesef on Yad 3", "Kesef on Yad 14"]),
  )

  expect opened(typed, within: shelf) == "nothing" and offered(typed, within: shelf) == expected
  expect complaint(typed, within: shelf) is none

  // The Mishnah Berurah has no siman 700.
  expect opened("אורח חיים מב, תש") == "Orach Chayim 42"
}
