import sim
import ./fixtures { span }
import ./sample
import ./works { WorkId }

const library = sample.library()

fn offered(typed: Str, within: Catalog = library) -> List<Text> {
  passages(within, typed).map(it => citations.cite(within, it.source, [it.chapters], :english))
}

fn best(typed: Str, within: Catalog = library) -> Text {
  offered(typed, within: within).first() else "nothing"
}

test "a request may use any title, in either language" {
  expect best("Rashi on Genesis 12-15") == "Rashi on Genesis 12–15"
  expect best("bereishis, RASHI, chapters 12 to 15") == "Rashi on Genesis 12–15"
  expect best(`רש"י על בראשית פרקים יב-טו`) == "Rashi on Genesis 12–15"
  expect best("רשי בְּרֵאשִׁית יב־טו") == "Rashi on Genesis 12–15"
  expect best("Nachmanides שמות כ") == "Ramban on Exodus 20"
  expect best(`מ"ב סימן שדמ`) == "Mishnah Berurah on Orach Chayim 344"
  expect best("ibn-ezra tehillim 119") == "Ibn Ezra on Psalms 119"
}

test "without a range, the whole book is meant" {
  expect best("שמות") == "Exodus 1–40"
  expect best("Tosafot on Berakhot") == "Tosafot on Berakhot 2–64"
}

test "verses and the sides of a daf widen to whole chapters" {
  expect best("Genesis 12:3") == "Genesis 12"
  expect best("Genesis 12:3-19") == "Genesis 12"
  expect best("Genesis 12:30-14:2") == "Genesis 12–14"
  expect best("Shabbat 2b-5a") == "Shabbat 2–5"
  expect best("שבת דף ב:-ה.") == "Shabbat 2–5"
}

test "the beginnings of words are enough, and a book comes before its commentaries" {
  expect offered("ra ps 23") == ["Rashi on Psalms 23", "Radak on Psalms 23"]
  expect offered("ps 23")[..2] == ["Psalms 23", "Rashi on Psalms 23"]
  expect best("רשי שמ") == "Rashi on Exodus 1–40"
}

test "a commentary that isn't there never becomes its base text" {
  for typed in ["Malbim on Genesis 12", "Ramban on Psalms 23", "Genesis Malbim", "", " on ", "-"] {
    expect offered(typed).is_empty()
  }
}

test "a range that's impossible is refused, with the reason" {
  expect offered("Genesis 49-51").is_empty() and offered("Genesis 15-12").is_empty()
  expect complaint(library, "Rashi on Genesis 49-51") == "Genesis has only chapters 1–50."
  expect complaint(library, "Berakhot 1") == "Berakhot has only dapim 2–64."
}

test "a title may end in a numeral" {
  var prophets = Catalog()
  for (english, hebrew) in [("Samuel 1", "שמואל א"), ("Samuel 2", "שמואל ב")] {
    _ = prophets.save_work(Work {
      id: WorkId(0),
      english,
      hebrew,
      kind: :book(:chapter, span(1, 24)),
    })
  }

  expect best("שמואל ב", within: prophets) == "Samuel 2 1–24"
  expect best("שמואל ב ג", within: prophets) == "Samuel 2 3"
  expect best("samuel 1 2", within: prophets) == "Samuel 1 2"
}

const words_for_dapim: List<Text> = ["daf", "Dapim", "דף", "דַּף", "דפים"]

const words_for_chapters: List<Text> = [
  "chapter", "Chapters", "siman", "simanim", "פרק", "פרקים", "סימן", "סימנים",
]

// Some source by any of its titles, which may be cut short.
fn drawn_title() -> Text {
  source = sim.one_of(library.sources())
  ids = sim.one_of<List<WorkId>>([[source.work], [source.work, source.book], [source.book]])
  titles = ids.map(id => sim.one_of(library.works[id].titles()))
  titles.map(title => title.first_bytes(sim.one_of([4, 99]))).join(" ")
}

// A Hebrew numeral can also be taken for the beginning of a title.
const ranges: List<Text> = ["9", "2-5", "3 to 4", "12:3", "2b", "100", "ב", "ר", "ת", "ב-ה", "ז."]

test "a word for the numbers leaves just the books that are numbered that way" (_: Int) {
  (title, range) = (drawn_title(), sim.one_of(ranges))
  for word in words_for_dapim + words_for_chapters {
    suited = passages(library, "{title} {range}").filter(it => {
      (library.works[it.source.book].unit() == :daf) == words_for_dapim.has(word)
    })

    expect passages(library, "{title} {word} {range}") == suited

    // However oddly it's put, nothing else is offered.
    for typed in ["{word} {title} {range}", "{title} {range} {word}", "{title}-{word}. {range}"] {
      expect passages(library, typed).all(it => {
        (library.works[it.source.book].unit() == :daf) == words_for_dapim.has(word)
      })
    }
  }
}

test "every citation finds its own passage" {
  script = each(numerals.Script.english, :hebrew)
  for source in library.sources() {
    chapters = span(15, 27)
    cited = citations.cite(library, source, [chapters], script)
    expect passages(library, cited).first() == Passage { source, chapters }
  }
}

test "nothing that's typed causes a panic" (typed: Text) {
  _ = passages(library, "Genesis {typed}")
  _ = complaint(library, typed)
}
