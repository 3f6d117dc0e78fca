// Which requests open at once. The tests of each step in reading one are in search/.
import sim
import ./fixtures { span }
import ./named_parts { Part }
import ./sample { work_id }
import ./search/asking { complaint, finder, library, offered, opened }
import ./works { Source }

// The sample, with titles that begin others, are inside others, or belong to two works.
fn with_lookalikes() -> Catalog {
  var shelf = library
  (genesis, psalms) = (work_id("Genesis"), work_id("Psalms"))
  for work in [
    fixtures.book("Genesis Rabbah", 100),
    Work { ..fixtures.book("First Book", 5), other_titles: ["Bereshit"] },
    Work { ..fixtures.book("Ezra", 1), kind: :commentary([psalms]) },
    Work {
      ..fixtures.book("Rash", 1),
      other_titles: ["Kimhi"],
      kind: :commentary([genesis, psalms]),
    },
  ] {
    _ = shelf.save_work(work, different: library.works.keys())
  }

  shelf
}

const lookalikes = with_lookalikes()

// A plain model: every way to write a source's name in whole titles.
fn whole_names(shelf: Catalog, source: Source) -> List<Text> {
  (work, book) = (shelf.works[source.work], shelf.works[source.book])
  if work == book { return book.titles() }
  var names: List<Text> = if work.kind == :commentary([book.id]) { work.titles() } else { [] }
  for one in work.titles() {
    for other in book.titles() { names.extend(["{one} {other}", "{other} {one}"]) }
  }

  names
}

// The same for a part of it, which needs no book's title.
fn whole_part_names(shelf: Catalog, source: Source, named: Part) -> List<Text> {
  short: List<Text> = if source.is_commentary() { shelf.works[source.work].titles() } else { [""] }
  (whole_names(shelf, source) + short).flat_map(
    title => named.names().map(name => Text("{title} {name}".trim()))
  )
}

// A title or a name as it stands, or one of its words, or its beginning.
fn drawn_piece_of(titles: [Text]) -> Text {
  title = sim.one_of(titles)
  word = Text(sim.one_of(title.words().list()))
  sim.one_of([title, title, word, Text(title.first_bytes(4).trim())])
}

test "a request opens just when its whole titles and names give one passage, and opens that" (
  _: Int,
) {
  for _ in 0..10 {
    source = sim.one_of(lookalikes.sources())
    (work, book, other) = (source.work, source.book, sim.one_of(lookalikes.works.keys()))
    ids = sim.one_of<List<WorkId>>([[work], [work, book], [book, work], [work, other]])
    var pieces = ids.map(id => drawn_piece_of(lookalikes.works[id].titles()))
    if sim.one_of([false, true]) {
      pieces.push(drawn_piece_of([
        "Bereshit", "בראשית", "Toldot", "Me'eimatai", "Ein Omdin", "Hilchot Shabbat",
      ]))
    }

    name = pieces.join(" ")
    chapters = sim.one_of([span(3, 3), span(3, 30), span(3, 60), span(26, 27), span(30, 31)])
    by_titles = lookalikes.sources().filter(it => {
      whole_names(lookalikes, it).has(name)
        and lookalikes.works[it.book].chapters()?.includes(chapters) == true
    })

    by_parts = lookalikes.sources().filter(it => {
      lookalikes.works[it.book].parts.any(
        one => one.chapters.includes(chapters) and whole_part_names(lookalikes, it, one).has(name)
      )
    })

    named = if by_titles.is_empty() { by_parts } else { by_titles }
    expected: Passage? = if named is [only] { Passage { source: only, chapters } } else { none }
    typed = "{name} {chapters.write()}"
    expect (typed, Finder(lookalikes).opens(typed)?.passage) == (typed, expected)
  }
}

test "whole titles that name two passages open neither" {
  // The same two letters are siman 42 and the Mishnah Berurah.
  expect opened("אורח חיים מב") == "nothing"
  expect offered("אורח חיים מב") == ["Orach Chayim 42", "Mishnah Berurah on Orach Chayim 1–697"]

  expect opened("Bereshit 3", within: lookalikes) == "nothing"
  expect opened("Bereshit 30", within: lookalikes) == "Genesis 30"
}

test "nothing that's typed causes a panic" (typed: Text) {
  _ = finder.offers("Genesis {typed}")
  _ = complaint(typed)
}

test "a word that's pasted hundreds of times is answered in good time" {
  expect opened(each("Genesis ", "Genesis-", "ב ", "Noach to ").repeat(750)) == "nothing"
}
