import ./fixtures { genesis_text, lacuna, rashi, rashi_on_genesis, section, span, volume }

const edition = Edition {
  id: EditionId(1),
  title: "Genesis with Rashi",
  volume_count: 5,
  contents: [section(span(1, 50), margins: [rashi]).contents],
}

// Each volume of the set has ten chapters.
fn part(id: Int, numbers: Span) -> Volume {
  chapters = span(numbers.first * 10 - 9, numbers.last * 10)
  Volume { ..volume(id, [section(chapters, margins: [rashi])]), numbers }
}

test "volumes that were bound together fill all their places" {
  volumes = [part(1, span(2, 3)), part(2, span(5, 5)), part(3, span(5, 5))]
  expect spans.write_all(edition.absent_numbers(volumes)) == "1, 4"
  expect edition.absent_passages(volumes) == [
    Passage { source: genesis_text, chapters: span(1, 10) },
    Passage { source: genesis_text, chapters: span(31, 40) },
    Passage { source: rashi_on_genesis, chapters: span(1, 10) },
    Passage { source: rashi_on_genesis, chapters: span(31, 40) },
  ]
}

test "neither a withdrawn volume nor another edition's fills a gap" {
  volumes = [
    Volume { ..part(1, span(1, 2)), is_withdrawn: true },
    Volume { ..part(2, span(3, 5)), edition: EditionId(2) },
  ]

  expect spans.write_all(edition.absent_numbers(volumes)) == "1–5"
  expect edition.absent_passages(volumes).map(it => it.chapters) == [span(1, 50), span(1, 50)]
}

test "a set that has every volume may still lack pages" {
  torn = Volume { ..part(1, span(1, 5)), missing: [lacuna(span(15, 16), before: 2, after: 2)] }
  expect edition.absent_numbers([torn]).is_empty()
  expect edition.absent_passages([torn]).map(it => it.chapters) == [span(2, 2), span(2, 2)]
}

test "if a set's contents aren't known, what its volumes have lost is still a gap" {
  unlisted = Edition { ..edition, contents: [] }
  whole = part(1, span(1, 5))
  expect not unlisted.has_gaps([whole])
  expect unlisted.has_gaps([Volume { ..whole, missing: [lacuna(span(15, 16))] }])
}
