import ./fixtures { span }
import ./sample { work_id }

pub fn cite(library: Catalog, source: Source, runs: [Span], script: Script) -> Text {
  "{name(library, source, script)} {spans.write_all(runs, script: script)}"
}

fn cite_all(library: Catalog, passages: [Passage], script: Script) -> List<Text> {
  grouped(passages).map(group => cite(library, group.source, group.runs, script))
}

test "passages are cited by book, and then by the value of their chapters" {
  (genesis, psalms, radak) = (work_id("Genesis"), work_id("Psalms"), work_id("Radak"))
  on_psalms = Source { work: radak, book: psalms }
  passages = [
    Passage { source: on_psalms, chapters: span(100, 119) },
    Passage { source: on_psalms, chapters: span(15, 16) },
    Passage { source: Source.text_of(psalms), chapters: span(23, 23) },
    Passage { source: on_psalms, chapters: span(9, 10) },
    Passage { source: Source.text_of(genesis), chapters: span(1, 2) },
  ]

  expect cite_all(sample.library(), passages, :english)
    == ["Genesis 1–2", "Psalms 23", "Radak on Psalms 9–10, 15–16, 100–119"]
  expect cite_all(sample.library(), passages, :hebrew)
    == ["בראשית א–ב", "תהלים כג", "רד\u{05f4}ק על תהלים ט–י, טו–טז, ק–קיט"]
}
