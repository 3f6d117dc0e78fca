import ./fixtures { Sketch, genesis_text, lacuna, section, span, volume }

fn described(found: [Band]) -> Text {
  found.map(band => "{band.chapters.write()} {band.standing.name}").join(", ")
}

test "a volume's damage shows on it, and on the library only where nothing makes up for it" {
  torn = volume(1, [section(span(1, 20))], missing: [lacuna(span(85, 115), before: 9, after: 12)])
  volumes = [torn, volume(2, [section(span(11, 30))])]
  passage = Passage { source: genesis_text, chapters: span(1, 50) }

  expect described(of_volume(torn, passage, volumes))
    == "1–8 only, 9–12 damaged, 13–20 several, 21–50 absent"
  expect described(of_library(passage, volumes))
    == "1–8 only, 9–10 damaged, 11–12 only, 13–20 several, 21–30 only, 31–50 absent"
  expect chapters_held(of_library(passage, volumes)) == 28
}

test "the bands agree with a count of copies" (sketches: [Sketch; 3]) {
  passage = Passage { source: genesis_text, chapters: span(1, 8) }
  for band in of_library(passage, fixtures.sketched_volumes(sketches)) {
    for chapter in band.chapters.first..=band.chapters.last {
      copies = sketches.count(sketch => sketch.has(genesis_text, chapter))
      expect (band.standing == :only) == (copies == 1)
      expect (band.standing == :several) == (copies > 1)
    }
  }
}
