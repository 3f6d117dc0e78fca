import ./fixtures { Sketch, genesis_text, lacuna, rashi, rashi_on_genesis, section, span, volume }

fn described(passages: [Passage]) -> Text {
  passages
    .map(it => "{if it.source.is_commentary() { "Rashi" } else { "text" }} {it.chapters.write()}")
    .join(", ")
}

const annotated = volume(1, [section(span(1, 50), margins: [rashi])])

test "another copy of the text doesn't save the commentary" {
  plain = volume(2, [section(span(1, 40))])
  expect described(only_copies(annotated, [annotated, plain])) == "text 41–50, Rashi 1–50"
  expect only_copies(plain, [annotated, plain]).is_empty()
}

test "a twin doesn't save what it has lost, nor anything once it's withdrawn" {
  twin = volume(2, annotated.sections, missing: [lacuna(span(95, 115), before: 10, after: 12)])
  expect described(only_copies(annotated, [annotated, twin])) == "text 10–12, Rashi 10–12"

  gone = Volume { ..twin, is_withdrawn: true }
  expect described(only_copies(annotated, [annotated, gone])) == "text 1–50, Rashi 1–50"
}

test "a volume that prints a chapter twice is still one copy, and is listed in order" {
  twice = volume(1, [section(span(20, 30)), section(span(9, 22)), section(span(2, 3))])
  expect described(only_copies(twice, [twice])) == "text 2–3, text 9–30"
}

test "a correction loses only what it takes away" {
  corrected = volume(1, [section(span(1, 45), margins: [rashi]), section(span(46, 50))])
  expect described(by_change(annotated, corrected, [annotated])) == "Rashi 46–50"
}

test "each chapter that has one copy is listed once" (sketches: [Sketch; 3]) {
  volumes = fixtures.sketched_volumes(sketches)
  listed = only_copies(volumes[0], volumes)
  for source in [genesis_text, rashi_on_genesis] {
    for chapter in 1..=9 {
      copies = sketches.count(it => it.has(source, chapter))
      expected = if copies == 1 and sketches[0].has(source, chapter) { 1 } else { 0 }
      expect listed.count(passage => passage.has(source, chapter)) == expected
    }
  }
}
