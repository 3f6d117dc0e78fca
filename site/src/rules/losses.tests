import ./fixtures { Sketch, genesis_text, lacuna, rashi, rashi_on_genesis, section, span, volume }
import ./volumes { Section }

fn described(lost: Losses) -> Text {
  (lost.whole.map(cited) + lost.damaged.map(it => "damaged {cited(it)}")).join(", ")
}

fn cited(passage: Passage) -> Text {
  "{if passage.source.is_commentary() { "Rashi" } else { "text" }} {passage.chapters.write()}"
}

const annotated = volume(1, [section(span(1, 50), margins: [rashi])])

test "another copy of the text doesn't save the commentary" {
  plain = volume(2, [section(span(1, 40))])
  expect described(only_copies(annotated, [annotated, plain])) == "text 41–50, Rashi 1–50"
  expect only_copies(plain, [annotated, plain]).is_empty()
}

test "a twin doesn't save what it has lost, nor anything once it's withdrawn" {
  twin = volume(2, annotated.sections, missing: [lacuna(span(95, 115), before: 10, after: 12)])
  expect described(only_copies(annotated, [annotated, twin])) == "text 10–12, Rashi 10–12"

  gone = Volume { ..twin, is_withdrawn: true }
  expect described(only_copies(annotated, [annotated, gone])) == "text 1–50, Rashi 1–50"
}

test "a volume that prints a chapter twice is still one copy, and is listed in order" {
  twice = volume(1, [section(span(20, 30)), section(span(9, 22)), section(span(2, 3))])
  expect described(only_copies(twice, [twice])) == "text 2–3, text 9–30"
}

test "a correction loses only what it takes away" {
  corrected = volume(1, [section(span(1, 45), margins: [rashi]), section(span(46, 50))])
  expect described(by_change(annotated, corrected, [annotated])) == "Rashi 46–50"
}

const torn = volume(1, annotated.sections, missing: [lacuna(span(101, 102))])

test "a whole copy excuses a damaged one, and another damaged copy doesn't" {
  plain = volume(2, [section(span(1, 40))])
  twin = Volume { ..torn, id: volume(3, []).id }
  expect described(only_copies(each(torn, twin), [torn, plain, twin]))
    == "damaged text 41–50, damaged Rashi 1–50"
}

test "one page is enough to keep a section, however the missing ones were recorded" {
  (runs, expected) = each(
    ([(1, 500)], ""),
    ([(201, 500), (1, 200)], ""),
    ([(1, 300), (50, 60), (250, 9999)], ""),
    ([(2, 500)], "damaged text 1–50"),
    ([(1, 499)], "damaged text 1–50"),
    ([(1, 199), (201, 500)], "damaged text 1–50"),
  )

  missing = runs.map(((first, last)) => lacuna(span(first, last)))
  remnant = volume(1, [section(span(1, 50))], missing: missing)
  expect described(only_copies(remnant, [remnant])) == expected
}

test "a correction loses a damaged chapter only by leaving nothing of it" {
  all = annotated.sections[0]
  (corrected, expected) = each(
    (section(span(1, 50)), "damaged Rashi 1–50"),
    (section(span(1, 45), margins: [rashi]), "damaged text 46–50, damaged Rashi 46–50"),
    (Section { ..all, pages: span(101, 102) }, "damaged text 1–50, damaged Rashi 1–50"),
    (Section { ..all, pages: span(101, 103) }, ""),
    (Section { ..all, pages: span(103, 500) }, ""),
  )

  expect described(by_change(torn, Volume { ..torn, sections: [corrected] }, [torn])) == expected
}

test "each only copy of a chapter is listed once, as whole or as damaged" (sketches: [Sketch; 3]) {
  volumes = fixtures.sketched_volumes(sketches)
  listed = only_copies(volumes[0], volumes)
  for source in [genesis_text, rashi_on_genesis] {
    for chapter in 1..=9 {
      copies = sketches.count(it => it.has(source, chapter))
      expected = if copies == 1 and sketches[0].has(source, chapter) { 1 } else { 0 }
      expect listed.whole.count(passage => passage.has(source, chapter)) == expected

      damaged = if copies == 0 and sketches[0].has_part(source, chapter) { 1 } else { 0 }
      expect listed.damaged.count(passage => passage.has(source, chapter)) == damaged
    }
  }
}

test "the parts that are named are those that were whole before a withdrawal, and aren't after it" (
  sketches: [Sketch; 3],
) {
  var parts = List<Part>()
  for first in 1..=8 {
    for last in first..=8 { parts.push(fixtures.part("{first}-{last}", first, last)) }
  }

  volumes = fixtures.sketched_volumes(sketches)
  lost = only_copies(volumes[0], volumes).whole
  for source in [genesis_text, rashi_on_genesis] {
    expect broken_parts(parts.reversed(), source, lost, volumes) == parts.filter(
      it => is_whole_in(sketches, source, it) and not is_whole_in(sketches[1..], source, it)
    )
  }
}

fn is_whole_in(sketches: [Sketch], source: Source, part: Part) -> Bool {
  chapters = List.filled_by(part.chapters.count(), i => part.chapters.first + i)
  chapters.all(chapter => sketches.any(it => it.has(source, chapter)))
}
