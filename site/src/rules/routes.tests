import ./fixtures { Sketch, lacuna, rashi, rashi_on_genesis, section, span, volume }

fn described(volumes: [Volume], chapters: Span) -> Text {
  legs = route(volumes, Passage { source: rashi_on_genesis, chapters })
  legs.map(leg => "{leg.chapters.write()} {leg.volume?.shelf_mark else "gap"}").join(", ")
}

fn with_rashi(id: Int, chapters: Span) -> Volume {
  volume(id, [section(chapters, margins: [rashi])])
}

test "an empty library has one gap" { expect described([], span(3, 9)) == "3–9 gap" }

test "volumes are joined, and the bare text doesn't fill a gap" {
  volumes = [
    with_rashi(1, span(30, 50)),
    volume(2, [section(span(1, 50))]),
    with_rashi(3, span(1, 20)),
  ]
  expect described(volumes, span(10, 40)) == "10–20 V 3, 21–29 gap, 30–40 V 1"
}

test "a tie goes to the volume on the desk, and then to one that isn't worn" {
  torn = Volume {
    ..with_rashi(1, span(1, 50)),
    missing: [lacuna(span(115, 116), before: 12, after: 12)],
  }

  later = with_rashi(2, span(13, 50))
  expect described([torn, later], span(1, 50)) == "1–11 V 1, 12 gap, 13–50 V 1"
  expect described([later, torn], span(1, 50)) == "1–11 V 1, 12 gap, 13–50 V 1"

  worn = Volume { ..with_rashi(3, span(1, 50)), condition: :worn }
  expect described([worn, later], span(20, 30)) == "20–30 V 2"
  expect described([later, worn], span(20, 30)) == "20–30 V 2"
}

// Tries every way to divide the chapters from `first` to 8.
fn fewest_legs(sketches: [Sketch], first: Int) -> Int {
  if first > 8 { return 0 }
  var fewest = 99
  for last in first..=8 {
    chapters = List.filled_by(last - first + 1, i => first + i)
    is_in_one = sketches.any(it => chapters.all(chapter => it.has(rashi_on_genesis, chapter)))
    is_gap = sketches.all(it => chapters.all(chapter => not it.has(rashi_on_genesis, chapter)))
    if is_in_one or is_gap { fewest = min(fewest, 1 + fewest_legs(sketches, last + 1)) }
  }

  fewest
}

test "no route has fewer legs" (sketches: [Sketch; 4]) {
  request = Passage { source: rashi_on_genesis, chapters: span(1, 8) }
  expect route(fixtures.sketched_volumes(sketches), request).size == fewest_legs(sketches, 1)
}
