import ./fixtures {
  Sketch, catalog_of, genesis_text, lacuna, new_volume, rashi, rashi_on_genesis, section, span,
  volume,
}

// The plan for a library of these volumes, all of which are chosen but the last few.
fn described(volumes: [Volume], unchosen: Int = 0) -> Text {
  library = catalog_of(volumes)
  Plan { going, staying } = plan(library, Set.of(library.volumes.keys()[..volumes.size - unchosen]))
  reasons = staying.map(it => match it.reason {
    :only_copy(count) => "{it.volume.shelf_mark} has {count}"
    :last_copy(count) => "{it.volume.shelf_mark} will have {count}"
  })

  "{going.map(it => it.shelf_mark).join(", ")} | {reasons.join(", ")}"
}

test "both lists go by shelf mark, with numbers by value and in either case" {
  spares = ["B 1", "A 10", "a 9b", "A 9"].map(mark => new_volume(mark, last: 10))
  only = [new_volume("C 10", first: 11, last: 20), new_volume("c 2", first: 21)]
  expect described(only[..] + spares + [new_volume("Z", last: 10)], unchosen: 1)
    == "A 9, a 9b, A 10, B 1 | c 2 has 30, C 10 has 10"
}

test "a withdrawn volume is in neither list, and doesn't make another spare" {
  expect described([Volume { ..new_volume("A"), is_withdrawn: true }, new_volume("B")])
    == " | B has 50"
  expect described([]) == " | "
}

test "of copies that are all chosen, the best stays, and then the first on the shelf" {
  (a, b, c) = (new_volume("A"), new_volume("B"), new_volume("C"))
  expect described([b, a, c]) == "B, C | A will have 50"
  expect described([Volume { ..a, condition: :worn }, b, c]) == "A, C | B will have 50"

  // These pages had none of its chapters.
  torn = Volume { ..a, missing: [lacuna(span(600, 601))] }
  expect described([torn, Volume { ..b, condition: :worn }]) == "A | B will have 50"
}

test "a damaged copy goes only if a whole one stays" {
  torn = Volume { ..new_volume("A"), missing: [lacuna(span(95, 115), before: 10, after: 12)] }
  expect described([torn, new_volume("B"), new_volume("C")]) == "A, C | B will have 50"
  expect described([torn, Volume { ..torn, shelf_mark: "B" }]) == " | A has 3, B has 3"
  expect described([new_volume("B"), new_volume("C"), torn], unchosen: 1) == "C | B will have 3"
}

test "a copy of the text doesn't make a commentary spare, and its count is the shelf list's" {
  annotated = volume(1, [section(span(1, 50), margins: [rashi])])
  expect described([annotated, new_volume("A")]) == "A | V 1 has 50"
}

// A plain model: how many chapters one of the sketches has any of, and none of these others holds.
fn only_in(sketches: [Sketch], at: Int, others: [Int]) -> Int {
  var count = 0
  for source in [genesis_text, rashi_on_genesis] {
    for chapter in 1..=8 {
      is_elsewhere = others.any(other => other != at and sketches[other].has(source, chapter))
      if sketches[at].has_part(source, chapter) and not is_elsewhere { count += 1 }
    }
  }

  count
}

test "in any library, what goes loses nothing, what stays is needed, and the catalog agrees" (
  drawn: [Sketch; 3],
  is_chosen: [Bool; 5],
) {
  // Two of them have twins.
  sketches = drawn[..] + drawn[..2]
  before = catalog_of(fixtures.sketched_volumes(sketches))
  (ids, all) = (before.volumes.keys(), [0, 1, 2, 3, 4])
  chosen = all.filter(at => is_chosen[at])
  Plan { going, staying } = plan(before, Set.of(chosen.map(at => ids[at])))

  goes = all.map(at => going.any(it => it.id == ids[at]))
  left = all.filter(at => not goes[at])
  shelved = chosen.filter(at => not sketches[at].is_withdrawn)
  expect going.map(it => it.id) == shelved.filter(at => goes[at]).map(at => ids[at])
  expect shelved.all(at => goes[at] == (only_in(sketches, at, left) == 0))
  expect staying == shelved.filter(at => not goes[at]).map(at => {
    (now, then) = (only_in(sketches, at, all), only_in(sketches, at, left))
    reason: Reason = if now > 0 { :only_copy(now) } else { :last_copy(then) }
    Staying { volume: before.volumes[ids[at]], reason }
  })

  var after = copy before
  after.withdraw_spares(going)
  expect after.volumes.values().map(it => it.is_withdrawn)
    == all.map(at => goes[at] or sketches[at].is_withdrawn)
}
