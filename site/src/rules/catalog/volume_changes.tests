import ../fixtures {
  catalog_of_copies, genesis_text, lacuna, new_volume, rashi, rashi_on_genesis, section, set,
  small_catalog, span,
}

const all_of_rashi = Losses { whole: [Passage { source: rashi_on_genesis, chapters: span(1, 50) }] }

test "an only copy is withdrawn only once its loss is agreed to" {
  var catalog = small_catalog()
  annotated = catalog.save_volume(new_volume("A", margins: [rashi]))
  _ = catalog.save_volume(new_volume("B"))

  expect catalog.withdraw(annotated, Losses {}) fails Refusal { .. }
  catalog.withdraw(annotated, all_of_rashi)
  expect catalog.holds(genesis_text, 1) and not catalog.holds(rashi_on_genesis, 1)

  catalog.reinstate(annotated)
  expect catalog.holds(rashi_on_genesis, 1)
}

test "two people can't each withdraw the spare copy" {
  var catalog = small_catalog()
  (one, other) = (catalog.save_volume(new_volume("A")), catalog.save_volume(new_volume("B")))
  catalog.withdraw(one, Losses {})
  expect catalog.withdraw(other, Losses {}) fails Refusal { .. }
}

test "an only copy can't be lost by deleting it or by editing it" {
  var catalog = small_catalog()
  id = catalog.save_volume(new_volume("A", margins: [rashi]))
  expect catalog.delete_volume(id) fails Refusal { reason: "It has to be withdrawn first." }

  plain = Volume { ..new_volume("A"), id }
  expect catalog.lost_by_saving(plain) == all_of_rashi
  expect catalog.save_volume(plain) fails Refusal { .. }
  expect catalog.save_volume(plain, agreed: all_of_rashi) == id
}

test "agreeing to a passage as whole isn't agreeing to it as damaged" {
  var catalog = small_catalog()
  id = catalog.save_volume(new_volume("A", margins: [rashi]))
  _ = catalog.save_volume(new_volume("B"))
  catalog.record_missing(id, lacuna(span(5, 6)))

  expect catalog.withdraw(id, all_of_rashi) fails Refusal { .. }
  expect catalog.save_volume(Volume { ..new_volume("A"), id }) fails Refusal { .. }
  expect catalog.withdraw(id, Losses { damaged: all_of_rashi.whole }) succeeds
}

test "two volumes on the shelf can't share a mark" {
  var catalog = small_catalog()
  (worn, _) = (catalog.save_volume(new_volume("A")), catalog.save_volume(new_volume("B")))
  expect catalog.save_volume(new_volume("a")) fails Refusal { .. }

  catalog.withdraw(worn, Losses {})
  _ = catalog.save_volume(new_volume("A"))
  expect catalog.reinstate(worn) fails Refusal {
    reason: "Another volume on the shelf is marked A.",
  }
}

test "a volume keeps its place in its set" {
  var catalog = small_catalog()
  expect catalog.save_volume(Volume { ..new_volume("A"), numbers: span(2, 3) }) fails Refusal { .. }

  _ = catalog.save_volume(Volume { ..new_volume("A"), numbers: span(1, 2) })
  expect catalog.save_edition(Edition { ..catalog.editions[set], volume_count: 1 }) fails Refusal {
    ..,
  }

  expect catalog.delete_edition(set) fails Refusal { reason: "Volume A belongs to it." }
}

test "an earlier description doesn't bring back missing pages or a withdrawn volume" {
  var catalog = small_catalog()
  earlier = Volume { ..new_volume("A"), id: catalog.save_volume(new_volume("A")) }
  catalog.record_missing(earlier.id, lacuna(span(5, 6), before: 1, after: 1))
  _ = catalog.save_volume(earlier)
  expect not catalog.holds(genesis_text, 1) and catalog.holds(genesis_text, 2)

  catalog.forget_missing(earlier.id, lacuna(span(5, 6), before: 1, after: 1))
  expect catalog.holds(genesis_text, 1)

  text = Passage { source: genesis_text, chapters: span(1, 50) }
  catalog.withdraw(earlier.id, Losses { whole: [text] })
  _ = catalog.save_volume(earlier)
  expect not catalog.holds(genesis_text, 1)
}

test "a run of missing pages is corrected or found without touching another, or a twin" {
  var catalog = small_catalog()
  (id, twin) = (catalog.save_volume(new_volume("A")), catalog.save_volume(new_volume("B")))
  (early, late) = (lacuna(span(5, 6)), lacuna(span(95, 96)))
  catalog.record_missing(id, late)
  catalog.record_missing(id, early)
  catalog.record_missing(twin, early)

  corrected = Lacuna { ..early, pages: span(105, 106) }
  catalog.record_missing(id, corrected)
  expect catalog.volumes[id] == Volume { ..new_volume("A"), id, missing: [late, corrected] }

  expect catalog.forget_missing(id, early) fails Refusal { .. }
  catalog.forget_missing(id, corrected)
  expect catalog.volumes[id].missing == [late] and catalog.volumes[twin].missing == [early]
}

test "an edit makes a damaged chapter whole only by agreement, even in a withdrawn volume" {
  var catalog = small_catalog()
  (id, _) = (catalog.save_volume(new_volume("A")), catalog.save_volume(new_volume("B")))
  catalog.record_missing(id, lacuna(span(5, 6)))
  if each(false, true) { catalog.withdraw(id, Losses {}) }

  // Dividing the section confines the damage to its first half.
  halves = Volume { ..new_volume("A"), id, sections: [section(span(1, 25)), section(span(26, 50))] }
  second_half = [Passage { source: genesis_text, chapters: span(26, 50) }]
  expect catalog.mended_by_saving(halves) == second_half
  expect catalog.save_volume(halves) fails Refusal { .. }
  expect catalog.save_volume(halves, mended: second_half) == id
}

test "spares are withdrawn together, and nothing else changes" {
  before = catalog_of_copies(["A", "B", "C"])
  [a, b, c] = before.volumes.values() else panic("there are three")
  var catalog = copy before
  catalog.withdraw_spares([c, a])
  expect catalog.volumes.values()
    == [Volume { ..a, is_withdrawn: true }, b, Volume { ..c, is_withdrawn: true }]

  for id in [a.id, c.id] { catalog.reinstate(id) }
  expect json.encode(catalog) == json.encode(before)
}

test "volumes that are each spare, but not together, all stay" {
  var before = catalog_of_copies(["A", "B"])

  // A damaged copy is no excuse for the last whole one.
  if each(false, true) {
    before.record_missing(before.save_volume(new_volume("C")), lacuna(span(5, 6)))
  }

  var catalog = copy before
  expect catalog.withdraw_spares(before.volumes.values()[..2]) fails Refusal {
    reason: "Nothing was withdrawn, since these are no longer all spare.",
  }

  expect catalog == before
}

type Meanwhile = withdrawn | deleted | marked_again

test "if one of the spares has changed since it was listed, they all stay" {
  var before = catalog_of_copies(["A", "B", "C"])
  [a, b, _] = before.volumes.values() else panic("there are three")
  match each(Meanwhile.withdrawn, Meanwhile.deleted, Meanwhile.marked_again) {
    :withdrawn => before.withdraw(b.id, Losses {})
    :deleted => {
      before.withdraw(b.id, Losses {})
      before.delete_volume(b.id)
    }
    :marked_again => _ = before.save_volume(Volume { ..b, shelf_mark: "D" })
  }

  var catalog = copy before
  expect catalog.withdraw_spares([a, b]) fails Refusal {
    reason: "Nothing was withdrawn, since another tab has changed one of these.",
  }

  expect catalog == before
}
