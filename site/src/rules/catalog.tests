import ./fixtures { exodus, genesis, rashi, section, span }

fn book(english: Str, chapters: Int) -> Work {
  Work { id: WorkId(new_id), english, hebrew: "", kind: :book(:chapter, span(1, chapters)) }
}

const set = EditionId(4)

// Its works have the ids that the fixtures use.
fn small_catalog() -> Catalog {
  var catalog = Catalog()
  _ = catalog.save_work(book("Genesis", 50))
  _ = catalog.save_work(book("Exodus", 40))
  _ = catalog.save_work(Work { ..book("Rashi", 1), kind: :commentary([genesis]) })
  _ = catalog.save_edition(Edition { id: EditionId(new_id), title: "Chumash", volume_count: 2 })
  catalog
}

test "saving a work again replaces it, unless it has been deleted" {
  var catalog = small_catalog()
  renamed = Work { ..book("Shemot", 40), id: exodus }
  expect catalog.save_work(renamed) == exodus
  expect catalog.works.values().map(work => work.english) == ["Genesis", "Shemot", "Rashi"]

  catalog.delete_work(exodus)
  expect catalog.save_work(renamed) fails Refusal { reason: "That record has been deleted." }
  expect catalog.save_work(book("Ruth", 4)) == WorkId(5)
}

test "a book stays while there's a commentary on it" {
  var catalog = small_catalog()
  expect catalog.delete_work(genesis) fails Refusal { reason: "Rashi is a commentary on it." }
}

test "a work can't be changed from under an edition" {
  var catalog = small_catalog()
  contents = [section(span(1, 50), margins: [rashi]).contents]
  _ = catalog.save_edition(Edition { ..catalog.editions[set], contents })

  expect catalog.save_work(Work { ..book("Genesis", 49), id: genesis }) fails Refusal { .. }
  expect catalog.save_work(Work {
    ..catalog.works[rashi],
    kind: :commentary([exodus]),
  }) fails Refusal { .. }

  expect catalog.delete_work(rashi) fails Refusal { .. }

  catalog.delete_edition(set)
  catalog.delete_work(rashi)
  expect catalog.works.size == 2
}

test "an edition can't list chapters that its book doesn't have" {
  var catalog = small_catalog()
  too_long = Edition { ..catalog.editions[set], contents: [section(span(1, 51)).contents] }
  expect catalog.save_edition(too_long) fails Refusal { .. }
}
