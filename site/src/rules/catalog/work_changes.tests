import ../fixtures { book, exodus, genesis, rashi, section, set, small_catalog, span }

test "saving a work again replaces it, unless it has been deleted" {
  var catalog = small_catalog()
  renamed = Work { ..book("Shemot", 40), id: exodus }
  expect catalog.save_work(renamed) == exodus
  expect catalog.works.values().map(work => work.english) == ["Genesis", "Shemot", "Rashi"]

  catalog.delete_work(exodus)
  expect catalog.save_work(renamed) fails Refusal { reason: "That record has been deleted." }
  expect catalog.save_work(book("Ruth", 4)) == WorkId(5)
}

test "a book stays while there's a commentary on it" {
  var catalog = small_catalog()
  expect catalog.delete_work(genesis) fails Refusal { reason: "Rashi is a commentary on it." }
}

test "a work can't be changed from under an edition" {
  var catalog = small_catalog()
  contents = [section(span(1, 50), margins: [rashi]).contents]
  _ = catalog.save_edition(Edition { ..catalog.editions[set], contents })

  expect catalog.save_work(Work { ..book("Genesis", 49), id: genesis }) fails Refusal { .. }
  expect catalog.save_work(Work {
    ..catalog.works[rashi],
    kind: :commentary([exodus]),
  }) fails Refusal { .. }

  expect catalog.delete_work(rashi) fails Refusal { .. }

  catalog.delete_edition(set)
  catalog.delete_work(rashi)
  expect catalog.works.size == 2
}
