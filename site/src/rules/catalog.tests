import ./fixtures { book, genesis, new_volume, section, set, small_catalog, span }

test "an edition can't list chapters that its book doesn't have" {
  var catalog = small_catalog()
  too_long = Edition { ..catalog.editions[set], contents: [section(span(1, 51)).contents] }
  expect catalog.save_edition(too_long) fails Refusal { .. }
}

type Addition = work | edition | volume

test "any record is added just while there's an id left, and old ones can still be saved" (
  additions: [Addition; 4],
) {
  ids_left = each(0, 1, 3)
  saved = json.encode(small_catalog())
  var catalog =
    json.decode<Catalog>(saved.replace(`"last_id":4`, "\"last_id\":{(1 << 56) - ids_left}"))
  for done, addition in additions {
    before = copy catalog
    is_added = {
      match addition {
        :work => _ = catalog.save_work(book("Book {done}", 4))
        :edition =>
          _ = catalog.save_edition(Edition { ..catalog.editions[set], id: EditionId(new_id) })
        :volume => _ = catalog.save_volume(new_volume("A {done}"))
      }

      true
    } catch _ {
      false
    }

    expect is_added == (done < ids_left) and is_added == (catalog != before)
  }

  expect catalog.save_work(copy catalog.works[genesis]) succeeds
  expect catalog.save_edition(copy catalog.editions[set]) succeeds
  for volume in catalog.volumes.values() { expect catalog.save_volume(volume) succeeds }
}
