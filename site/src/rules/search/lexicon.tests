// Words such as "on" and "commentary".
import sim
import ../fixtures
import ../sample { work_id }
import ./asking { drawn_title, finder, library, offered, opened, some_ranges }

test "a commentary that isn't there never becomes its base text" {
  for typed in ["Malbim on Genesis 12", "Ramban on Psalms 23", "Genesis Malbim", "", " on ", "-"] {
    expect offered(typed).is_empty()
  }
}

test "a request for a commentary isn't answered with the base text" {
  expect offered("commentary on Genesis 12")[0] == "Onkelos on Genesis 12"
  expect offered("פירוש על בראשית יב")[0] == "Onkelos on Genesis 12"

  // Bereshit Rabbah isn't in the catalog, and its initials begin the book's own title.
  expect offered(`ב"ר על בראשית יב`).first() != "Genesis 12"
}

test "whatever is said to be on a book, or a commentary, is never a book's own text" (_: Int) {
  (name, title, range) = (drawn_title(), drawn_title(), sim.one_of(some_ranges))
  for word in ["on", "al", "על", "Commentary on", "commentary", "פירוש", "פֵּרוּשׁ", "פירוש על"] {
    for typed in ["{word} {title} {range}", "{name} {word} {title} {range}", "{title} {word}"] {
      expect finder.offers(typed).all(it => it.passage.source.is_commentary())
    }
  }
}

test "a book whose own title has such a word is still found by it" {
  var shelf = library
  _ = shelf.save_work(Work { ..fixtures.book("Commentary on the Mishnah", 63), hebrew: "על המשנה" })
  typed = each("Commentary on the Mishnah 3", "על המשנה ג", "mishnah commentary 3")
  expect offered(typed, within: shelf).has("Commentary on the Mishnah 3")
}

test "a title isn't whole without its word for a commentary" {
  var shelf = library
  _ = shelf.save_work(fixtures.book("Commentary on the Mishnah", 63))
  _ = shelf.save_work(Work {
    ..fixtures.book("Commentary on Exodus", 1),
    kind: :commentary([work_id("Exodus")]),
  })

  expect opened("Mishnah 3", within: shelf) == "nothing"
  expect opened("Commentary on Mishnah 3", within: shelf) == "Commentary on the Mishnah 3"
  expect opened("Exodus 3", within: shelf) == "Exodus 3"
  expect opened("Commentary on Exodus 3", within: shelf) == "Commentary on Exodus on Exodus 3"
}
