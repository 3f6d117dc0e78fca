import json
import ./catalog { Catalog, Refusal }
import ./faults
import ./fixtures { book, genesis, part, rashi, small_catalog, span }

const klal_gadol = Part {
  ..part("Klal Gadol", 67, 76, number: 7),
  hebrew: "כלל גדול",
  other_names: ["Kelal"],
}

fn shabbat_with(parts: List<Part>) -> Work {
  Work { ..book("Shabbat", 1), kind: :book(:daf, span(2, 157)), parts }
}

test "a part that breaks a rule is refused by name, in an edit and in a file" {
  shares = "shares a name with “Klal Gadol”."
  disorder = "which is out of order with “Klal Gadol”, on 67–76."
  (second, reason) = each(
    (part("Next", 76, 82, number: 7), "The part “Next” is chapter 7, and so is “Klal Gadol”."),
    (part("klal-gadol", 76, 82), "The part “klal-gadol” {shares}"),
    (Part { hebrew: "כְּלָל־גָּדוֹל", chapters: span(2, 2) }, "The part “כְּלָל־גָּדוֹל” {shares}"),
    (Part { ..part("Next", 2, 2), other_names: ["KELAL"] }, "The part “Next” {shares}"),
    (part("Next", 150, 160), "The part “Next” is on 150–160, but Shabbat has only dapim 2–157."),
    (part("Next", 1, 2), "The part “Next” is on 1–2, but Shabbat has only dapim 2–157."),
    (part("Next", 20, 36, number: 8), "The part “Next” is chapter 8, on 20–36, {disorder}"),
    (part("Next", 75, 82, number: 8), "The part “Next” is chapter 8, on 75–82, {disorder}"),
    (part("Next", 57, 68, number: 2), "The part “Next” is chapter 2, on 57–68, {disorder}"),
    (
      Part { ..part(" - ", 2, 2), other_names: ["Next"] },
      "Part 2 needs a name in English or in Hebrew.",
    ),
  )

  var catalog = small_catalog()
  expect catalog.save_work(shabbat_with([klal_gadol, second])) fails Refusal { reason }

  _ = catalog.save_work(shabbat_with([klal_gadol]))
  first = json.encode(klal_gadol)
  text = json.encode(catalog).replace(first, "{first},{json.encode(second)}")
  expect json.try_decode<Catalog>(text) is none
  expect faults.first_in(text) == "The work “Shabbat” has a faulty part. {reason}"
}

test "parts may overlap and come in any order, and chapters may share a daf" {
  parts = [
    part("Ninth", 76, 90, number: 9),
    klal_gadol,
    part("Eighth", 76, 76, number: 8),
    Part { ..part("Everything", 2, 157), other_names: ["everything", ""] },
    Part { hebrew: "חנוכה", chapters: span(21, 24) },
  ]

  expect fault_in(shabbat_with(parts)) is none
}

test "only a book has parts, and only a tractate's have numbers" {
  catalog = small_catalog()
  parts = [part("Noach", 6, 11, number: 2)]
  expect fault_in(Work { ..catalog.works[rashi], parts })
    == "The part “Noach” is in a commentary, which follows its books' parts."
  expect fault_in(Work { ..catalog.works[genesis], parts })
    == "The part “Noach” has a chapter number, but Genesis goes by chapters, 1–50."
}

test "a part may have the name of a work, or of another book's part" {
  var catalog = small_catalog()
  for title in ["Ruth", "Esther"] {
    parts = [part("Rashi", 1, 1), part("Boaz", 3, 4), part(title, 1, 2)]
    expect catalog.save_work(Work { ..book(title, 4), parts }) succeeds
  }

  expect catalog.save_work(book("Boaz", 1)) succeeds
}

test "a part that can't be read is named too" {
  var catalog = small_catalog()
  _ = catalog.save_work(shabbat_with([part("First", 2, 20), klal_gadol]))
  (right, wrong, fault) = each(
    (`"first":67`, `"first":77`, "“parts[1].chapters” has to run from low to high."),
    (`"number":7`, `"number":0`, "“parts[1].number” must be 1 to 9999."),
    (`"number":7`, `"numbr":7`, "“parts[1].numbr” isn't a field that a catalog has."),
  )

  expect faults.first_in(json.encode(catalog).replace(right, wrong))
    == "In the part “Klal Gadol” of the work “Shabbat”, {fault}"
}
