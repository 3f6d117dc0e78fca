import test_tabs { css, in_row, open_tab }
import ../steps { bar }

with test_tabs

test "the list of works counts the chapters that are held" {
  tab = open_tab("/works")

  // The Torah has 187 chapters. Sforno lacks all 36 of Numbers and 3 of Genesis.
  expect tab.texts(in_row("Sforno", css("td:last-child"))) == ["148 of 187"]
  expect tab.texts(in_row("Berakhot", css("td:last-child"))) == ["63 of 63"]
  expect tab.texts(in_row("Radak", css("td:last-child"))) == ["150 of 200"]
}

test "a commentary's page has a bar for each book, and only the volumes that print it" {
  tab = open_tab("/works")
  tab.click("Radak")
  expect tab.texts(css("hgroup p")) == ["A commentary by David Kimhi, also known as Kimhi"]
  expect tab.texts(css(".holdings a")) == ["Genesis", "Psalms"]
  expect bar(tab, ".holdings", 1) == "Not there: 1–50"
    and bar(tab, ".holdings", 2) == "Only copy: 1–150"
  expect tab.texts(css(".carriers a")) == ["E 1", "E 2", "E 3"]
}

test "a book's page has a bar for its text and for each commentary" {
  tab = open_tab("/works")
  tab.click("Orach Chayim")
  expect tab.texts(css(".holdings a")) == ["Orach Chayim", "Mishnah Berurah"]
  expect bar(tab, ".holdings", 2) == "Only copy: 1–344; Not there: 345–428; Only copy: 429–697"
}
