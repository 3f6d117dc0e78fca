// Each place outside Find where a title is searched for or picked.
import test_tabs { BrowserTab, css, in_row, open_tab }
import ../rules/catalog { Catalog }
import ../rules/fixtures { genesis }
import ../rules/search { Finder }
import ../rules/works { Work }
import ../steps { open_volume, open_with, pick, search_list }

with test_tabs

fn works_found(tab: BrowserTab, words: Str) -> List<Text> {
  tab.visit("/works")
  search_list(tab, words)
  tab.texts(css(".row-link"))
}

fn volumes_found(tab: BrowserTab, words: Str) -> List<Text> {
  tab.visit("/volumes")
  search_list(tab, words)
  tab.texts(css("tbody .shelf-mark"))
}

test "Rashi is found with the keyboard's quotation mark, with a gershayim, or with neither" {
  set_time_limit(120s)
  (tab, rashi) = (open_tab("/"), each(`רש"י`, "רשי", "רש\u{05f4}י"))
  expect works_found(tab, rashi) == ["Rashi"]
  expect volumes_found(tab, rashi).join(", ")
    == "A 1, A 2, A 3, A 5, B 1, B 2, E 1, E 2, E 3, T 1, T 1b, T 2, T 3"
  expect tab.value("Search") == rashi

  open_volume(tab, "D 1")
  tab.click("Edit")
  tab.type(in_row("Section 1", "In the margins"), rashi)
  expect tab.texts(css(".floating-panel [role=option]")) == ["Rashi"]
}

test "so are an other title, an edition's title, and one that was saved with the keyboard's mark" {
  set_time_limit(120s)
  tab = open_tab("/works/new")
  tab.type("Hebrew title", `מלבי"ם`)
  tab.click("It's a commentary or a translation")
  pick(tab, "Books that it comments on", `או"ח`)
  tab.click("Save")
  for words in ["מלבי\u{05f4}ם", "מלבים"] { expect works_found(tab, words) == [`מלבי"ם`] }
  expect works_found(tab, `או"ח`) == ["Orach Chayim"]
  expect volumes_found(tab, `ש"ס`) == ["T 1", "T 1b", "T 2", "T 3"]
}

const marks: List<Text> = ["", `"`, "\u{05f4}", "'", "''", "׳", "“", "”", "‘", "’"]

// For each mark, a commentary that has it in an other title, in a volume of its own.
fn with_each_mark() -> Catalog {
  var library = fixtures.catalog_of_copies(["V 99"])
  for i, mark in marks {
    work = Work {
      ..fixtures.book("Work {i}", 1),
      other_titles: ["חידושי הריטב{mark}א"],
      kind: :commentary([genesis]),
    }

    id = library.save_work(work, different: library.works.keys())
    _ = library.save_volume(fixtures.new_volume("V {i}", margins: [id]))
  }

  library
}

test "however a title's mark was saved and is typed, each search finds the works that Find does" {
  set_time_limit(5m)
  (library, typed) = (with_each_mark(), "חידושי הריטב{marks[each(0..marks.size)]}א")
  works = Finder(library).offers(typed).map(it => library.works[it.passage.source.work].english)
  expect works.size == marks.size

  tab = open_with(library, "/")
  expect works_found(tab, typed) == works
  expect volumes_found(tab, typed) == works.map(it => it.replace("Work", "V"))
  open_volume(tab, "V 99")
  tab.click("Edit")
  tab.type("In the margins", typed)
  expect tab.texts(css(".floating-panel [role=option]")) == works
}

test "a mark finds nothing that the rest of the search doesn't, and hides nothing either" {
  set_time_limit(120s)
  tab = open_tab("/")
  expect works_found(tab, `רש"ם`).is_empty() and works_found(tab, `רש"י book`).is_empty()
  expect works_found(tab, "מב\u{05f4}ן commentary") == ["Ramban"]
  expect volumes_found(tab, `ש"ס 1b`) == ["T 1b"]

  // A shelf mark is no title, and is searched as it's written.
  marked = open_with(fixtures.catalog_of_copies([`תנ"ך 1`]), "/")
  expect volumes_found(marked, `תנ"ך`) == [`תנ"ך 1`]
}

test "a title is found whatever its vowels, its case or the order of its words" {
  set_time_limit(120s)
  tab = open_tab("/")
  expect works_found(tab, "בְּרֵאשִׁית") == ["Genesis"]
  expect works_found(tab, "NACHMANIDES") == ["Ramban"]
  expect works_found(tab, "ezra ibn") == ["Ibn Ezra"]
  expect volumes_found(tab, `רַמְבַּ"ן`) == ["A 1", "A 2", "A 3", "A 5", "C 1", "C 2"]
  expect volumes_found(tab, "Gedolot Nachmanides") == ["A 1", "A 2", "A 3", "A 5"]

  tab.visit("/works/new")
  tab.click("It's a commentary or a translation")
  tab.type("Books that it comments on", "בְּרֵאשִׁית")
  expect tab.texts(css(".floating-panel [role=option]")) == ["Genesis"]
}
