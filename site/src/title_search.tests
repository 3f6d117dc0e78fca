// Each place outside Find where a title is searched for or picked.
import test_tabs { BrowserTab, css, in_row, open_tab, role, wait }
import ./steps { open_volume, pick, search_shelf }

with test_tabs

fn works_found(tab: BrowserTab, words: Str) -> List<Text> {
  tab.visit("/works")
  search_shelf(tab, words)
  tab.texts(css(".row-link"))
}

fn volumes_found(tab: BrowserTab, words: Str) -> List<Text> {
  tab.visit("/volumes")
  search_shelf(tab, words)
  tab.texts(css("tbody .shelf-mark"))
}

test "Rashi is found with the keyboard's quotation mark, with a gershayim, or with neither" {
  set_time_limit(120s)
  (tab, rashi) = (open_tab("/"), each(`רש"י`, "רשי", "רש\u{05f4}י"))
  expect works_found(tab, rashi) == ["Rashi"]
  expect volumes_found(tab, rashi).join(", ")
    == "A 1, A 2, A 3, A 5, B 1, B 2, E 1, E 2, E 3, T 1, T 1b, T 2, T 3"
  expect tab.value("Search") == rashi

  open_volume(tab, "D 1")
  tab.click("Edit")
  tab.type(in_row("Section 1", "In the margins"), rashi)
  expect tab.texts(css(".floating-panel [role=option]")) == ["Rashi"]
}

test "so are an other title, an edition's title, and one that was saved with the keyboard's mark" {
  set_time_limit(120s)
  tab = open_tab("/works/new")
  tab.type("Hebrew title", `מלבי"ם`)
  tab.click("It's a commentary or a translation")
  pick(tab, "Books that it comments on", `או"ח`)
  tab.click("Save")
  for words in ["מלבי\u{05f4}ם", "מלבים"] { expect works_found(tab, words) == [`מלבי"ם`] }
  expect works_found(tab, `או"ח`) == ["Orach Chayim"]
  expect volumes_found(tab, `ש"ס`) == ["T 1", "T 1b", "T 2", "T 3"]
}
