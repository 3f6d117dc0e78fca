import test_tabs { css, open_tab, wait }
import ../rules/fixtures { catalog_of, section, span, volume }
import ../steps { bar, open_volume, open_with }

with test_tabs

test "the shelf list counts the chapters that are only in each volume" {
  tab = open_tab("/volumes")
  expect tab.count(css("tbody .shelf-mark")) == 21

  // A 1 alone has Ibn Ezra and Sforno on 47 whole chapters and 3 damaged ones each, and Ramban
  // on 11.
  expect tab.texts(css("tbody td:last-child"))[..2] == ["111", "80"]
}

test "the shelf list is searched by any title, and sorts chapters by value" {
  tab = open_tab("/volumes")
  tab.click("Cite in Hebrew")
  tab.type(css("input[type=search]"), "ברורה")
  wait(1s)
  tab.click("Contents")
  expect tab.texts(css("tbody .contents")).map(text => Text(text.cut_last(' ').1 else ""))
    == ["א–קכז", "קכח–רמא", "רמב–שמד", "תכט–תקכט", "תקל–תרצז"]
}

// These are in no order by their marks, their digits or their letters.
test "the shelf list sorts a volume by the value of its lowest chapter, in either script" {
  (script, expected) = each(
    ("Cite in English", ["2", "9 · Genesis 40", "10", "14", "15", "20"]),
    ("Cite in Hebrew", ["ב", "ט · Genesis מ", "י", "יד", "טו", "כ"]),
  )

  bindings: List<List<Int>> = [[15], [10], [40, 9], [20], [2], [14]]
  volumes =
    List.filled_by(bindings.size, i => volume(i, bindings[i].map(at => section(span(at, at)))))
  tab = open_with(catalog_of(volumes), "/volumes")
  tab.click(script)
  tab.click("Contents")
  expect tab.texts(css("tbody .contents")) == expected.map(it => "Genesis {it}")
}

test "a volume's page shows what's in it, and what's nowhere else" {
  tab = open_tab("/")
  open_volume(tab, "C 1")
  expect tab.texts(css("h1")) == ["Ramban on the Torah, vol. 1 of 2"]
  expect tab.texts(css("h3")) == ["Ramban on Genesis 1–50", "Ramban on Exodus 1–40"]
  expect bar(tab, "article:first-of-type", 1)
    == "Several copies: 1–11; Only copy: 12–14; Several copies: 15–39; Pages missing: 40–50"
  expect tab.texts(css(".only-copies li")) == ["Ramban on Genesis 12–14"]

  open_volume(tab, "D 1")
  expect tab.is_visible("Everything that it holds is also in another volume.")

  tab.visit("/volumes/999")
  expect tab.is_visible("There's no such volume")
}
