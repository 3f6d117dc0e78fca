import test_tabs { css, open_blank_tab, open_tab, wait }
import ../rules/fixtures { catalog_of, section, span, volume }
import ../steps { bar, choose, count_chosen, filter_shelf, open_volume, open_with, search_list }

with test_tabs

test "the shelf list counts the chapters that are only in each volume" {
  tab = open_tab("/volumes")
  expect tab.count(css("tbody .shelf-mark")) == 21

  // A 1 alone has Ibn Ezra and Sforno on 47 whole chapters and 3 damaged ones each, and Ramban
  // on 11.
  expect tab.texts(css("tbody td:last-child"))[..2] == ["111", "80"]
}

test "the shelf list is searched by any title, and sorts chapters by value" {
  tab = open_tab("/volumes")
  tab.click("Cite in Hebrew")
  tab.type(css("input[type=search]"), "ברורה")
  wait(1s)
  tab.click("Contents")
  expect tab.texts(css("tbody .contents")).map(text => Text(text.cut_last(' ').1 else ""))
    == ["א–קכז", "קכח–רמא", "רמב–שמד", "תכט–תקכט", "תקל–תרצז"]
}

// These are in no order by their marks, their digits or their letters.
test "the shelf list sorts a volume by the value of its lowest chapter, in either script" {
  (script, expected) = each(
    ("Cite in English", ["2", "9 · Genesis 40", "10", "14", "15", "20"]),
    ("Cite in Hebrew", ["ב", "ט · Genesis מ", "י", "יד", "טו", "כ"]),
  )

  bindings: List<List<Int>> = [[15], [10], [40, 9], [20], [2], [14]]
  volumes =
    List.filled_by(bindings.size, i => volume(i, bindings[i].map(at => section(span(at, at)))))
  tab = open_with(catalog_of(volumes), "/volumes")
  tab.click(script)
  tab.click("Contents")
  expect tab.texts(css("tbody .contents")) == expected.map(it => "Genesis {it}")
}

test "a volume's page shows what's in it, and what's nowhere else" {
  tab = open_tab("/")
  open_volume(tab, "C 1")
  expect tab.texts(css("h1")) == ["Ramban on the Torah, vol. 1 of 2"]
  expect tab.texts(css("h3")) == ["Ramban on Genesis 1–50", "Ramban on Exodus 1–40"]
  expect bar(tab, "article:first-of-type", 1)
    == "Several copies: 1–11; Only copy: 12–14; Several copies: 15–39; Pages missing: 40–50"
  expect tab.texts(css(".only-copies li")) == ["Ramban on Genesis 12–14"]

  open_volume(tab, "D 1")
  expect tab.is_visible("Everything that it holds is also in another volume.")

  tab.visit("/volumes/999")
  expect tab.is_visible("There's no such volume")
}

const whole_page = "Choose this page"

test "volumes are chosen singly or by the page, and stay chosen through paging and sorting" {
  tab = open_tab("/volumes")
  tab.type("Rows per page", "10")
  choose(tab, ["A 2", "D 1", "B 1", "A 2"])
  expect count_chosen(tab) == "2 chosen" and not tab.is_checked(whole_page)

  tab.click("Next page")
  tab.click(whole_page)
  expect count_chosen(tab) == "12 chosen" and tab.count(css("tbody :checked")) == 10
  choose(tab, ["M 3"])
  expect count_chosen(tab) == "11 chosen" and not tab.is_checked(whole_page)
  tab.click(whole_page)
  tab.click(whole_page)
  expect count_chosen(tab) == "2 chosen"

  tab.type("Rows per page", "25")
  tab.click("Edition")
  expect tab.texts(css("tbody tr:has(:checked) .shelf-mark")) == ["B 1", "D 1"]
}

test "a volume counts as chosen only while the search and the filter show it" {
  tab = open_tab("/volumes")
  choose(tab, ["D 1", "T 1", "T 3"])
  search_list(tab, "Vilna Talmud")
  expect count_chosen(tab) == "2 chosen"
  filter_shelf(tab, "Worn")
  expect count_chosen(tab) == "1 chosen" and tab.is_checked("Choose T 1")

  search_list(tab, "Zohar")
  expect count_chosen(tab) == "0 chosen"
  expect tab.is_disabled(whole_page) and not tab.is_checked(whole_page)

  tab.click("Reset")
  expect count_chosen(tab) == "3 chosen"
}

test "on a phone, a finger can choose a volume or a page" {
  tab = open_blank_tab()
  tab.add_touch_screen()
  tab.resize(360, 740)
  tab.visit("/volumes")
  target = tab.bounding_box(css("tbody tr:first-child .choose"))
  expect target.width >= 40.0 and target.height >= 40.0

  tab.tap("Choose A 2")
  expect count_chosen(tab) == "1 chosen"
  tab.tap(whole_page)
  expect count_chosen(tab) == "21 chosen" and not tab.overflows_horizontally(css("html"))
}
