import json
import test_tabs { css, open_tab, wait }
import ./rules/catalog { Catalog }
import ./rules/fixtures { span }
import ./rules/sample { volume_marked }
import ./steps {
  form_of_edition, form_of_volume, form_of_work, legs, link_to, look_up, page_of_volume,
  page_of_work, record_missing, saved_catalog, withdraw_spare,
}

with test_tabs

const screens: List<Text> = [
  "/",
  link_to("Ramban", "Genesis", "1-50"),
  "/sets",
  form_of_edition("Mikraot Gedolot"),
  "/volumes",
  page_of_volume("A 1"),
  form_of_volume("A 1"),
  "/works",
  page_of_work("Berakhot"),
  form_of_work("Berakhot"),
  page_of_work("Rashi"),
  form_of_work("Rashi"),
  "/backup",
]

test "every screen fits a phone" {
  set_time_limit(120s)
  tab = open_tab("/")
  tab.resize(360, 740)
  for address in screens {
    tab.visit(address)
    expect tab.count(css("h1")) == 1 and tab.count(css("main > .empty")) == 0
    expect not tab.overflows_horizontally(css("html"))
  }
}

test "clicking and typing at random breaks nothing" {
  set_time_limit(5m)
  tab = open_tab(screens[each(0..screens.size)])
  tab.run_random_steps(30)
}

test "a change that the browser can't keep is reported, in sight and with no way to dismiss it" {
  tab = open_tab("/")
  tab.resize(each(360, 1280), 600)
  tab.set_storage_full(true)
  withdraw_spare(tab, "T 1b")
  expect tab.is_visible("That change shows here, but it hasn't been stored.")
  expect not tab.is_visible("T 1b has been withdrawn.")

  wait(1m)
  tab.click("Volumes")
  tab.hover("M 6")
  notice = tab.bounding_box(css(".unstored"))
  expect 0.0 <= notice.y < 100.0 and not tab.overflows_horizontally(css("html"))
  expect tab.texts(css(".unstored button")) == ["Back up these changes"]
}

const nav: [Str] = ["Find", "Sets", "Volumes", "Works", "Backup"]

test "missing pages that weren't stored are flagged on every screen, until a later change stores them" {
  set_time_limit(120s)
  tab = open_tab("/")
  tab.set_storage_full(true)
  record_missing(tab, "T 2", "101-102")
  for link in nav {
    tab.click(link)
    expect tab.count(css(".unstored")) == 1
  }

  tab.click("Back up these changes")
  backup = json.decode<Catalog>(tab.downloads()[0].body)
  expect volume_marked("T 2", within: backup).missing.map(it => it.pages) == [span(101, 102)]

  tab.set_storage_full(false)
  for step in ["Volumes", "E 1", "Edit"] { tab.click(step) }
  tab.type("Condition", "Worn")
  tab.click("Save")
  expect tab.count(css(".unstored")) == 0

  tab.reload()
  expect tab.browser_messages().is_empty()
    and volume_marked("E 1", within: saved_catalog(tab)).condition == :worn
  look_up(tab, "Shabbat 50")
  expect legs(tab) == ["50: Not held"]
}

test "a restore that wasn't stored isn't called done, and a reload asks first" {
  tab = open_tab("/backup")
  tab.set_storage_full(true)
  tab.click("Start an empty catalog")
  tab.click("Replace")
  is_called_done = tab.is_visible("The catalog has been replaced.")
  tab.reload()
  expect (is_called_done, tab.browser_messages()) == (false, ["Leave site?"])
}

test "neither a refused change, a stored preference nor another tab's save ends the notice" {
  set_time_limit(120s)
  (tab, other) = (open_tab("/"), open_tab("/"))
  tab.set_storage_full(true)
  withdraw_spare(tab, "T 1b")
  tab.set_storage_full(false)
  tab.click("Cite in Hebrew")
  for step in ["Sets", "Edit Mikraot Gedolot", "Delete this edition", "Delete"] { tab.click(step) }
  expect tab.is_visible("It can't be deleted. Volume A 1 belongs to it.")
  expect tab.count(css(".unstored")) == 1

  // Each tab keeps its own change, and this one's next doesn't undo the other's.
  record_missing(other, "T 3", "5-6")
  theirs = saved_catalog(other)
  tab.back()
  tab.back()
  tab.click("Delete its record")
  tab.click("Delete")
  expect tab.count(css(".unstored")) == 1 and saved_catalog(tab) == theirs
  expect other.count(css(".unstored")) == 0

  tab.click("Back up these changes")
  expect json.decode<Catalog>(tab.downloads()[0].body).volumes.size == 20

  for step in ["Backup", "Load the sample", "Replace"] { tab.click(step) }
  expect tab.count(css(".unstored")) == 0 and tab.is_visible("The catalog has been replaced.")
}
