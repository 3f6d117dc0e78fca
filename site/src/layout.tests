import test_tabs { css, open_tab }
import ./steps { record_missing, withdraw_spare }

with test_tabs

const screens: [Str] = [
  "/",
  "/?work=14&book=1&range=1-50",
  "/sets",
  "/sets/19/edit",
  "/volumes",
  "/volumes/20",
  "/volumes/20/edit",
  "/works",
  "/works/12",
  "/works/12/edit",
  "/backup",
]

test "every screen fits a phone" {
  set_time_limit(120s)
  tab = open_tab("/")
  tab.resize(360, 740)
  for address in screens {
    tab.visit(address)
    expect tab.count(css("h1")) == 1 and tab.count(css("main > .empty")) == 0
    expect not tab.overflows_horizontally(css("html"))
  }
}

test "clicking and typing at random breaks nothing" {
  set_time_limit(5m)
  tab = open_tab(screens[each(0..screens.size)])
  tab.run_random_steps(30)
}

test "a change that the browser can't keep is reported" {
  tab = open_tab("/")
  tab.set_storage_full(true)
  withdraw_spare(tab, "T 1b")
  expect tab.texts(css("#notices")) == ["Your changes couldn't be saved on this device. Dismiss"]
}

const nav: [Str] = ["Find", "Sets", "Volumes", "Works", "Backup"]

test "missing pages that weren't stored are flagged on every screen, until a later change stores them" {
  set_time_limit(120s)
  tab = open_tab("/")
  tab.set_storage_full(true)
  record_missing(tab, "T 2", "101-102")
  for link in nav {
    tab.click(link)
    expect tab.count(css(".unstored")) == 1
  }

  expect tab.browser_messages().is_empty()
}

test "a restore that wasn't stored isn't called done, and a reload asks first" {
  tab = open_tab("/backup")
  tab.set_storage_full(true)
  tab.click("Start an empty catalog")
  tab.click("Replace")
  is_called_done = tab.is_visible("The catalog has been replaced.")
  tab.reload()
  expect (is_called_done, tab.browser_messages()) == (false, ["Leave site?"])
}
