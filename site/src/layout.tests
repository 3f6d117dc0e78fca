import test_tabs { css, open_tab }
import ./steps { legs, look_up, withdraw_spare }

with test_tabs

const screens: [Str] = [
  "/",
  "/?work=14&book=1&range=1-50",
  "/sets",
  "/sets/19/edit",
  "/volumes",
  "/volumes/20",
  "/volumes/20/edit",
  "/works",
  "/works/12",
  "/works/12/edit",
  "/backup",
]

test "every screen fits a phone" {
  set_time_limit(120s)
  tab = open_tab("/")
  tab.resize(360, 740)
  for address in screens {
    tab.visit(address)
    expect tab.count(css("h1")) == 1 and tab.count(css("main > .empty")) == 0
    expect not tab.overflows_horizontally(css("html"))
  }
}

test "clicking and typing at random breaks nothing" {
  set_time_limit(5m)
  tab = open_tab(screens[each(0..screens.size)])
  tab.run_random_steps(30)
}

test "a change that the browser can't keep is reported" {
  tab = open_tab("/")
  tab.set_storage_full(true)
  withdraw_spare(tab, "T 1b")
  expect tab.texts(css("#notices")) == ["Your changes couldn't be saved on this device. Dismiss"]
}
