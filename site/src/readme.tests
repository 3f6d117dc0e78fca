import test_tabs { css, open_tab }
import ./steps { legs, look_up }

test "the example in README.md runs as it's shown" with test_tabs {
  set_time_limit(120s)
  tab = open_tab("/")
  for request in [`רמב"ן בראשית י-מה`, "Ramban on Genesis 10-45"] {
    look_up(tab, request)
    expect tab.texts(css("h1, .verdict"))
      == ["Ramban on Genesis 10–45", "The library has all of this, in 2 volumes."]
    expect legs(tab) == ["10–39: C 1", "40–45: A 1"]
    expect tab.texts(css(".leg p"))
      == ["The main text, within pp. 1–500", "In the margins of Genesis, within pp. 1–500"]
  }

  for step in ["Volumes", "C 1", "Withdraw…"] { tab.click(step) }
  expect tab.texts(css("dialog p, dialog li")) == [
    "This is the only copy of these passages. The library would no longer hold:",
    "Ramban on Genesis 12–14 No longer whole: Lech Lecha",
  ]

  for step in ["I accept the loss of these passages", "Withdraw"] { tab.click(step) }
  look_up(tab, "Ramban on Genesis 10-45")
  expect legs(tab) == ["10–11: A 1", "12–14: Not held", "15–45: A 1"]

  for step in ["Volumes", "C 1", "Put it back"] { tab.click(step) }
  look_up(tab, "Ramban on Genesis 10-45")
  expect legs(tab) == ["10–39: C 1", "40–45: A 1"]
}
