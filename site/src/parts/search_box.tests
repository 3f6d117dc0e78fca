import test_tabs { BrowserTab, css, open_tab, role }

with test_tabs

fn ask(tab: BrowserTab, request: Str, by_enter: Bool) {
  tab.type("Passage", request)
  if by_enter { tab.press_in("Passage", "enter") } else { tab.click("Look up") }
}

test "a request that only resembles a title opens nothing" {
  tab = open_tab("/")
  ask(tab, each("Ezra 3", "Ibn Ezra on Ezra 3", "בראשית ס", "רשי נח"), by_enter: each(false, true))
  expect tab.address() == "/" and tab.count(css(".answer")) == 0
}
