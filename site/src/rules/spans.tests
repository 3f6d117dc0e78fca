test "a span is read from either script, or from both" {
  for text in ["12-15", "12 – 15", "יב-טו", "י\u{05f4}ב־ט\u{05f4}ו", "יב-15"] {
    expect read(text) == Span { first: 12, last: 15 }
  }

  expect read("ט") == Span.single(9)
}

test "a span has to run forward, by value" {
  expect read("9-10") is not none
  expect read("יד-טו") is not none
  for text in ["10-9", "טו-יד", "", "-", "3-", "-3", "1-2-3", "1,2"] { expect read(text) is none }
}

test "a span reads back as it's written" (span: Span, script: Script) {
  expect read(span.write(script)) == span
}

test "runs are joined and in order" {
  runs = Span { first: 2, last: 12 }.runs_where(number => number is 1..=3 | 5 | 9..=20)
  expect write_all(runs) == "2–3, 5, 9–12"
  expect write_all(runs, :hebrew) == "ב–ג, ה, ט–יב"
}

test "spans that overlap or touch are merged" {
  typed = ["ק-קי", "9-12", "יג", "ב", "10-11"]
  expect write_all(merged(typed.filter_map(text => read(text)))) == "2, 9–13, 100–110"
}
