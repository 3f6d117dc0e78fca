test "numbers are written as printers write them" {
  expect write(1, :hebrew) == "א"
  expect write(10, :hebrew) == "י"
  expect write(15, :hebrew) == "טו"
  expect write(116, :hebrew) == "קטז"
  expect write(119, :hebrew) == "קיט"
  expect write(400, :hebrew) == "ת"
  expect write(697, :hebrew) == "תרצז"
  expect write(999, :hebrew) == "תתקצט"
  expect write(697, :english) == "697"
}

test "every number reads back from both scripts" {
  for number in 1..=9999 {
    for script in Script.all { expect read(write(number, script)) == number }
  }
}

test "marks, final letters and printers' spellings are read" {
  expect read("ט\u{05f4}ו") == 15
  expect read(`קי"ט`) == 119
  expect read(" ג׳ ") == 3
  expect read("תש\u{05f4}ך") == 720
  expect read("רח\u{05f4}צ") == 298
  expect read("שדמ") == 344
}

test "a word isn't a number" {
  for text in [
    "",
    "\u{05f4}",
    "שמות",
    "רות",
    "אב",
    "יי",
    "0",
    "-3",
    "10000",
    "1א",
    "x",
    "9".repeat(30),
  ] {
    expect read(text) is none
  }
}

test "chapters sort by value, whichever way they're written" {
  chapters = ["ק", "טו", "9", "י", "100", "ב", "יד", "12", "ער", "צ"]
  expect chapters.sorted_by(text => read(text) else 0)
    == ["ב", "9", "י", "12", "יד", "טו", "צ", "ק", "100", "ער"]
}
