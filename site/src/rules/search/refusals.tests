import ./asking { complaint, offered }

test "a range that's impossible is refused, with the reason" {
  expect offered("Genesis 49-51").is_empty() and offered("Genesis 15-12").is_empty()
  expect complaint("Rashi on Genesis 49-51") == "Genesis has only chapters 1–50."
  expect complaint("Berakhot 1") == "Berakhot has only dapim 2–64."
}

test "a guess's limits aren't given above other guesses" {
  expect offered("Rashi 58").size == 4 and complaint("Rashi 58") is none
}

test "if neither the daf nor the chapter exists, the reason is given" {
  expect complaint("שבת ר, א") == "Shabbat has only dapim 2–157."
  expect complaint("שבת פרק ז, א") == "Chapter 7 isn't recorded. Shabbat goes by dapim, 2–157."
}
