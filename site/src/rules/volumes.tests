import ./fixtures {
  exodus, genesis, genesis_text, lacuna, rashi, rashi_on_genesis, section, span, volume,
}
import ./spans

fn held(book: Volume, source: Source = genesis_text) -> Text {
  spans.write_all(span(1, 60).runs_where(chapter => book.holds(source, chapter)))
}

test "a commentary isn't held because its base text is, nor the other way round" {
  plain = volume(1, [section(span(1, 50))])
  expect held(plain) == "1–50" and held(plain, source: rashi_on_genesis) == ""

  by_itself = volume(2, [section(span(1, 50), main: rashi)])
  expect held(by_itself) == "" and held(by_itself, source: rashi_on_genesis) == "1–50"
  expect held(by_itself, source: Source { work: rashi, book: exodus }) == ""
}

test "a commentary in the margins is held only as far as it's printed" {
  book = volume(1, [section(span(1, 20), margins: [rashi]), section(span(21, 50))])
  expect held(book) == "1–50"
  expect held(book, source: rashi_on_genesis) == "1–20"
}

test "missing pages take the margins with them" {
  torn = lacuna(span(115, 134), before: 12, after: 14)
  book = volume(1, [section(span(1, 50), margins: [rashi])], missing: [torn])
  expect held(book) == "1–11, 15–50"
  expect held(book, source: rashi_on_genesis) == "1–11, 15–50"
}

fn held_without(torn: Lacuna) -> Text {
  held(volume(1, [section(span(1, 20)), section(span(21, 50))], missing: [torn]))
}

test "without sound landmarks, the worst is assumed" {
  expect held_without(lacuna(span(115, 134))) == "21–50"
  expect held_without(lacuna(span(115, 134), before: 12)) == "1–11, 21–50"
  expect held_without(lacuna(span(115, 134), after: 14)) == "15–50"
  expect held_without(lacuna(span(115, 134), before: 14, after: 12)) == "21–50"
  expect held_without(lacuna(span(115, 134), before: 40, after: 41)) == "21–50"
}

test "missing pages may cross sections, or miss them all" {
  expect held_without(lacuna(span(195, 215), before: 20, after: 22)) == "1–19, 23–50"
  expect held_without(lacuna(span(1, 200), before: 5, after: 6)) == "21–50"
  expect held_without(lacuna(span(501, 510))) == "1–50"
}

test "pages that cross from a text to its commentary take the end of one and the start of the other" {
  commentary = Section { ..section(span(1, 50), main: rashi), pages: span(501, 1000) }
  torn = lacuna(span(115, 634), before: 12, after: 14)
  book = volume(1, [section(span(1, 50)), commentary], missing: [torn])
  expect held(book) == "1–11" and held(book, source: rashi_on_genesis) == "15–50"
}

test "a section with no pages left holds nothing, even if its landmarks disagree" {
  halves = [lacuna(span(1, 250), after: 12), lacuna(span(251, 500), before: 25)]
  expect held(volume(1, [section(span(1, 50))], missing: halves)) == ""
}

test "a withdrawn volume holds nothing" {
  expect held(Volume { ..volume(1, [section(span(1, 50))]), is_withdrawn: true }) == ""
}

type Page = Int where 1 <= it <= 30

// `turns` lays out a real book, by saying of each page whether a new chapter begins on it.
test "in a real book, no chapter with a missing page is held" (
  turns: [Bool; 30],
  from: Page,
  to: Page,
) {
  torn = span(min(from, to), max(from, to))
  chapter_on = List.filled_by(31, page => 1 + turns[..page].count(turn => turn))
  chapters = span(chapter_on[1], chapter_on[30])
  whole = Section {
    contents: Contents { book: genesis, chapters, main: genesis },
    pages: span(1, 30),
  }

  (before, after) = (chapter_on[max(torn.first - 1, 1)], chapter_on[min(torn.last + 1, 30)])
  book = volume(1, [whole], missing: [lacuna(torn, before: before, after: after)])

  for page in 1..=30 {
    chapter = chapter_on[page]
    if torn.has(page) { expect not book.holds(genesis_text, chapter) }
    if chapter < before or chapter > after { expect book.holds(genesis_text, chapter) }
  }
}

// Here a chapter begins in the middle of its page, so the sections on either side both list it.
test "however a real book is divided into sections, no chapter with a missing page is held" (
  turns: [Bool; 30],
  divisions: [Page; 3],
  from: Page,
  to: Page,
) {
  torn = span(min(from, to), max(from, to))
  chapter_after = List.filled_by(31, page => 1 + turns[..page].count(turn => turn))
  ends = lists.without_repeats((divisions[..] + [30]).sorted())
  sections = List.filled_by(ends.size, i => {
    pages = span(if i == 0 { 1 } else { ends[i - 1] + 1 }, ends[i])
    Section { ..section(span(chapter_after[pages.first - 1], chapter_after[pages.last])), pages }
  })

  (before, after) = (chapter_after[torn.first - 1], chapter_after[torn.last])
  book = volume(1, sections, missing: [lacuna(torn, before: before, after: after)])
  for chapter in 1..=chapter_after[30] {
    expect book.holds(genesis_text, chapter) == (chapter < before or chapter > after)
  }
}
