// Unbroken runs of chapters, pages or volumes.
import json { Json }
import ./numerals { Number, Script }

// Both ends are included.
pub data Span { first: Number, last: Number } where first <= last
pub Span is Json

pub fn Span.single(number: Number) -> Span { Span { first: number, last: number } }

pub fn Span.count(self) -> Int { @last - @first + 1 }

pub fn Span.has(self, number: Int) -> Bool { @first <= number <= @last }

pub fn Span.includes(self, other: Span) -> Bool { @first <= other.first and other.last <= @last }

pub fn Span.overlaps(self, other: Span) -> Bool { @first <= other.last and other.first <= @last }

// The shortest span that includes both.
pub fn Span.joined_to(self, other: Span) -> Span {
  Span { first: min(@first, other.first), last: max(@last, other.last) }
}

// Gathers the numbers that pass a test into the fewest spans, in rising order.
pub fn Span.runs_where(self, passes: pure fn(Int) -> Bool) -> List<Span> {
  claim every number: Int {
    result.any(run => run.has(number)) == (@has(number) and passes(number))
  }

  claim every i in 1..result.size { result[i - 1].last + 1 < result[i].first }

  var runs = List<Span>()
  for number in @first..=@last {
    if not passes(number) { continue }
    if runs.last() is some(run) and run.last + 1 == number {
      runs[runs.size - 1] = Span { first: run.first, last: number }
    } else {
      runs.push(Span.single(number))
    }
  }

  runs
}

// The same numbers in the fewest spans, in rising order.
pub fn merged(spans: [Span]) -> List<Span> {
  claim every number: Int {
    result.any(run => run.has(number)) == spans.any(span => span.has(number))
  }

  claim every i in 1..result.size { result[i - 1].last + 1 < result[i].first }

  first = spans.map(span => span.first).min() else return []
  last = spans.map(span => span.last).max() else return []
  Span { first, last }.runs_where(number => spans.any(span => span.has(number)))
}

pub fn Span.write(self, script: Script = :english) -> Text {
  first = numerals.write(@first, script)
  if @first == @last { first } else { "{first}–{numerals.write(@last, script)}" }
}

pub fn write_all(spans: [Span], script: Script = :english) -> Text {
  spans.map(span => span.write(script)).join(", ")
}

// Reads "12", "12-15" or "יב–טו".
pub fn read(text: Str) -> Span? {
  dashed = with_plain_dashes(text)
  (start, end) = dashed.cut('-')
  first = try numerals.read(start)
  last = try numerals.read(end else start)
  if first <= last { Span { first, last } } else { none }
}

pub fn with_plain_dashes(text: Str) -> Text {
  text.replace("–", "-").replace("—", "-").replace("־", "-")
}

pub proof fn reads_back(span: Span, script: Script) {
  claim read(span.write(script: script)) == span

  numerals.reads_back(span.first, script)
  numerals.reads_back(span.last, script)
  dashes_between(numerals.write(span.first, script), numerals.write(span.last, script))
}

proof fn dashes_between(first: Str, last: Str) {
  require numerals.has_numeral_bytes(first) and numerals.has_numeral_bytes(last)
  claim with_plain_dashes(first) == first and first.cut('-') == (first, none)
  claim every text: Str {
    if text == "{first}–{last}" { with_plain_dashes(text) == "{first}-{last}" }
  }

  claim "{first}-{last}".cut('-') == (first, some(last))

  prove last.bytes.find_bytes("–") is none
  prove appears_at("{first}–{last}", "–", first.size)
  prove "{first}–{last}".bytes.find_bytes("–") == first.size
  prove "{first}-{last}".bytes.find_bytes("־") is none
}
