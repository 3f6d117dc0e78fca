// The named parts of a book, such as its parashot, a tractate's chapters or a code's headings.
import json { Json }
import ./numerals { Number, Script }
import ./spans { Span }
import ./spelling { plainly }
import ./titles
import ./works { Work }

pub data Part {
  english: Text = "",
  hebrew: Text = "",
  other_names: List<Text> = [],
  // In the book's own numbering, so a tractate's parts have dapim here.
  chapters: Span,
  // Which of a tractate's chapters it is.
  number: Number? = none,
}

pub Part is Json

pub fn Part.name(self, script: Script) -> Text { titles.shown(@english, @hebrew, script) }

pub fn Part.names(self) -> List<Text> { titles.listed(@english, @hebrew, @other_names) }

// Its names, as they're compared.
pub fn Part.plain_names(self) -> List<Text> {
  claim every name: Text { result.has(name) == @is_called(name) }

  titles.plain(@english, @hebrew, @other_names)
}

pub spec fn Part.is_called(self, name: Text) -> Bool {
  name != ""
    and (name == plainly(@english)
      or name == plainly(@hebrew)
      or @other_names.any(other => name == plainly(other)))
}

// What a link calls it. No other part of its book has the same.
pub fn Part.key(self) -> Text {
  claim if plainly(@english) != "" or plainly(@hebrew) != "" { @is_called(result) }

  @plain_names().first() else ""
}

// A book's parts are in this order. Two of a tractate's chapters may be on the very same daf.
pub fn Part.position(self) -> (Int, Int, Int) { (@chapters.first, @chapters.last, @number else 0) }

pub fn in_order(parts: [Part]) -> List<Part> {
  claim is_permutation(result, parts)
  claim every i in 1..result.size { result[i - 1].chapters.first <= result[i].chapters.first }

  parts.sorted_by(part => part.position())
}

// Two parts of a book and all that's between them. They may be the same one.
pub data Stretch { first: Part, last: Part }

pub fn Stretch.single(part: Part) -> Stretch { Stretch { first: part, last: part } }

// It's none if they're in the wrong order.
pub fn Stretch.between(first: Part, last: Part) -> Stretch? {
  if first.position() <= last.position() { Stretch { first, last } } else { none }
}

pub fn Stretch.chapters(self) -> Span {
  claim result.first == min(@first.chapters.first, @last.chapters.first)
  claim result.last == max(@first.chapters.last, @last.chapters.last)

  @first.chapters.joined_to(@last.chapters)
}

pub fn Stretch.name(self, script: Script) -> Text {
  if @first == @last { @first.name(script) } else { "{@first.name(script)} – {@last.name(script)}" }
}

pub fn find(parts: [Part], first_key: Text, last_key: Text) -> Stretch? {
  claim if result is some(found) {
    parts.has(found.first)
      and found.first.is_called(first_key)
      and parts.has(found.last)
      and found.last.is_called(last_key)
  }

  claim every first in parts {
    every last in parts {
      if have_own_names(parts) and first.is_called(first_key) and last.is_called(last_key) {
        result == Stretch.between(first, last)
      }
    }
  }

  if first_key.is_empty() { return none }
  first = try parts.first_where(part => part.plain_names().has(first_key))
  last = try parts.first_where(part => part.plain_names().has(last_key))
  Stretch.between(first, last)
}

pub spec fn are_sound(work: Work) -> Bool {
  (every part in work.parts { belongs_in(part, work) })
    and have_own_names(work.parts)
    and have_rising_numbers(work.parts)
}

spec fn belongs_in(part: Part, work: Work) -> Bool {
  work.kind is :book(unit, all)
    and all.first <= part.chapters.first
    and part.chapters.last <= all.last
    and (part.number is none or unit == :daf)
    and (plainly(part.english) != "" or plainly(part.hebrew) != "")
}

spec fn have_own_names(parts: [Part]) -> Bool {
  every later in 0..parts.size {
    every earlier in 0..later {
      every name: Text {
        not (parts[earlier].is_called(name) and parts[later].is_called(name))
      }
    }
  }
}

spec fn have_rising_numbers(parts: [Part]) -> Bool {
  every later in 0..parts.size {
    every earlier in 0..later {
      (one, other) = (parts[earlier], parts[later])
      if one.number is some(ones) and other.number is some(others) {
        (ones < others and one.chapters.last <= other.chapters.first)
          or (others < ones and other.chapters.last <= one.chapters.first)
      }
    }
  }
}

// The first rule that a work's parts break, in a sentence that names the part.
pub fn fault_in(work: Work) -> Text? {
  claim (result is none) == are_sound(work)

  for at, part in work.parts {
    if plainly(part.english).is_empty() and plainly(part.hebrew).is_empty() {
      return "Part {at + 1} needs a name in English or in Hebrew."
    }

    if placement_fault(part, work) is some(fault) { return "{part.called()} {fault}" }
  }

  shared_name(work.parts) else misnumbering(work.parts)
}

fn Part.called(self) -> Text { "The part “{@name(:english)}”" }

fn placement_fault(part: Part, work: Work) -> Text? {
  all = work.chapters() else return "is in a commentary, which follows its books' parts."
  if not all.includes(part.chapters) { return "is on {part.chapters.write()}, but {work.limits()}" }

  if part.number is none or work.unit() == :daf { return none }
  "has a chapter number, but {work.numbering()}"
}

fn shared_name(parts: [Part]) -> Text? {
  claim (result is none) == have_own_names(parts)

  var owners = Map<Text, Int>()
  for at, part in parts {
    invariant every name: Text {
      owners.has(name) == (any i in 0..at { parts[i].is_called(name) })
    }

    invariant every _, owner in owners { 0 <= owner < at }
    invariant have_own_names(parts[..at])

    names = part.plain_names()
    if names.first_where(name => owners.has(name)) is some(taken) {
      return "{part.called()} shares a name with “{parts[owners[taken]].name(:english)}”."
    }

    for name in names { owners[name] = at }
  }

  none
}

fn misnumbering(parts: [Part]) -> Text? {
  claim (result is none) == have_rising_numbers(parts)

  for at, part in parts {
    number = part.number else continue
    other = parts[..at].first_where(it => not keep_their_order(it, part)) else continue
    if other.number == number {
      return "{part.called()} is chapter {number}, and so is “{other.name(:english)}”."
    }

    return "{part.called()} is chapter {number}, on {part.chapters.write()}, which is out of order with “{other.name(:english)}”, on {other.chapters.write()}."
  }

  none
}

// A chapter may begin on the daf where the one before it ends.
fn keep_their_order(one: Part, other: Part) -> Bool {
  (some(ones), some(others)) = (one.number, other.number) else return true
  (lower, higher) = if ones < others {
    (one.chapters, other.chapters)
  } else {
    (other.chapters, one.chapters)
  }

  ones != others and lower.last <= higher.first
}
