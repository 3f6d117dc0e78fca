// One of a book's named parts, as it's being typed.
import unicode
import ../rules/catalog { Refusal }
import ../rules/named_parts { Part }
import ../rules/numerals { Number }
import ../rules/works { Unit }
import ./typed

pub data PartDraft {
  key id: Int,
  english: Text = "",
  hebrew: Text = "",
  other_names: List<Text> = [],
  chapters: Text = "",
  number: Text = "",
}

pub fn PartDraft.from(id: Int, part: Part) -> PartDraft {
  Part { english, hebrew, other_names, chapters, number } = part
  written = number.map(it => "{it}") else ""
  PartDraft { id, english, hebrew, other_names, chapters: chapters.write(), number: written }
}

// `place` is its place in the form, which names it until it has a name.
pub fn PartDraft.finish(self, place: Int, unit: Unit) -> Part {
  (english, hebrew) = (unicode.trim(@english), unicode.trim(@hebrew))
  name =
    [english, hebrew].first_where(it => not it.is_empty()).map(it => "“{it}”") else "part {place}"
  Part {
    english,
    hebrew,
    other_names: @other_names,
    chapters: typed.span(@chapters, "the {unit.many} of {name}"),
    number: @chapter_number(name),
  }
}

fn PartDraft.chapter_number(self, name: Str) -> Number? {
  if @number.is_blank() { return none }
  some(numerals.read(@number) else fail Refusal {
    reason: "Give the chapter number of {name} as one number, or leave it blank.",
  })
}
