import ../rules/sample

const library = sample.library()

test "no work's title can be taken again, in either field and however its words are joined" {
  joint = each(" ", "  ", "-", " – ", "־", "\u{a0}", "\u{200f} ")
  for _, work in library.works {
    for title in [work.english, work.hebrew].map(it => it.replace(" ", joint)) {
      for draft in [WorkDraft { english: title }, WorkDraft { hebrew: title }] {
        expect WorkDraft { ..draft, chapters: "5" }.finish(library) fails Refusal { .. }
      }
    }

    expect WorkDraft.from(work).finish(library) == work
  }
}
