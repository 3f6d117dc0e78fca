import ../rules/sample

const library = sample.library()

test "no work's title can be taken again, in either field and however its words are joined" {
  joint = each(" ", "  ", "-", " – ", "־", "\u{a0}", "\u{200f} ")
  for _, work in library.works {
    for title in [work.english, work.hebrew].map(it => it.replace(" ", joint)) {
      for draft in [WorkDraft { english: title }, WorkDraft { hebrew: title }] {
        expect WorkDraft { ..draft, chapters: "5" }.finish(library) fails Refusal { .. }
      }
    }

    expect WorkDraft.from(work).finish(library) == work
  }
}

test "any title of any work is noticed among a new work's others, however it's written" {
  joint = each(" ", "  ", "-", "־", "\u{200f} ")
  for id, work in library.works {
    for title in work.titles() {
      written = title.upper_ascii().replace(" ", joint).replace("\u{05f4}", `"`)
      draft = WorkDraft { english: "New", other_titles: [written], chapters: "5" }
      var catalog = library
      expect draft.namesakes(library) == [id]
      expect catalog.save_work(draft.finish(library)) fails Refusal { .. }
      expect catalog.save_work(draft.finish(library), different: [id]) succeeds
    }
  }
}
