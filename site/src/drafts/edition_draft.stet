// An edition, as it's being typed.
import ../rules/catalog { Catalog, Refusal, new_id }
import ../rules/editions { Edition }
import ../rules/numerals
import ../rules/volumes { Contents, EditionId }
import ./row_draft { RowDraft }
import ./stale
import ./typed

pub data EditionDraft {
  id: EditionId = EditionId(new_id),
  title: Text = "",
  hebrew_title: Text = "",
  imprint: Text = "",
  volume_count: Text = "1",
  rows: List<RowDraft> = [],
}

pub fn EditionDraft.from(edition: Edition) -> EditionDraft {
  Edition { id, title, hebrew_title, imprint, volume_count, contents } = edition
  rows = List.filled_by(contents.size, i => RowDraft.from(i, contents[i]))
  EditionDraft { id, title, hebrew_title, imprint, volume_count: "{volume_count}", rows }
}

pub fn EditionDraft.check_current(self, library: Catalog) {
  if library.editions.get(@id) is some(edition) { stale.check(self, EditionDraft.from(edition)) }
}

pub fn EditionDraft.finish(self, library: Catalog) -> Edition {
  title = typed.required(@title, "a title")
  volume_count = numerals.read(@volume_count)
    else fail Refusal { reason: "Give the number of volumes in a complete set." }

  var contents = List<Contents>()
  for i, row in @rows { contents.push(row.contents("section {i + 1}", library)) }
  Edition {
    id: @id,
    title,
    hebrew_title: @hebrew_title.trim(),
    imprint: @imprint.trim(),
    volume_count,
    contents,
  }
}
