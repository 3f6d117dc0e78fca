// A volume's description, as it's being typed.
import ../rules/catalog { Catalog, Refusal, new_id }
import ../rules/spans
import ../rules/spelling
import ../rules/volumes { Condition, EditionId, Section, Volume, VolumeId }
import ./row_draft { RowDraft }
import ./stale
import ./typed

pub data VolumeDraft {
  id: VolumeId = VolumeId(new_id),
  shelf_mark: Text = "",
  edition: Int? = none,
  numbers: Text = "1",
  condition: Condition = :good,
  rows: List<RowDraft> = [RowDraft { id: 0 }],
}

pub fn VolumeDraft.from(volume: Volume) -> VolumeDraft {
  sections = volume.sections
  VolumeDraft {
    id: volume.id,
    shelf_mark: volume.shelf_mark,
    edition: Int(volume.edition),
    numbers: volume.numbers.write(),
    condition: volume.condition,
    rows: List.filled_by(sections.size, i => {
      RowDraft.from(i, sections[i].contents, pages: sections[i].pages.write())
    }),
  }
}

// Another copy has the same contents, and none of the first one's wear.
pub fn VolumeDraft.copy_of(volume: Volume) -> VolumeDraft {
  VolumeDraft { ..VolumeDraft.from(volume), id: VolumeId(new_id), shelf_mark: "", condition: :good }
}

pub fn VolumeDraft.check_current(self, library: Catalog) {
  if library.volumes.get(@id) is some(volume) { stale.check(self, VolumeDraft.from(volume)) }
}

pub fn VolumeDraft.finish(self, library: Catalog) -> Volume {
  claim if succeeds { result.id == @id and result.sections.size == @rows.size }
  claim if succeeds {
    every i, row in @rows {
      row.describes(result.sections[i].contents)
        and spans.read(row.pages) == result.sections[i].pages
    }
  }

  shelf_mark = typed.required(spelling.as_seen(@shelf_mark), "a shelf mark")
  edition = EditionId(@edition else fail Refusal { reason: "Choose an edition." })
  numbers = typed.span(@numbers, "its place in the set")
  var sections = List<Section>()
  for i, row in @rows { sections.push(row.section("section {i + 1}", library)) }
  Volume { id: @id, shelf_mark, edition, numbers, condition: @condition, sections }
}
