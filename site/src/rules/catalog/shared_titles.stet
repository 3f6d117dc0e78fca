// Noticing that a work would gain a title which another has.
part of catalog

// A work gains a title that another has only if it was agreed that the other is a different work.
spec fn shares_titles_only(before: Catalog, after: Catalog, agreed: [WorkId]) -> Bool {
  every id, one in after.works {
    every other_id, other in after.works {
      every title: Text {
        if id != other_id and is_called(one, title) and is_called(other, title) {
          (before.works.get(id) is some(earlier) and is_called(earlier, title))
            or agreed.has(other_id)
        }
      }
    }
  }
}

spec fn is_called(work: Work, title: Text) -> Bool {
  title != ""
    and (title == spelling.plainly(work.english)
      or title == spelling.plainly(work.hebrew)
      or work.other_titles.any(other => title == spelling.plainly(other)))
}

// The other works that have a title which the work with this id would gain by having these, which
// come from `titles.plain`.
pub fn Catalog.namesakes(self, id: WorkId, plain: [Text]) -> List<WorkId> {
  claim every other_id: WorkId {
    result.has(other_id)
      == (other_id != id
        and @works.get(other_id) is some(other)
        and @titles_gained(id, plain).any(title => is_called(other, title)))
  }

  gained = @titles_gained(id, plain)
  if gained.is_empty() { return [] }
  @works.keys().filter(other => other != id and has_any_of(@works[other], gained))
}

fn Catalog.titles_gained(self, id: WorkId, plain: [Text]) -> List<Text> {
  claim every title: Text {
    result.has(title)
      == (plain.has(title) and not (@works.get(id) is some(before) and is_called(before, title)))
  }

  had = if @works.get(id) is some(before) { before.plain_titles() } else { [] }
  plain.filter(title => not had.has(title))
}

fn has_any_of(work: Work, wanted: [Text]) -> Bool {
  claim result == wanted.any(title => is_called(work, title))

  own = work.plain_titles()
  wanted.any(title => own.has(title))
}
