// Which of some chosen volumes can be withdrawn together, with nothing lost.
import extra/text_order
import ./catalog { Catalog }
import ./losses
import ./volumes { Volume, VolumeId }

// A volume has some chapters only there now, or else will have once those that go have gone.
pub type Reason = only_copy(chapter_count: Int) | last_copy(chapter_count: Int)

pub data Staying { volume: Volume, reason: Reason }

// Both lists are in order of shelf mark.
pub data Plan { going: List<Volume>, staying: List<Staying> }

pub fn plan(library: Catalog, chosen: Set<VolumeId>) -> Plan {
  all = library.volumes.values()
  shelved = all
    .filter(volume => chosen.has(volume.id) and not volume.is_withdrawn)
    .sorted_by(volume => text_order.sort_key(volume.shelf_mark))
  gone = spare_together(worst_first(shelved), all)
  left = all.filter(volume => not gone.has(volume.id))
  Plan {
    going: shelved.filter(volume => gone.has(volume.id)),
    staying: shelved
      .filter(volume => not gone.has(volume.id))
      .map(volume => Staying { volume, reason: reason_for(volume, all, left) }),
  }
}

// Where one of several copies has to stay, it should be the best, and then the first on the shelf.
fn worst_first(in_order: [Volume]) -> List<Volume> {
  in_order.reversed().sorted_by(volume => (volume.missing.is_empty(), volume.condition == :good))
}

// Twins are each spare only because of the other, so each is judged without those that have gone.
fn spare_together(candidates: [Volume], all: [Volume]) -> Set<VolumeId> {
  var gone = Set<VolumeId>(), left = all.map(it => it)
  for volume in candidates {
    if losses.only_copies(volume, left).is_empty() {
      gone.add(volume.id)
      left.retain(other => other.id != volume.id)
    }
  }

  gone
}

fn reason_for(volume: Volume, all: [Volume], left: [Volume]) -> Reason {
  now = losses.only_copies(volume, all)
  if not now.is_empty() { return :only_copy(now.chapter_count()) }
  :last_copy(losses.only_copies(volume, left).chapter_count())
}
