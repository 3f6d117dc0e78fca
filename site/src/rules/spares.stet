// Which of some chosen volumes can be withdrawn together, with nothing lost.
import extra/text_order
import ./catalog { Catalog }
import ./losses { is_covered }
import ./volumes { Volume, VolumeId }

// A volume has some chapters only there now, or else will have once those that go have gone.
pub type Reason = only_copy(chapter_count: Int) | last_copy(chapter_count: Int)

pub data Staying { volume: Volume, reason: Reason }

// Both lists are in order of shelf mark.
pub data Plan { going: List<Volume>, staying: List<Staying> }

pub fn plan(library: Catalog, chosen: Set<VolumeId>) -> Plan {
  // Each chosen volume that's on the shelf is in just one list, and no other is in either.
  claim every volume: Volume {
    spec is_offered =
      library.volumes.get(volume.id) == volume and chosen.has(volume.id) and not volume.is_withdrawn
    spec stays = result.staying.any(it => it.volume == volume)
    if is_offered {
      result.going.has(volume) != stays
    } else {
      not result.going.has(volume) and not stays
    }
  }

  // Those that go lose nothing between them, so `withdraw_spares` takes them. None that stays could
  // go with them.
  claim every volume in result.going { is_covered(volume, library.left_without(result.going)) }
  claim every it in result.staying {
    not is_covered(it.volume, library.left_without(result.going))
  }

  all = library.volumes.values()
  shelved = all
    .filter(volume => chosen.has(volume.id) and not volume.is_withdrawn)
    .sorted_by(volume => text_order.sort_key(volume.shelf_mark))
  (gone, left) = spare_together(worst_first(shelved), all)
  going = shelved.filter(volume => gone.has(volume.id))
  prove every id, other in library.volumes { all.has(other) and going.has(other) == gone.has(id) }
  proof losses.same_volumes_cover_alike(left, library.left_without(going))
  Plan {
    going,
    staying: shelved
      .filter(volume => not gone.has(volume.id))
      .map(volume => Staying { volume, reason: reason_for(volume, all, left) }),
  }
}

// Where one of several copies has to stay, it should be the best, and then the first on the shelf.
fn worst_first(in_order: [Volume]) -> List<Volume> {
  claim every volume: Volume { result.has(volume) == in_order.has(volume) }

  in_order.reversed().sorted_by(volume => (volume.missing.is_empty(), volume.condition == :good))
}

// Twins are each spare only because of the other, so each is judged without those that have gone.
// It gives those that go, and all that are left.
fn spare_together(candidates: [Volume], all: [Volume]) -> (Set<VolumeId>, List<Volume>) {
  proved require every volume in candidates { all.has(volume) }
  proved require every one in all {
    every other in all { one.id != other.id or one == other }
  }

  claim every id in result.0 { candidates.any(it => it.id == id) }
  claim every other: Volume {
    result.1.has(other) == (all.has(other) and not result.0.has(other.id))
  }

  claim every volume in candidates { result.0.has(volume.id) == is_covered(volume, result.1) }

  var gone = Set<VolumeId>(), left = all.map(it => it)
  for done, volume in candidates {
    invariant every other: Volume {
      left.has(other) == (all.has(other) and not gone.has(other.id))
    }

    invariant every id in gone { candidates[..done].any(it => it.id == id) }
    invariant every earlier in candidates[..done] {
      gone.has(earlier.id) == is_covered(earlier, left)
    }

    if losses.is_spare(volume, left) {
      gone.add(volume.id)
      left.retain(other => other.id != volume.id)
    }
  }

  (gone, left)
}

fn reason_for(volume: Volume, all: [Volume], left: [Volume]) -> Reason {
  now = losses.only_copies(volume, all)
  if not now.is_empty() { return :only_copy(now.chapter_count()) }
  :last_copy(losses.only_copies(volume, left).chapter_count())
}
