import sim
import ../rules/fixtures { Sketch, catalog_of }

test "a volume that's opened for editing and saved at once is as it was" (sketches: [Sketch; 2]) {
  library = catalog_of(fixtures.sketched_volumes(sketches))
  var edited = copy library
  for _, volume in library.volumes {
    _ = edited.save_volume(VolumeDraft.from(volume).finish(library))
  }

  expect edited == library
}

test "whatever spaces and unseen characters a mark is typed with, it's saved as it looks" (_: Int) {
  library = fixtures.catalog_of_copies(["V 1"])
  [first, second, third] = List.filled_by(3, _ => {
    sim.one_of<Text>(["", " ", "\t", "\u{a0}", "\u{200e}", "\u{200f}", "\u{202b}", "\u{feff}"])
  }) else panic("there are three")

  draft = VolumeDraft.copy_of(library.volumes.values()[0])
  spaced = VolumeDraft { ..draft, shelf_mark: "{first}V{second} {third}1{first}" }
  expect spaced.finish(library).shelf_mark == "V 1"
  expect VolumeDraft { ..draft, shelf_mark: first + second }.finish(library) fails Refusal { .. }
}
