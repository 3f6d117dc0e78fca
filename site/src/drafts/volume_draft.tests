import ../rules/fixtures { Sketch, catalog_of }

test "a volume that's opened for editing and saved at once is as it was" (sketches: [Sketch; 2]) {
  library = catalog_of(fixtures.sketched_volumes(sketches))
  var edited = copy library
  for _, volume in library.volumes {
    _ = edited.save_volume(VolumeDraft.from(volume).finish(library))
  }

  expect edited == library
}
