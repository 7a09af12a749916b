// Why the four faces' patches, one after another, are the patches of the whole layout.
part of survey

// Taps in reading order are the south face's, and then the east's, the north's and the west's.
proof fn splits_by_face(taps: [Tap]) {
  require in_reading_order(taps)
  claim taps
    == on_face(taps, :south) + on_face(taps, :east) + on_face(taps, :north) + on_face(taps, :west)

  if taps.last() is some(last) {
    earlier = taps[..taps.size - 1]
    splits_by_face(earlier)
  }
}

// One face's patches count toward that face's area, and no other's.
proof fn counts_once(patches: [Patch], own: Face, layout: Layout) {
  require describe(patches, on_face(layout.taps, own), layout)
  claim every face: Face {
    area_on(patches, face) == if face == own { patches.sum(patch => patch.area) } else { 0 }
  }

  prove every patch in patches { patch.tap.spot.face == own }
}

proof fn faces_join(layout: Layout, south: [Patch], east: [Patch], north: [Patch], west: [Patch]) {
  require describe(south, on_face(layout.taps, :south), layout)
  require describe(east, on_face(layout.taps, :east), layout)
  require describe(north, on_face(layout.taps, :north), layout)
  require describe(west, on_face(layout.taps, :west), layout)

  spec joined = south + east + north + west
  claim describe(joined, layout.taps, layout)
  claim area_on(joined, :south) == south.sum(patch => patch.area)
  claim area_on(joined, :east) == east.sum(patch => patch.area)
  claim area_on(joined, :north) == north.sum(patch => patch.area)
  claim area_on(joined, :west) == west.sum(patch => patch.area)

  splits_by_face(layout.taps)
  counts_once(south, :south, layout)
  counts_once(east, :east, layout)
  counts_once(north, :north, layout)
  counts_once(west, :west, layout)
}

proof fn faces_have_same_spots(a: [Tap], b: [Tap], face: Face) {
  require have_same_spots(a, b)
  claim have_same_spots(on_face(a, face), on_face(b, face))

  if a.size > 0 {
    faces_have_same_spots(a[..a.size - 1], b[..b.size - 1], face)
  }
}
