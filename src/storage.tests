import system { FakeDisk }
import ./helpers { Sketch, at, layout_of }

with Fs, Disk, FileInfo, FileControl = FakeDisk.new()

test "a saved layout opens as it was" (sketch: Sketch) {
  run_as_written()
  var storage = Storage.open("tower.json")
  storage.save("tower.json", sketch.layout())
  expect Storage.open("tower.json").saved == sketch.layout()
}

// The save that failed may have gone through. Its bytes aren't somebody else's, and going back to
// the earlier layout, as undo does, has to be saved too.
test "a save that fails doesn't get in the way of the next one" {
  (first, second) = (layout_of([at(:south, 5, 5)]), layout_of([at(:east, 5, 5)]))
  last = each(first, second, Layout.new())
  var storage = Storage.open("tower.json")
  storage.save("tower.json", first)
  simulate(() => storage.save("tower.json", second) catch _ {})

  storage.save("tower.json", last)
  expect Storage.open("tower.json").saved == last
}
