import system { FakeDisk }
import ./helpers { Sketch, Small, at, layout_of }

with Fs, Disk, FileInfo, FileControl = FakeDisk.new()

test "a saved layout opens as it was" (sketch: Sketch) {
  run_as_written()
  var storage = Storage.open("tower.json")
  storage.save("tower.json", sketch.layout())
  expect Storage.open("tower.json").saved == sketch.layout()
}

// The save that failed may have gone through. Its bytes aren't somebody else's, and going back to
// the earlier layout, as undo does, has to be saved too.
test "a save that fails doesn't get in the way of the next one" {
  (first, second) = (layout_of([at(:south, 5, 5)]), layout_of([at(:east, 5, 5)]))
  last = each(first, second, Layout.new())
  var storage = Storage.open("tower.json")
  storage.save("tower.json", first)
  simulate(() => storage.save("tower.json", second) catch _ {})

  storage.save("tower.json", last)
  expect Storage.open("tower.json").saved == last
}

test "what an earlier version printed or saved still opens, and is written the same way" {
  printed = `{"tower":{"width":114,"depth":76,"height":457,"wall":3,"clearance":2},"limits":{"max_area":1200,"max_corner_area":600,"corner_zone":10,"min_spacing":8},"scanners":{"ports":64},"ribs":[{"course":{"upright":"south"},"center":50,"thickness":3},{"course":"floor","center":200,"thickness":3}],"taps":[{"spot":{"face":"east","across":20,"up":100},"channel":1}]}`
  expect to_printout(from_json(printed)) == printed
  expect to_printout(from_json(json.pretty(printed))) == printed
}

// The group and the name of each setting. They're read from a saved file, so that a setting that's
// added later is tried too.
fn settings_in(file: json.Tree) -> List<(Text, Text)> {
  var settings = List<(Text, Text)>()
  for group in file.root().entries() {
    if group.value.as_object() is none { continue }
    for setting in group.value.entries() { settings.push((group.name, setting.name)) }
  }

  settings
}

test "a file opens only if it lists every setting, or else one that's missing is named" (
  sketch: Sketch,
  cuts: List<(Small, Bool)>,
) {
  run_as_written()
  var file = json.parse(to_json(sketch.layout())).root().tree()
  settings = settings_in(file)
  for (choice, cuts_whole_group) in cuts.first_items(3) {
    (group, name) = settings[choice % settings.size]
    _ = if cuts_whole_group { file.remove(group) } else { file.remove_at([group, name]) }
  }

  io.save("tower.json", file.json())
  missing = settings.filter(setting => not settings_in(file).has(setting))
  opened = Storage.open("tower.json") catch e {
    expect missing.any(((group, name)) => e.message == "{group}.{name}: is needed")
    return
  }

  expect missing == [] and opened.saved == sketch.layout()
}
