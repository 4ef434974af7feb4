import system { FakeDisk }
import tasks
import ./network { Segment }
import ./samples { sample }

with Fs, Disk, FileInfo, FileControl = FakeDisk.new()

fn segment_count(store: Store) -> Int { store.roads.segments.by_id.size() }

test "a missing file is an empty network, until the first save" {
  var store = Store.open("roads.json")
  expect segment_count(store) == 0 and not store.has_file() and not io.exists("roads.json")
  store.save(Frozen.of(sample()))
  expect segment_count(store) == 6 and segment_count(Store.open("roads.json")) == 6
}

test "a save doesn't overwrite someone else's" {
  var first = Store.open("roads.json"), second = Store.open("roads.json")
  first.save(Frozen.of(sample()))
  expect second.save(Frozen.of(Network.new())) fails io.Error { reason: :changed, .. }
  expect segment_count(Store.open("roads.json")) == 6
}

test "a full disk leaves both the file and the network as they were" {
  var store = Store.open("roads.json")
  store.save(Frozen.of(sample()))
  Fs.free_bytes = 0
  expect store.save(Frozen.of(Network.new())) fails io.Error { reason: :full, .. }
  expect segment_count(store) == 6 and segment_count(Store.open("roads.json")) == 6
}

// Tries again after a conflict, as a clerk would.
fn add_road(name: Text) {
  loop {
    var store = Store.open("roads.json"), roads = store.roads.value
    _ = roads.add_segment(name, Segment { from: "A", to: "B", start: 0, end: 1 })
    store.save(Frozen.of(roads)) catch io.Error { reason: :changed, .. } { continue }
    return
  }
}

test "three clerks who save at once lose none of each other's changes" {
  has_file = each(false, true)
  if has_file { add_road("First") }
  simulate(only: [], () => { _ = tasks.map_index(3, index => add_road("Road {index}")) })
  expect segment_count(Store.open("roads.json")) == 3 + Int(has_file)
}
