import io
import system { FakeDisk }

with Fs, Disk, FileInfo, FileControl = FakeDisk.new()

// Nodes this small make a tree several levels deep from a few dozen keys.
fn small_tree(root: Root = Root {}) -> Tree {
  file = io.open_to_write("data")
  end = file.size()
  Tree.new(Blocks.new(file, end), root, node_size: 40)
}

fn Tree.entries_from(edit self, start: [u8]) -> List<Entry> {
  var entries = List<Entry>()
  @scan(start, (key, value) => {
    entries.push(Entry { key, value })
    true
  })

  entries
}

fn Tree.size_below(edit self, address: Address) -> Int {
  node = @load(address)
  var size = Int(address.size)
  if node.value is :branch(children) {
    for child in children { size += @size_below(child.address) }
  }

  size
}

type SmallKey = u8 where it < 60

// Puts or removes a whole run of keys, so that nodes often split or empty.
data Run { from: SmallKey, to: SmallKey, value: List<u8>? }

test "every version of a tree agrees with a plain map" (batches: List<List<Run>>, start: SmallKey) {
  var tree = small_tree(), model = Map<u8, List<u8>>()
  var versions = List<(Root, Map<u8, List<u8>>)>()
  for batch in batches {
    var updates = Map<u8, List<u8>?>()
    for run in batch {
      for key in run.from..=run.to {
        updates[key] = run.value
        if run.value is some(value) { model[key] = value } else { _ = model.swap_remove(key) }
      }
    }

    tree.update(updates.keys().sorted().map(key => Update { key: [key], value: updates[key] }))
    tree.blocks.flush()
    versions.push((tree.root, model))
  }

  for (root, expected) in versions {
    var version = small_tree(root)
    for key in u8(0)..61 { expect version.get([key]) == expected.get(key) }
    later = expected.keys().filter(key => key >= start).sorted()
    expect version.entries_from([start])
      == later.map(key => Entry { key: [key], value: expected[key] })
    expect root.live_bytes
      == if root.address is some(address) { version.size_below(address) } else { 0 }
  }
}

test "keys may be longer than a node" {
  var tree = small_tree()
  keys = List.filled_by(9, at => List.filled(500, u8(at)))
  tree.update(keys.map(key => Update { key, value: [1] }))
  tree.blocks.flush()
  expect tree.entries_from([]).map(entry => entry.key) == keys
}

test "a damaged or missing block is reported" {
  var tree = small_tree()
  tree.update([Update { key: [1], value: [2] }])
  tree.blocks.flush()
  Fs.files["data"][3] ^= 1
  expect tree.get([1]) fails Damaged { problem: "data has a bad block at byte 0" }
  Fs.files["data"] = []
  expect tree.get([1]) fails Damaged { problem: "data is cut short" }
}
