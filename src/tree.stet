// A copy-on-write B+tree of byte strings. An update writes new nodes and gives a new root, so the
// old root still leads to the whole old tree.
import bytes { Bytes }
import ./blocks { Address, Blocks, Damaged }

// A node is split when its items take more than about this many bytes.
const usual_node_size = 4096

// About how many bytes an item takes in a node, besides its key and value.
const item_overhead = 12

pub data Entry { key: List<u8>, value: List<u8> }

// A new value for a key, or none to remove it.
pub data Update { key: List<u8>, value: List<u8>? }

data Child { first_key: List<u8>, address: Address }

// A node is never empty, and its items are in order of key.
type Node = leaf(List<Entry>) | branch(List<Child>)

Node is Bytes { is_saved = true }

// One version of a tree. `live_bytes` is the total size of its nodes.
pub data Root { address: Address? = none, live_bytes: Size = 0 }

pub type Tree {
  pub blocks: Blocks,
  pub readonly root: Root,
  node_size: Size,
  cache: Map<Size, Frozen<Node>> = Map(),  // by offset
}

pub fn Tree.new(take blocks: Blocks, root: Root, node_size: Size = usual_node_size) -> Tree {
  Tree { blocks, root, node_size }
}

pub fn Tree.get(edit self, key: [u8]) -> List<u8>? {
  var address = try @root.address
  loop {
    node = @load(address)
    match node.value {
      :branch(children) => address = children[child_for(children, key)].address
      :leaf(entries) => {
        entry = try entries.get(entries.partition_point(each => each.key[..] < key))
        return if entry.key == key { copy entry.value } else { none }
      }
    }
  }
}

// Visits the entries whose keys are at least `start`, in order, while `visit` returns true.
pub fn Tree.scan<E>(edit self, start: [u8], visit: fn([u8], [u8]) -> Bool fails E) {
  if @root.address is some(address) { _ = @scan_below(address, start, visit) }
}

// Returns false if `visit` did.
fn Tree.scan_below<E>(
  edit self,
  address: Address,
  start: [u8],
  visit: fn([u8], [u8]) -> Bool fails E,
) -> Bool {
  node = @load(address)
  match node.value {
    :branch(children) => for child in children[child_for(children, start)..] {
      if not @scan_below(child.address, start, visit) { return false }
    }
    :leaf(entries) => for entry in entries[
      entries.partition_point(each => each.key[..] < start)..
    ] {
      if not visit(entry.key, entry.value) { return false }
    }
  }

  true
}

// Applies updates whose keys are strictly ascending. Each node that they touch is rewritten once.
// Flush the blocks before the tree is used again.
pub fn Tree.update(edit self, updates: [Update]) {
  if updates.is_empty() { return }

  var level = if @root.address is some(address) {
    @rewrite(address, updates)
  } else {
    @add_leaves(merge([], updates))
  }

  while level.size > 1 { level = @add_branches(level) }
  @root.address = level.first()?.address
}

// Returns the nodes that take this one's place: none if it has emptied, and several if it has
// split. Small nodes aren't joined, since the store rebuilds the whole tree once enough of it has
// changed.
fn Tree.rewrite(edit self, address: Address, updates: [Update]) -> List<Child> {
  node = @load(address)
  @root.live_bytes -= address.size
  match node.value {
    :leaf(entries) => @add_leaves(merge(entries, updates))
    :branch(children) => {
      var rewritten = List<Child>(), done = 0
      for at, child in children {
        end = if children.get(at + 1) is some(next) {
          updates.partition_point(update => update.key < next.first_key)
        } else {
          updates.size
        }

        if end == done {
          rewritten.push(child)
        } else {
          rewritten.append(@rewrite(child.address, updates[done..end]))
        }

        done = end
      }

      @add_branches(rewritten)
    }
  }
}

fn Tree.add_leaves(edit self, entries: [Entry]) -> List<Child> {
  sizes = entries.map(entry => entry.key.size + entry.value.size + item_overhead)
  split(sizes, @node_size).map(((from, to)) => Child {
    first_key: entries[from].key,
    address: @add(:leaf(copy entries[from..to])),
  })
}

fn Tree.add_branches(edit self, children: [Child]) -> List<Child> {
  sizes = children.map(child => child.first_key.size + item_overhead)
  split(sizes, @node_size).map(((from, to)) => Child {
    first_key: children[from].first_key,
    address: @add(:branch(copy children[from..to])),
  })
}

fn Tree.add(edit self, node: Node) -> Address {
  address = @blocks.add(bytes.encode(node))
  @root.live_bytes += address.size
  address
}

fn Tree.load(edit self, address: Address) -> Frozen<Node> {
  if @cache.get(address.offset) is some(cached) { return cached }

  node = Frozen.of(bytes.try_decode<Node>(@blocks.read(address))
    else fail Damaged { problem: "the block at byte {address.offset} isn't a node" })
  @cache[address.offset] = node
  node
}

// The position of the only child that can hold `key`.
fn child_for(children: [Child], key: [u8]) -> Int {
  children[1..].partition_point(child => child.first_key[..] <= key)
}

fn merge(entries: [Entry], updates: [Update]) -> List<Entry> {
  var merged = List<Entry>(), at = 0
  for update in updates {
    while at < entries.size and entries[at].key <= update.key {
      if entries[at].key != update.key { merged.push(entries[at]) }
      at += 1
    }

    if update.value is some(value) { merged.push(Entry { key: update.key, value }) }
  }

  merged.extend(entries[at..])
  merged
}

// Divides items of these sizes into runs of about equal size, one for each node. Every run but the
// last has at least two items, so that a level is smaller than the one below however long keys are.
fn split(sizes: [Int], node_size: Size) -> List<(Int, Int)> {
  if sizes.is_empty() { return [] }

  total = sizes.sum()
  share = total.ceil_div(total.ceil_div(node_size))
  var runs = List<(Int, Int)>(), from = 0, filled = 0
  for at, size in sizes {
    filled += size
    if (filled >= share and at > from) or at == sizes.size - 1 {
      runs.push((from, at + 1))
      (from, filled) = (at + 1, 0)
    }
  }

  runs
}
