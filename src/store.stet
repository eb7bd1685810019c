// An ordered map of byte strings in a folder, with transactions.
//
// The file `data-N` holds a tree, and `head` says which N, and where the root is. A commit adds
// nodes to the data file, makes them durable, and then replaces the head in one step.
part store/commit, store/head, store/rewrites

import bytes { Bytes }
import crc
import io
import sorted { SortedMap }
import ./blocks { Blocks, Damaged }
import ./home { Access, FolderProblem, Home }
import ./tree { Root, Tree, Update }

// One transaction. It sees its own changes, which are lost unless it commits.
pub type Store {
  home: Home,
  lock: io.Lock,  // held until the transaction is dropped
  head: Head,     // as it was when the transaction began
  generation: Size,
  tree: Tree,
  pending: SortedMap<List<u8>, List<u8>?> = SortedMap.new(),  // none for a key that's removed
}

pub fn create(path: Path) {
  io.make_folders(path)
  place = home.find(path, :write)
  folder = place.folder
  _lock = folder.lock()
  if folder.exists("head") {
    folder.sync()  // The run that saved it may have been killed before this.
    fail FolderProblem.already_a_store
  }

  // An interrupted `create` leaves only an empty or hidden file. Anything else is someone's data.
  for entry in folder.list() {
    if entry.stat.size > 0 and not entry.name.starts_with(".") { fail FolderProblem.not_empty }
  }

  _ = folder.open_to_write(data_name(0))
  save_head(place, Head {})
}

pub fn open_in(take place: Home) -> Store {
  is_reader = place.access == :read
  lock = place.folder.lock(shared: is_reader)
  head = load_head(place)
  name = place.resolve(data_name(head.generation))
  file = if is_reader {
    place.folder.open(name)
  } else {
    place.folder.open_to_write(name, create: false)
  }

  if file.size() < head.end { fail Damaged { problem: "{file.name} is cut short" } }

  tree = Tree.new(Blocks.new(file, head.end), head.root)
  Store { home: place, lock, head, generation: head.generation, tree }
}

pub fn Store.get(edit self, key: [u8]) -> List<u8>? {
  if @pending.get(key) is some(value) { return value }
  @tree.get(key)
}

pub fn Store.put(edit self, take key: List<u8>, take value: List<u8>) {
  _ = @pending.put(key, some(value))
}

pub fn Store.remove(edit self, take key: List<u8>) { _ = @pending.put(key, none) }

// Visits the entries whose keys are at least `start` and begin with `prefix`, in order, while
// `visit` returns true. `start` has to begin with `prefix` too.
pub fn Store.scan<E>(edit self, prefix: [u8], start: [u8], visit: fn([u8], [u8]) -> Bool fails E) {
  require start.starts_with(prefix)

  var changes = sorted.with_byte_prefix(@pending.iter(), prefix).at_least(start)
  var change = changes.next(), is_stopped = false
  @tree.scan(start, (key, value) => {
    if not key.starts_with(prefix) { return false }

    var is_superseded = false
    while not is_stopped and change is some(earlier) and earlier.key[..] <= key {
      is_superseded = earlier.key == key
      if earlier.value is some(new_value) { is_stopped = not visit(earlier.key, new_value) }
      change = changes.next()
    }

    if not is_stopped and not is_superseded { is_stopped = not visit(key, value) }
    not is_stopped
  })

  while not is_stopped and change is some(later) {
    if later.value is some(new_value) { is_stopped = not visit(later.key, new_value) }
    change = changes.next()
  }
}

fn data_name(generation: Size) -> Text { "data-{generation}" }

fn is_data_name(name: Str) -> Bool { name.strip_prefix("data-")?.parse_digits(10) is not none }
