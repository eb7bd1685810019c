// An ordered map of byte strings in a folder, with transactions.
//
// The file `data-N` holds a tree, and `head` says which N, and where the root is. A commit adds
// nodes to the data file, makes them durable, and then replaces the head in one step. Once most of
// the data file is old nodes, a commit writes the whole tree to the next data file instead. So
// does one whose data file is a hard link, since another store may have added to that file.
//
// The folder may hold other people's files too, even ones that are named like a data file. So a
// rewrite first marks its old and its new file as the store's, each with an empty `.rewriting-N`,
// and only a marked file is ever removed.
import bytes { Bytes }
import crc
import io
import sorted { SortedMap }
import ./blocks { Blocks, Damaged }
import ./tree { Root, Tree, Update }

// A data file with less waste than this isn't worth rewriting.
const tolerated_waste = 64 * 1024

// `generation` is the data file's number, and `end` is where its committed part ends.
data Head { generation: Size = 0, end: Size = 0, root: Root = Root {} }

Head is Bytes { is_saved = true }

pub type FolderProblem = no_store | already_a_store | not_empty

// Any number of readers may have a store open, or one writer. Others wait.
pub type Access = read | write

// One transaction. It sees its own changes, which are lost unless it commits.
pub type Store {
  folder: Path,
  lock: io.Lock,
  generation: Size,
  tree: Tree,
  pending: SortedMap<List<u8>, List<u8>?> = SortedMap.new(),  // none for a key that's removed
}

pub fn create(folder: Path) {
  io.make_folders(folder)
  _lock = io.lock("{folder}/")
  if io.exists("{folder}/head") {
    io.sync(folder)  // The run that saved it may have been killed before this.
    fail FolderProblem.already_a_store
  }

  // An interrupted `create` leaves only an empty or hidden file. Anything else is someone's data.
  for entry in io.list(folder) {
    if entry.stat.size > 0 and not entry.name.starts_with(".") { fail FolderProblem.not_empty }
  }

  _ = io.open_to_write("{folder}/{data_name(0)}")
  save_head(folder, Head {})
}

pub fn open(folder: Path, access: Access) -> Store {
  lock = io.lock("{folder}/", shared: access == :read) catch io.Error { reason: :missing, .. } {
    fail FolderProblem.no_store
  }

  head = load_head(folder)
  path: Path = "{folder}/{data_name(head.generation)}"
  file = if access == :read { io.open(path) } else { io.open_to_write(path, create: false) }
  if file.size() < head.end { fail Damaged { problem: "{file.name} is cut short" } }

  tree = Tree.new(Blocks.new(file, head.end), head.root)
  Store { folder, lock, generation: head.generation, tree }
}

pub fn Store.get(edit self, key: [u8]) -> List<u8>? {
  if @pending.get(key) is some(value) { return value }
  @tree.get(key)
}

pub fn Store.put(edit self, take key: List<u8>, take value: List<u8>) {
  _ = @pending.put(key, some(value))
}

pub fn Store.remove(edit self, take key: List<u8>) { _ = @pending.put(key, none) }

// Visits the entries whose keys are at least `start` and begin with `prefix`, in order, while
// `visit` returns true. `start` has to begin with `prefix` too.
pub fn Store.scan<E>(edit self, prefix: [u8], start: [u8], visit: fn([u8], [u8]) -> Bool fails E) {
  require start.starts_with(prefix)

  var changes = sorted.with_byte_prefix(@pending.iter(), prefix).at_least(start)
  var change = changes.next(), is_stopped = false
  @tree.scan(start, (key, value) => {
    if not key.starts_with(prefix) { return false }

    var is_superseded = false
    while not is_stopped and change is some(earlier) and earlier.key[..] <= key {
      is_superseded = earlier.key == key
      if earlier.value is some(new_value) { is_stopped = not visit(earlier.key, new_value) }
      change = changes.next()
    }

    if not is_stopped and not is_superseded { is_stopped = not visit(key, value) }
    not is_stopped
  })

  while not is_stopped and change is some(later) {
    if later.value is some(new_value) { is_stopped = not visit(later.key, new_value) }
    change = changes.next()
  }
}

// Makes all of the transaction's changes durable, in one step. If it fails, the store has all of
// them or none.
pub fn Store.commit(take self) {
  // The head never points to nodes that a power cut could lose: each one was added before the
  // flush, and was written before the sync. A new file's name has been synced too.
  claim before save_head(_, _) { blocks.all_writes_are_synced() }
  claim before save_head(_, _) {
    after io.create_new(_, _) returned _ { io.sync_parent returned _ }
  }

  claim before Blocks.add(_, _) { Blocks.flush never called }
  claim before io.File.write_at(_, _, _) { save_head never called }
  claim if succeeds { save_head returned _ }

  // The head has the root from after the changes, and the end from after the flush.
  claim before save_head(_, head) {
    (any Tree.update(updated, _) returned _ { head.root == updated.root })
      and any Blocks.flush(flushed) returned _ { head.end == flushed.end }
  }

  // A data file stays until a head that names another is durable, unless no head has named it yet.
  claim never uses io.remove except [remove_data_file, unmark]
  claim before remove_data_file(_, removed) {
    removed > @generation or (last save_head(_, head) returned _ and head.generation != removed)
  }

  // It only writes through a folder or a file that's open, since a path may now lead elsewhere.
  claim never uses files except [
    files.read,
    io.Folder.create_new,
    io.Folder.remove,
    io.Folder.save,
    io.Folder.sync,
    io.File.resize,
    io.File.sync,
    io.File.write_at,
  ]

  waste = @tree.blocks.end - @tree.root.live_bytes
  if waste > max(@tree.root.live_bytes, tolerated_waste) or @tree.blocks.has_other_names() {
    @move_to_next_file()
  } else {
    @tree.update(@pending.iter().map((key, value) => Update { key, value }))
  }

  @tree.blocks.flush()
  save_head(@folder, Head { generation: @generation, end: @tree.blocks.end, root: @tree.root })

  // The change has been made, so this mustn't fail it. The next commit will try again.
  finish_rewrites(@folder, @generation) catch e {
    Log.line("the change was saved, but an old data file couldn't be removed: {e}")
  }
}

// Builds a new tree in a new data file, with every entry that the transaction sees.
fn Store.move_to_next_file(edit self) {
  var entries = List<Update>()
  @scan([], [], (key, value) => {
    entries.push(Update { key, value: copy value })
    true
  })

  var next = @generation + 1
  while is_someone_elses(@folder, next) { next += 1 }
  mark(@folder, @generation)
  mark(@folder, next)

  remove_data_file(@folder, next)  // An interrupted rewrite may have left one.
  path: Path = "{@folder}/{data_name(next)}"
  file = io.create_new(path, replacing: "{@folder}/{data_name(@generation)}")
  io.sync_parent(path)
  @generation = next
  @tree = Tree.new(Blocks.new(file, 0), Root {})
  @tree.update(entries)
}

fn data_name(generation: Size) -> Text { "data-{generation}" }

fn is_data_name(name: Str) -> Bool { name.strip_prefix("data-")?.parse_digits(10) is not none }

const mark_prefix = ".rewriting-"

fn mark_name(generation: Size) -> Text { "{mark_prefix}{generation}" }

fn is_someone_elses(folder: Path, generation: Size) -> Bool {
  io.exists("{folder}/{data_name(generation)}")
    and not io.exists("{folder}/{mark_name(generation)}")
}

fn mark(folder: Path, generation: Size) {
  path: Path = "{folder}/{mark_name(generation)}"
  if not io.exists(path) { _ = io.create_new(path, replacing: none) }
  io.sync(folder)
}

fn unmark(folder: Path, generation: Size) { io.remove("{folder}/{mark_name(generation)}") }

fn remove_data_file(folder: Path, generation: Size) {
  io.remove("{folder}/{data_name(generation)}")
}

// Removes each marked data file but the one that's in use, and then its mark.
fn finish_rewrites(folder: Path, in_use: Size) {
  for name in io.list_names(folder) {
    number = name.strip_prefix(mark_prefix)?.parse_digits(10) else continue
    marked = Size.of(number) else continue
    if marked != in_use { remove_data_file(folder, marked) }
    unmark(folder, marked)
  }
}

fn save_head(folder: Path, head: Head) {
  claim if succeeds {
    any io.save(_, _, durable) returned _ { durable }
  }

  body = bytes.encode(head)
  io.save("{folder}/head", concat([crc.crc32c(0, body).be_bytes(), body]))
}

fn load_head(folder: Path) -> Head {
  saved = io.read("{folder}/head") catch io.Error { reason: :missing, .. } {
    // An interrupted `create` leaves an empty data file, and that's no store.
    if io.list(folder).any(entry => is_data_name(entry.name) and entry.stat.size > 0) {
      fail Damaged { problem: "the head file is missing" }
    }

    fail FolderProblem.no_store
  }

  if saved.be32(0) is not some(checksum) or checksum != crc.crc32c(0, saved[4..]) {
    fail Damaged { problem: "the head file has a bad checksum" }
  }

  bytes.try_decode<Head>(saved[4..]) else fail Damaged { problem: "the head file can't be read" }
}
