// An ordered map of byte strings in a folder, with transactions.
//
// The file `data-N` holds a tree, and `head` says which N, and where the root is. A commit adds
// nodes to the data file, makes them durable, and then replaces the head in one step. Once most of
// the data file is old nodes, a commit writes the whole tree to the next data file instead. So
// does one whose data file is a hard link, since another store may have added to that file.
//
// The folder may hold other people's files too, even ones that are named like a data file. So a
// rewrite first marks its old and its new file as the store's, each with an empty `.rewriting-N`,
// and only a marked file is ever removed.
//
// Whoever restores a backup takes no lock. If they replace the folder, a transaction stays with the
// one that it has open. If they replace its files, a commit notices before its next step, and
// fails.
import bytes { Bytes }
import crc
import io
import sorted { SortedMap }
import ./blocks { Blocks, Damaged }
import ./home { Access, FolderProblem, Home }
import ./tree { Root, Tree, Update }

// A data file with less waste than this isn't worth rewriting.
const tolerated_waste = 64 * 1024

// `generation` is the data file's number, and `end` is where its committed part ends.
data Head { generation: Size = 0, end: Size = 0, root: Root = Root {} }

Head is Bytes { is_saved = true }

// One transaction. It sees its own changes, which are lost unless it commits.
pub type Store {
  home: Home,
  lock: io.Lock,
  head: Head,  // as it was when the transaction began
  generation: Size,
  tree: Tree,
  pending: SortedMap<List<u8>, List<u8>?> = SortedMap.new(),  // none for a key that's removed
}

pub fn create(path: Path) {
  io.make_folders(path)
  place = home.find(path, :write)
  folder = place.folder
  _lock = folder.lock()
  if folder.exists("head") {
    folder.sync()  // The run that saved it may have been killed before this.
    fail FolderProblem.already_a_store
  }

  // An interrupted `create` leaves only an empty or hidden file. Anything else is someone's data.
  for entry in folder.list() {
    if entry.stat.size > 0 and not entry.name.starts_with(".") { fail FolderProblem.not_empty }
  }

  _ = folder.open_to_write(data_name(0))
  save_head(place, Head {})
}

pub fn open(path: Path, access: Access) -> Store { open_in(home.find(path, access)) }

pub fn open_in(take place: Home) -> Store {
  is_reader = place.access == :read
  lock = place.folder.lock(shared: is_reader)
  head = load_head(place)
  name = place.resolve(data_name(head.generation))
  file = if is_reader {
    place.folder.open(name)
  } else {
    place.folder.open_to_write(name, create: false)
  }

  if file.size() < head.end { fail Damaged { problem: "{file.name} is cut short" } }

  tree = Tree.new(Blocks.new(file, head.end), head.root)
  Store { home: place, lock, head, generation: head.generation, tree }
}

pub fn Store.get(edit self, key: [u8]) -> List<u8>? {
  if @pending.get(key) is some(value) { return value }
  @tree.get(key)
}

pub fn Store.put(edit self, take key: List<u8>, take value: List<u8>) {
  _ = @pending.put(key, some(value))
}

pub fn Store.remove(edit self, take key: List<u8>) { _ = @pending.put(key, none) }

// Visits the entries whose keys are at least `start` and begin with `prefix`, in order, while
// `visit` returns true. `start` has to begin with `prefix` too.
pub fn Store.scan<E>(edit self, prefix: [u8], start: [u8], visit: fn([u8], [u8]) -> Bool fails E) {
  require start.starts_with(prefix)

  var changes = sorted.with_byte_prefix(@pending.iter(), prefix).at_least(start)
  var change = changes.next(), is_stopped = false
  @tree.scan(start, (key, value) => {
    if not key.starts_with(prefix) { return false }

    var is_superseded = false
    while not is_stopped and change is some(earlier) and earlier.key[..] <= key {
      is_superseded = earlier.key == key
      if earlier.value is some(new_value) { is_stopped = not visit(earlier.key, new_value) }
      change = changes.next()
    }

    if not is_stopped and not is_superseded { is_stopped = not visit(key, value) }
    not is_stopped
  })

  while not is_stopped and change is some(later) {
    if later.value is some(new_value) { is_stopped = not visit(later.key, new_value) }
    change = changes.next()
  }
}

// Makes all of the transaction's changes durable, in one step. If it fails, the store has all of
// them or none.
pub fn Store.commit(take self) {
  // The head never points to nodes that a power cut could lose: each one was added before the
  // flush, and was written before the sync. A new file's name has been synced too.
  claim before save_head(_, _) { blocks.all_writes_are_synced() }
  claim before save_head(_, _) {
    after io.Folder.create_new(_, _, _) returned _ { io.Folder.sync returned _ }
  }

  claim before Blocks.add(_, _) { Blocks.flush never called }
  claim before io.File.write_at(_, _, _) { save_head never called }
  claim if succeeds { save_head returned _ }

  // The head has the root from after the changes, and the end from after the flush.
  claim before save_head(_, head) {
    (any Tree.update(updated, _) returned _ { head.root == updated.root })
      and any Blocks.flush(flushed) returned _ { head.end == flushed.end }
  }

  // A data file stays until a head that names another is durable, unless no head has named it yet.
  claim never uses io.Folder.remove except [remove_data_file, unmark]
  claim before remove_data_file(_, removed) {
    removed > @generation or (last save_head(_, head) returned _ and head.generation != removed)
  }

  // The files are checked between the flush and the new head, and again before it succeeds.
  claim before save_head(_, _) {
    after Blocks.flush(_) returned _ { Store.check_files returned _ }
  }

  claim if succeeds {
    after save_head(_, _) returned _ { Store.check_files returned _ }
  }

  // It only writes through a folder or a file that's open, since a path may now lead elsewhere.
  claim never uses files except [
    files.read,
    io.Folder.create_new,
    io.Folder.remove,
    io.Folder.save,
    io.Folder.sync,
    io.File.resize,
    io.File.sync,
    io.File.write_at,
  ]

  waste = @tree.blocks.end - @tree.root.live_bytes
  if waste > max(@tree.root.live_bytes, tolerated_waste) or @tree.blocks.has_other_names() {
    @move_to_next_file()
  } else {
    @tree.update(@pending.iter().map((key, value) => Update { key, value }))
  }

  @check_files(@head)
  @tree.blocks.flush()
  @check_files(@head)
  saved = Head { generation: @generation, end: @tree.blocks.end, root: @tree.root }
  save_head(@home, saved)
  @check_files(saved)

  // The change has been made, so this mustn't fail it. The next commit will try again.
  finish_rewrites(@home.folder, @generation) catch e {
    Log.line("the change was saved, but an old data file couldn't be removed: {e}")
  }
}

// Fails unless the folder has this head, and still has the transaction's data file.
fn Store.check_files(self, head: Head) {
  data_file = @home.folder.stat(@home.resolve(data_name(@generation)))
  if data_file is not some(stat) or not @tree.blocks.are_in(stat) or load_head(@home) != head {
    fail FolderProblem.replaced
  }
}

// Builds a new tree in a new data file, with every entry that the transaction sees.
fn Store.move_to_next_file(edit self) {
  var entries = List<Update>()
  @scan([], [], (key, value) => {
    entries.push(Update { key, value: copy value })
    true
  })

  @check_files(@head)
  folder = @home.folder
  var next = @generation + 1
  while is_someone_elses(folder, next) { next += 1 }
  mark(folder, @generation)
  mark(folder, next)

  remove_data_file(folder, next)  // An interrupted rewrite may have left one.
  file = folder.create_new(data_name(next), replacing: @home.resolve(data_name(@generation)))
  folder.sync()
  @generation = next
  @tree = Tree.new(Blocks.new(file, 0), Root {})
  @tree.update(entries)
}

fn data_name(generation: Size) -> Text { "data-{generation}" }

fn is_data_name(name: Str) -> Bool { name.strip_prefix("data-")?.parse_digits(10) is not none }

const mark_prefix = ".rewriting-"

fn mark_name(generation: Size) -> Text { "{mark_prefix}{generation}" }

fn is_someone_elses(folder: io.Folder, generation: Size) -> Bool {
  folder.exists(data_name(generation)) and not folder.exists(mark_name(generation))
}

fn mark(folder: io.Folder, generation: Size) {
  name = mark_name(generation)
  if not folder.exists(name) { _ = folder.create_new(name, replacing: none) }
  folder.sync()
}

fn unmark(folder: io.Folder, generation: Size) { folder.remove(mark_name(generation)) }

fn remove_data_file(folder: io.Folder, generation: Size) { folder.remove(data_name(generation)) }

// Removes each marked data file but the one that's in use, and then its mark.
fn finish_rewrites(folder: io.Folder, in_use: Size) {
  for name in folder.list_names() {
    number = name.strip_prefix(mark_prefix)?.parse_digits(10) else continue
    marked = Size.of(number) else continue
    if marked != in_use { remove_data_file(folder, marked) }
    unmark(folder, marked)
  }
}

fn save_head(place: Home, head: Head) {
  claim if succeeds {
    any io.Folder.save(_, _, _, _, durable) returned _ { durable }
  }

  body = bytes.encode(head)
  place.folder.save(place.resolve("head"), concat([crc.crc32c(0, body).be_bytes(), body]))
}

fn load_head(place: Home) -> Head {
  saved = place.folder.read(place.resolve("head")) catch io.Error { reason: :missing, .. } {
    if place.is_displaced() { fail FolderProblem.replaced }

    // An interrupted `create` leaves an empty data file, and that's no store.
    if place.folder.list().any(entry => is_data_name(entry.name) and entry.stat.size > 0) {
      fail Damaged { problem: "the head file is missing" }
    }

    fail FolderProblem.no_store
  }

  if saved.be32(0) is not some(checksum) or checksum != crc.crc32c(0, saved[4..]) {
    fail Damaged { problem: "the head file has a bad checksum" }
  }

  bytes.try_decode<Head>(saved[4..]) else fail Damaged { problem: "the head file can't be read" }
}
