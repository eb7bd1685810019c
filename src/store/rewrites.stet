// Once most of the data file is old nodes, a commit writes the whole tree to the next data file
// instead. So does one whose data file is a hard link, since another store may have added to that
// file.
//
// The folder may hold other people's files too, even ones that are named like a data file. So a
// rewrite first marks its old and its new file as the store's, each with an empty `.rewriting-N`,
// and only a marked file is ever removed.
part of store

// A data file with less waste than this isn't worth rewriting.
const tolerated_waste = 64 * 1024

fn Store.needs_rewrite(self) -> Bool {
  waste = @tree.blocks.end - @tree.root.live_bytes
  waste > max(@tree.root.live_bytes, tolerated_waste) or @tree.blocks.has_other_names()
}

// Builds a new tree in a new data file, with every entry that the transaction sees.
fn Store.move_to_next_file(edit self) {
  var entries = List<Update>()
  @scan([], [], (key, value) => {
    entries.push(Update { key, value: copy value })
    true
  })

  // If a backup's files have come, marking them would get them removed.
  @check_files(@head)
  folder = @home.folder
  var next = @generation + 1
  while is_someone_elses(folder, next) { next += 1 }
  mark(folder, @generation)
  mark(folder, next)

  remove_data_file(folder, next)  // An interrupted rewrite may have left one.
  file = folder.create_new(data_name(next), replacing: @home.resolve(data_name(@generation)))
  folder.sync()
  @generation = next
  @tree = Tree.new(Blocks.new(file, 0), Root {})
  @tree.update(entries)
}

const mark_prefix = ".rewriting-"

fn mark_name(generation: Size) -> Text { "{mark_prefix}{generation}" }

fn is_someone_elses(folder: io.Folder, generation: Size) -> Bool {
  folder.exists(data_name(generation)) and not folder.exists(mark_name(generation))
}

fn mark(folder: io.Folder, generation: Size) {
  name = mark_name(generation)
  if not folder.exists(name) { _ = folder.create_new(name, replacing: none) }
  folder.sync()
}

fn unmark(folder: io.Folder, generation: Size) { folder.remove(mark_name(generation)) }

fn remove_data_file(folder: io.Folder, generation: Size) { folder.remove(data_name(generation)) }

// Removes each marked data file but the one that's in use, and then its mark.
fn finish_rewrites(folder: io.Folder, in_use: Size) {
  for name in folder.list_names() {
    number = name.strip_prefix(mark_prefix)?.parse_digits(10) else continue
    marked = Size.of(number) else continue
    if marked != in_use { remove_data_file(folder, marked) }
    unmark(folder, marked)
  }
}
