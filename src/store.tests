import file_details
import system { FakeDisk }

with Fs, Disk, FileInfo, FileControl = FakeDisk.new()

pub fn open(path: Path, access: Access) -> Store { open_in(home.find(path, access)) }

fn Store.first_entries(
  edit self,
  prefix: [u8],
  start: [u8],
  count: Int,
) -> List<(List<u8>, List<u8>)> {
  var entries = List<(List<u8>, List<u8>)>()
  @scan(prefix, start, (key, value) => {
    entries.push((copy key, copy value))
    entries.size < count
  })

  entries
}

fn save(key: Str, value: [u8], folder: Path = "db") {
  var store = open(folder, :write)
  store.put(key.bytes, value)
  store.commit()
}

fn db_head() -> Head { load_head(home.find("db", :read)) }

fn saved(key: Str, folder: Path = "db") -> List<u8>? {
  var store = open(folder, :read)
  store.get(key)
}

type Digit = u8 where it < 3
type Step = put(Digit, Digit, u8) | remove(Digit, Digit) | commit | abandon

test "transactions agree with a plain map" (
  steps: List<Step>,
  group: Digit,
  from: Digit,
  most: Digit,
) {
  create("db")
  var committed = Map<List<u8>, List<u8>>(), model = Map<List<u8>, List<u8>>()
  var done = 0
  while done < steps.size {
    var store = open("db", :write)
    model = copy committed
    for step in steps[done..] {
      done += 1
      match step {
        :put(a, b, value) => {
          store.put([a, b], [value])
          model[[a, b]] = [value]
        }
        :remove(a, b) => {
          store.remove([a, b])
          _ = model.swap_remove([a, b])
        }
        :commit => {
          store.commit()
          committed = copy model
          break
        }
        :abandon => break
      }

      expect store.get([group, from]) == model.get([group, from])
      all = model.keys().sorted().map(key => (copy key, copy model[key]))
      expect store.first_entries([], [], 99) == all
      some_of_them = all.filter(((key, _)) => key[0] == group and key[1] >= from)
      expect store.first_entries([group], [group, from], most + 1)
        == some_of_them.first_items(most + 1)
    }
  }
}

test "a store is only made in a folder that holds nothing" {
  expect saved("a") fails FolderProblem.no_store
  Fs.files["db/data-0"] = []
  expect saved("a") fails FolderProblem.no_store
  create("db")
  save("a", "1")
  expect create("db") fails FolderProblem.already_a_store
  io.remove("db/head")
  expect saved("a") fails Damaged { problem: "the head file is missing" }
  expect create("db") fails FolderProblem.not_empty
}

test "a store that's said to exist already survives a power cut" {
  create("other")
  io.make_folders("db")
  _ = io.open_to_write("db/data-0")

  // A run was killed when its head had been written, but the folder hadn't been synced.
  head = io.open_to_write("db/head", durable: false)
  head.add(io.read("other/head"))
  head.sync()

  expect create("db") fails FolderProblem.already_a_store
  Disk.restart(each(0..6))
  expect saved("a") is none
}

test "a damaged block isn't dropped by a rewrite" {
  create("db")
  save("a", List.filled(5000, u8(1)))
  save("b", List.filled(5000, u8(2)))
  while db_head().end - db_head().root.live_bytes <= tolerated_waste { save("c", "old") }

  data = Fs.files["db/data-0"]
  for at, byte in data {
    if byte == 2 and data[at..].starts_with([2; 64]) { Fs.files["db/data-0"][at] = 3 }
  }

  expect save("c", "new") fails Damaged { .. }
  expect saved("c") == "old".bytes
}

test "a change to any byte of the head is reported" {
  create("db")
  save("a", "1")
  for at in 0..Fs.files["db/head"].size {
    Fs.files["db/head"][at] ^= 1
    expect saved("a") fails Damaged { .. }
    Fs.files["db/head"][at] ^= 1
  }

  expect saved("a") == "1".bytes
}

test "the space of old versions is given back" {
  create("db")
  Fs.files["db/data-notes"] = "not ours".bytes
  save("kept", "1")
  for round in 0..100 {
    save("changed", "{round}")
    head = db_head()
    expect io.list_names("db") == [data_name(head.generation), "data-notes", "head"]
    expect head.end <= 2 * tolerated_waste
    expect saved("kept") == "1".bytes and saved("changed") == "{round}".bytes
  }
}

test "a power cut at any step of a rewrite leaves the old store or the new one" {
  create("db")
  save("kept", "1")
  while db_head().end <= tolerated_waste { save("changed", "old") }

  Disk.power_loss_after = each(0..32)
  var is_saved = true
  save("changed", "new") catch _ { is_saved = false }
  Disk.restart(each(0..6))

  expect saved("kept") == "1".bytes
  expect saved("changed") == "new".bytes or (not is_saved and saved("changed") == "old".bytes)
  save("later", "2")
  expect io.list_names("db") == ["data-1", "head"]
}

// Commits until one of the commits has written a new data file.
fn rewrite() {
  generation = db_head().generation
  while db_head().generation == generation { save("changed", "again") }
}

// The same, but the power fails at that change to the disk, if the rewrite gets so far.
fn rewrite_until_power_cut(change: Int, seed: Int) {
  while db_head().end <= tolerated_waste { save("changed", "again") }
  Disk.power_loss_after = change
  save("changed", "cut") catch _ {}
  Disk.restart(seed)
}

type Change = Int where 0 <= it < 32

// Something of the user's, with a name that's like a data file's.
data Stray { number: Int where 0 <= it <= 5, digits: Digit, is_folder: Bool }

data Round { strays: [Stray; 2], cut: Change?, seed: Digit }

test "the store leaves other files alone, and leaves none of its own behind" (rounds: [Round; 3]) {
  create("db")
  var strays = Map<Text, Text>()
  for round in rounds {
    for stray in round.strays {
      name = "data-{stray.number.zero_pad(stray.digits)}"
      if io.exists("db/{name}") { continue }

      strays[name] = if stray.is_folder { "db/{name}/notes" } else { "db/{name}" }
      if stray.is_folder { io.make_folders("db/{name}") }
      io.save(if stray.is_folder { "db/{name}/notes" } else { "db/{name}" }, name)
    }

    if round.cut is some(change) { rewrite_until_power_cut(change, round.seed) } else { rewrite() }
    save("changed", "last")

    expect saved("changed") == "last".bytes
    for name, path in strays { expect Fs.files.get(path) == name.bytes }
    own: List<Text> = [data_name(db_head().generation), "head"]
    expect io.list_names("db") == (own + strays.keys()).sorted()
  }
}

test "a private or a shared store stays so when it's rewritten" {
  mode = each(0o600, 0o660, 0o666)
  create("db")
  for name in io.list_names("db") {
    file_details.chmod("db/{name}", mode)
    file_details.chown("db/{name}", none, 50)
  }

  rewrite()
  for name in io.list_names("db") {
    details = file_details.metadata("db/{name}", follow: false) else panic("it was just listed")
    expect (details.mode, details.group) == (mode, 50)
  }
}

test "a store that has lost any of its files is neither used nor taken for no store" {
  create("db")
  save("a", "1")
  for _ in 0..each(0..3) { rewrite() }
  lost = each(io.list_names("db"))
  if each(true, false) { io.remove("db/{lost}") } else { io.save("db/{lost}", "") }

  _ = open("db", each(Access.all)) catch e {
    expect e is Damaged(_) | io.Error(_)
    return
  }

  panic("the store was opened")
}

// As `cp -al` does, and some backup programs.
pub fn copy_by_links(from: Path, to: Path) {
  io.make_folders(to)
  for name in io.list_names(from) { file_details.make_hard_link("{from}/{name}", "{to}/{name}") }
}

test "changing a copy that was made of hard links doesn't destroy the original" {
  create("db")
  copy_by_links("db", "copy")
  save("a", "1")
  save("b", "2", "copy")
  expect saved("a") == "1".bytes
}

type CopyStep = save(in_store: u8, key: Digit, value: u8) | link(from_store: u8)

test "each copy of a store holds just what was saved in it" (steps: [CopyStep; 12]) {
  create("db0")
  var models: List<Map<Text, List<u8>>> = [Map()]
  for step in steps {
    match step {
      :save(in_store, key, value) => {
        at = Int(in_store) % models.size
        save("{key}", [value], "./db{at}")
        models[at]["{key}"] = [value]
      }
      :link(from_store) => {
        at = Int(from_store) % models.size
        copy_by_links("./db{at}", "./db{models.size}")
        models.push(copy models[at])
      }
    }

    for at, model in models {
      for key in ["0", "1", "2"] { expect saved(key, "./db{at}") == model.get(key) }
    }
  }
}

test "a commit fails, and writes nothing, if a backup's files have taken the place of its own" {
  // The backup's data file may be as long as the store's, and a restore may be half done.
  (names, commits) = each(("data-0 head", 1), ("data-0 head", 2), ("data-0", 2), ("head", 1))
  (is_in_place, has_snapshot) = (each(false, true), each(false, true))
  create("db")
  save("a", "1")
  create("backup")
  for _ in 0..commits { save("b", "2", "backup") }
  if has_snapshot { copy_by_links("db", "snap") }

  var store = open("db", :write)
  store.put("c".bytes, "3".bytes)
  for name in names.words() {
    if is_in_place {
      io.open_to_write("db/{name}").write_at(0, io.read("backup/{name}"))
    } else {
      io.rename("backup/{name}", "db/{name}")
    }
  }

  files = copy Fs.files
  expect store.commit() fails
  expect Fs.files == files
}

test "a store's files may be links to others in its folder" {
  create("db")
  io.make_folders("db/real")
  for name in ["data-0", "head"] {
    io.rename("db/{name}", "db/real/{name}")
    file_details.make_symlink_below(io.Folder.open_to_edit("db"), name, "real/{name}")
  }

  save("a", "1")
  rewrite()
  expect saved("a") == "1".bytes and io.is_same_file("db/head", "db/real/head")
}
