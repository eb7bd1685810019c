// Damaged and missing files are reported, and never give a wrong answer.
import server/scenarios { CommandResult, run_command }
import ../keys
import ../store
import ./helpers { apply, failure, output, with_bestiary, with_empty_bestiary }

const horde_views: List<Text> = [
  "export",
  "show orc150",
  "find 'hp>12' --plan descend",
  "find 'hp>12' --plan upward",
  "find 'rank>100' --under orc2",
]

// One commit that's many blocks long, so that all of the data file is in use up to its padding.
fn with_horde(scene: fn(List<u8>)) {
  with_empty_bestiary(() => {
    lines =
      List.filled_by(200, at => "add orc{at + 1} --parent orc{at / 3} hp+={at % 4} rank={at}\n")
    apply("add orc0 hp=7\n" + lines.join(""))
    data = scenarios.read_file_bytes("db/data-0") else panic("the store has a data file")
    expect data.size > 4 * 4096
    scene(data)
  })
}

fn is_reported(result: CommandResult) -> Bool {
  result.exit_code == 3
    and result.stdout == ""
    and result.stderr.starts_with("bestiary: db is damaged: db/data-0 has a bad block at byte ")
}

test "a damaged byte is reported, unless nothing uses it" (position: u16, bit: u8) with scenarios {
  with_bestiary(() => {
    expect output("check") == "ok: 5 creatures\n"
    answer = output("find 'armor>15'")

    // The last commit wrote the whole of this small tree, at the start of the last page.
    var data = scenarios.read_file_bytes("db/data-0") else panic("the store has a data file")
    start = data.size - 4096
    at = start + Int(position) % 1024
    data[at] ^= 1 << (bit % 8)
    scenarios.write_file("db/data-0", data)

    damage = failure(3, "db is damaged: db/data-0 has a bad block at byte {start}")
    if run_command("db check") == damage {
      expect run_command("db find 'armor>15'") == damage
    } else {
      expect data[at + 1..].all(byte => byte == 0)
      expect output("find 'armor>15'") == answer
    }
  })
}

test "damage anywhere in a deep tree never gives a wrong answer" (percent: u8, offset: u8, bit: u8)
    with scenarios {
  with_horde(data => {
    answers = horde_views.map(view => output(view))
    used = data.find_last_where(byte => byte != 0) else panic("the file has nodes")
    var damaged = copy data
    damaged[(used * (percent % 100) / 100 + offset) % used] ^= 1 << (bit % 8)
    scenarios.write_file("db/data-0", damaged)

    // A command that doesn't read the bad block still works, and a change mustn't hide it.
    for _ in 0..2 {
      expect is_reported(run_command("db check"))
      for at, view in horde_views {
        result = run_command("db {view}")
        expect is_reported(result) or result == CommandResult { stdout: answers[at] }
      }

      change = run_command("db set orc200 rank=199")
      expect is_reported(change) or change == CommandResult {}
    }
  })
}

test "a data file that's cut short is reported, and isn't added to" with scenarios {
  with_horde(data => {
    short = data[..each(0, 4096, data.size - 1)]
    scenarios.write_file("db/data-0", short)
    expect run_command("db {each("check", "show orc1", "add imp")}")
      == failure(3, "db is damaged: db/data-0 is cut short")
    expect scenarios.read_file_bytes("db/data-0") == short
  })
}

test "a bestiary that has lost its head is reported as damaged" with scenarios {
  with_horde(data => {
    scenarios.write_file("headless/data-0", data)
    expect run_command("headless check")
      == failure(3, "headless is damaged: the head file is missing")
  })
}

test "check reports an index that has lost step with the records" with scenarios {
  with_empty_bestiary(() => {
    var writer = store.open("db", :write)
    writer.put(keys.child("goblin", "boss"), [])
    writer.commit()

    expect run_command("db check")
      == failure(3, "db is damaged: an index has an entry for no record")
  })
}
