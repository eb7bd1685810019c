// Scripts of changes, with one command on each line, quoted as in a shell.
import cli
import shlex
import ./catalog { Row }
import ./changes { Change }
import ./commands { Command }
import ./fields { Setting }
import ./numbers
import ./syntax { BadInput, FieldFlaw }

// `line` is none for a change that was given on the command line.
pub data Request { change: Change, line: Int? = none }

// A part of the creature `name` that an older build saved, and why a script can't have it.
pub data Unloadable { name: Text, part: Part, reason: BadInput }

pub type Part = name | field(Text, FieldFlaw) | text(field: Text)

// The first and last lines of an export. To the rest of `parse` they're comments.
const opening = "# bestiary export"
const closing = "# end of export"

pub fn parse(input: [u8]) -> List<Request> {
  // This comes first, since a cut may leave half a command, or half a character.
  check_marks(input.utf8_lossy())

  script = input.utf8() else fail BadInput { message: "the script isn't UTF-8" }
  var requests = List<Request>()
  for at, text in script.lines() {
    line = at + 1
    change = parse_line(text) catch bad { fail BadInput { message: "line {line}: {bad.message}" } }
    if change is some(found) { requests.push(Request { change: found, line }) }
  }

  requests
}

// Each export has to be opened, and then closed before the next one or the end.
fn check_marks(script: Str) {
  var opened_at: Int? = none
  for at, text in script.lines() {
    line = text.trim()
    joined_to = line.strip_suffix(opening)  // An export may begin in the middle of a line.
    if line == closing or joined_to == closing {
      if opened_at is none { fail cut_short(at + 1, "ends", opening) }
      opened_at = if line == closing { none } else { at + 1 }
    } else if opened_at is none {
      if line == opening { opened_at = at + 1 }
    } else if joined_to is not none {
      break
    }
  }

  if opened_at is some(line) { fail cut_short(line, "begins", closing) }
}

fn cut_short(line: Int, verb: Str, missing: Str) -> BadInput {
  BadInput {
    message: "line {line}: the export that {verb} here was cut short, and has no '{missing}'",
  }
}

// Returns none for a blank line or a comment.
fn parse_line(line: Str) -> Change? {
  words = shlex.split(line, skip_comments: true)
    else fail BadInput { message: "a quote is left open" }
  if words.is_empty() { return none }

  if comment_of(line) is some(comment) {
    word = comment[..comment.find_in(ascii_set(" \t")) else comment.size]
    if word != "#" {
      fail BadInput { message: "{word}: quote the word, or put a space after # to begin a comment" }
    }
  }

  command = cli.parse<Command>("bestiary", words) catch e { fail BadInput { message: "{e}" } }
  if commands.repeated_option(words) is some(option) {
    fail BadInput { message: "{option} was given twice" }
  }

  command.change() else fail BadInput { message: "{words[0]} can't be used in a script" }
}

// Returns what a shell would take for the line's comment. To follow the same rules of quoting, it
// looks for the first # up to which skipping comments makes a difference.
fn comment_of(line: Str) -> Str? {
  var signs = List<Int>()
  for at, byte in line.bytes {
    if byte == '#' { signs.push(at) }
  }

  first = signs.partition_point(at => {
    shlex.split(line[..at + 1], skip_comments: true) == shlex.split(line[..at + 1])
  })

  line[(try signs.get(first))..]
}

// Returns the script that adds these records, in this order. Each name, field and text is first
// read as `parse` would read it. A parent's name is read with the parent's own record.
pub fn write(rows: [Row]) -> Text {
  var script = "{opening}\n"
  for row in rows {
    _ = syntax.parse_name(row.name) catch reason {
      fail Unloadable { name: row.name, part: :name, reason }
    }

    script.add("add {shlex.quote(row.name)}")
    if row.record.parent is some(parent) { script.add(" --parent {shlex.quote(parent)}") }
    for field in row.record.settings.keys().sorted() {
      setting = row.record.setting(field)
      check_setting(row.name, field, setting)
      script.add(" {setting_words(shlex.quote(field), setting)}")
    }

    script.add("\n")
  }

  script.add("{closing}\n")
  script
}

fn check_setting(name: Str, field: Str, setting: Setting) {
  if syntax.field_flaw(field) is some(flaw) {
    fail Unloadable { name, part: :field(field, flaw), reason: flaw.complaint(field) }
  }

  if setting is :replace(:text(text)) {
    _ = syntax.parse_text(text) catch reason {
      fail Unloadable { name, part: :text(field), reason }
    }
  }
}

// The two sides are quoted separately, since a whole word with = in it would always get quotes.
fn setting_words(quoted_field: Str, setting: Setting) -> Text {
  match setting {
    :replace(:number(number)) => "{quoted_field}={numbers.text(number)}"
    :replace(:text(text)) => "{quoted_field}={shlex.quote(text)}"
    :adjust(amount) if amount < 0 => "{quoted_field}-={numbers.text(-amount)}"
    :adjust(amount) => "{quoted_field}+={numbers.text(amount)}"
    :scale(factor) => "{quoted_field}*={numbers.text(factor)}"
    :clear => "--clear {quoted_field}"
    :inherit => panic("a record doesn't store what it inherits")
  }
}
