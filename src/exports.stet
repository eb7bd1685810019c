// Writes an export, which is a script that adds every creature, between two marks that show that
// it's whole.
import shlex
import ./fields { Setting }
import ./numbers
import ./records { Row }
import ./syntax { BadInput, FieldFlaw }

// A part of the creature `name` that an older build saved, and why a script can't have it.
pub data Unloadable { name: Text, part: Part, reason: BadInput }

pub type Part = name | field(Text, FieldFlaw) | text(field: Text)

// The first and last lines of an export. In a script they're also comments.
const opening = "# bestiary export"
const closing = "# end of export"

// Returns the script that adds these records, in this order. Each name, field and text is first
// read as a script would read it. A parent's name is read with the parent's own record.
pub fn write(rows: [Row]) -> Text {
  var script = "{opening}\n"
  for row in rows {
    _ = syntax.parse_name(row.name) catch reason {
      fail Unloadable { name: row.name, part: :name, reason }
    }

    script.add("add {shlex.quote(row.name)}")
    if row.record.parent is some(parent) { script.add(" --parent {shlex.quote(parent)}") }
    for field in row.record.settings.keys().sorted() {
      setting = row.record.setting(field)
      check_setting(row.name, field, setting)
      script.add(" {setting_words(shlex.quote(field), setting)}")
    }

    script.add("\n")
  }

  script.add("{closing}\n")
  script
}

fn check_setting(name: Str, field: Str, setting: Setting) {
  if syntax.field_flaw(field) is some(flaw) {
    fail Unloadable { name, part: :field(field, flaw), reason: flaw.complaint(field) }
  }

  if setting is :replace(:text(text)) {
    _ = syntax.parse_text(text) catch reason {
      fail Unloadable { name, part: :text(field), reason }
    }
  }
}

// The two sides are quoted separately, since a whole word with = in it would always get quotes.
fn setting_words(quoted_field: Str, setting: Setting) -> Text {
  match setting {
    :replace(:number(number)) => "{quoted_field}={numbers.text(number)}"
    :replace(:text(text)) => "{quoted_field}={shlex.quote(text)}"
    :adjust(amount) if amount < 0 => "{quoted_field}-={numbers.text(-amount)}"
    :adjust(amount) => "{quoted_field}+={numbers.text(amount)}"
    :scale(factor) => "{quoted_field}*={numbers.text(factor)}"
    :clear => "--clear {quoted_field}"
    :inherit => panic("a record doesn't store what it inherits")
  }
}

// An export that's added to a file with no newline at its end begins in the middle of a line. So
// its opening may follow the last export's closing, or whatever a cut has left of a line.
type Mark = opens | closes | closes_then_opens | opens_after_text

fn mark_on(line: Str) -> Mark? {
  if line == closing { return :closes }

  before = try line.strip_suffix(opening)
  if before.is_empty() {
    :opens
  } else if before == closing {
    :closes_then_opens
  } else {
    :opens_after_text
  }
}

// Each export has to be opened, and then closed before the next one or the end.
pub fn check_marks(script: Str) {
  var opened_at: Int? = none
  for at, text in script.lines() {
    line = at + 1
    mark = mark_on(text.trim()) else continue
    if opened_at is some(start) {
      match mark {
        :closes => opened_at = none
        :closes_then_opens => opened_at = line
        :opens | :opens_after_text => fail cut_short(start, "begins", closing)
      }
    } else {
      match mark {
        :opens => opened_at = line
        :closes | :closes_then_opens => fail cut_short(line, "ends", opening)
        :opens_after_text => {}  // No export was cut here, so this is just the end of a comment.
      }
    }
  }

  if opened_at is some(start) { fail cut_short(start, "begins", closing) }
}

fn cut_short(line: Int, verb: Str, missing: Str) -> BadInput {
  BadInput {
    message: "line {line}: the export that {verb} here was cut short, and has no '{missing}'",
  }
}
