// Reads a script of changes, with one command on each line, quoted as in a shell.
import cli
import shlex
import ./changes { Change }
import ./commands { Command }
import ./exports
import ./syntax { BadInput }

// `line` is none for a change that was given on the command line.
pub data Request { change: Change, line: Int? = none }

pub fn parse(input: [u8]) -> List<Request> {
  // This comes first, since a cut may leave half a command, or half a character.
  exports.check_marks(input.utf8_lossy())

  script = input.utf8() else fail BadInput { message: "the script isn't UTF-8" }
  var requests = List<Request>()
  for at, text in script.lines() {
    line = at + 1
    change = parse_line(text) catch bad { fail BadInput { message: "line {line}: {bad.message}" } }
    if change is some(found) { requests.push(Request { change: found, line }) }
  }

  requests
}

// Returns none for a blank line or a comment.
fn parse_line(line: Str) -> Change? {
  words = shlex.split(line, skip_comments: true)
    else fail BadInput { message: "a quote is left open" }
  if words.is_empty() { return none }

  if comment_of(line) is some(comment) {
    word = comment[..comment.find_in(ascii_set(" \t")) else comment.size]
    if word != "#" {
      fail BadInput { message: "{word}: quote the word, or put a space after # to begin a comment" }
    }
  }

  command = cli.parse<Command>("bestiary", words) catch e { fail BadInput { message: "{e}" } }
  if commands.repeated_option(words) is some(option) {
    fail BadInput { message: "{option} was given twice" }
  }

  command.change() else fail BadInput { message: "{words[0]} can't be used in a script" }
}

const word_separators = ascii_set(" \t\r")

// Returns the rest of the line from the first unquoted # that begins a word. `shlex.split` drops
// that without saying where it began. It has already found that no quote before it is left open.
fn comment_of(line: Str) -> Str? {
  var at = 0, is_between_words = true
  while at < line.size {
    if is_between_words and line[at] == '#' { return line[at..] }

    is_between_words = word_separators.has(line[at])
    at = match line.bytes[at..] {
      ['\\', ..] => at + 2
      ['\'', ..] => past_quote(line, at, has_escapes: false)
      ['"', ..] => past_quote(line, at, has_escapes: true)
      ['$', '\'', ..] => past_quote(line, at + 1, has_escapes: true)
      else => at + 1
    }
  }

  none
}

// Returns the position after the quote that closes the one at `start`.
fn past_quote(line: Str, start: Int, has_escapes: Bool) -> Int {
  var at = start + 1
  while line[at] != line[start] {
    at += if has_escapes and line[at] == '\\' { 2 } else { 1 }
  }

  at + 1
}
