// Reads a script of changes, with one command on each line, quoted as in a shell.
import cli
import shlex
import ./changes { Change }
import ./commands { Command }
import ./exports
import ./syntax { BadInput }

// `line` is none for a change that was given on the command line.
pub data Request { change: Change, line: Int? = none }

pub fn parse(input: [u8]) -> List<Request> {
  // This comes first, since a cut may leave half a command, or half a character.
  exports.check_marks(input.utf8_lossy())

  script = input.utf8() else fail BadInput { message: "the script isn't UTF-8" }
  var requests = List<Request>()
  for at, text in script.lines() {
    line = at + 1
    change = parse_line(text) catch bad { fail BadInput { message: "line {line}: {bad.message}" } }
    if change is some(found) { requests.push(Request { change: found, line }) }
  }

  requests
}

// Returns none for a blank line or a comment.
fn parse_line(line: Str) -> Change? {
  words = shlex.split(line, skip_comments: true)
    else fail BadInput { message: "a quote is left open" }
  if words.is_empty() { return none }

  if comment_of(line) is some(comment) {
    word = comment[..comment.find_in(ascii_set(" \t")) else comment.size]
    if word != "#" {
      fail BadInput { message: "{word}: quote the word, or put a space after # to begin a comment" }
    }
  }

  command = cli.parse<Command>("bestiary", words) catch e { fail BadInput { message: "{e}" } }
  if commands.repeated_option(words) is some(option) {
    fail BadInput { message: "{option} was given twice" }
  }

  command.change() else fail BadInput { message: "{words[0]} can't be used in a script" }
}

// Returns what a shell would take for the line's comment. To follow the same rules of quoting, it
// looks for the first # up to which skipping comments makes a difference.
fn comment_of(line: Str) -> Str? {
  var signs = List<Int>()
  for at, byte in line.bytes {
    if byte == '#' { signs.push(at) }
  }

  first = signs.partition_point(at => {
    shlex.split(line[..at + 1], skip_comments: true) == shlex.split(line[..at + 1])
  })

  line[(try signs.get(first))..]
}
