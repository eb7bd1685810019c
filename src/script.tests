import ./changes { Assignment }

pub fn changes_in(script: [u8]) -> List<Change> { parse(script).map(request => request.change) }

// The slow way: a comment begins at the first # at which skipping comments makes a difference.
fn comment_by_shlex(line: Str) -> Str? {
  for at, byte in line.bytes {
    if byte != '#' { continue }

    so_far = line[..at + 1]
    if shlex.split(so_far, skip_comments: true) != shlex.split(so_far) { return line[at..] }
  }

  none
}

// Tries this line, and each one that has up to `more` of the signs that quoting is about after it.
fn expect_same_comments(line: Str, more: Int) {
  if shlex.split(line, skip_comments: true) is not none {
    expect comment_of(line) == comment_by_shlex(line)
  }

  if more == 0 { return }
  for sign in "é#'\"\\$ \t\r".chars { expect_same_comments("{line}{sign}", more - 1) }
}

test "a comment begins where shlex says, in every short line" {
  expect_same_comments(each("", "a $'", "a \"", "a '"), 6)
}

test "a bad line is named by its number" {
  expect parse("# note\n\nadd 'a") fails BadInput { message: "line 3: a quote is left open" }
  expect parse("show a") fails BadInput { message: "line 1: show can't be used in a script" }
  expect parse("fly a") fails BadInput { message: "line 1: unknown command fly" }
}

// What a user may type after `add imp`. It's an assignment to `field`, or begins a comment, or it's
// not clear which.
table Typed     | spelling: Str  | field: Str | is_comment: Bool {
  plain         | "a=1"          | "a"        | false
  inner_sign    | "b#2=1"        | "b#2"      | false
  last_sign     | "c=#"          | "c"        | false
  quoted        | "'#d'=1"       | "#d"       | false
  double_quoted | "\"#e\"=1"     | "#e"       | false
  escaped       | "\\#f=1"       | "#f"       | false
  after_quotes  | "''#g=1"       | "#g"       | false
  in_text       | "h='x #2 # y'" | "h"        | false
  after_escape  | "i=x\\ #2"     | "i"        | false
  in_c_quotes   | "j=$'\\' #2'"  | "j"        | false
  sign          | "#"            | ""         | true
  remark        | "# it's #2"    | ""         | true
  numbered      | "#2"           | ""         | false
  assignment    | "#k=1"         | ""         | false
  two_signs     | "##"           | ""         | false
  empty_quotes  | "#''"          | ""         | false
  other_space   | "#\u{a0}note"  | ""         | false
}

test "each word of a line counts, up to a plain comment, or else the line is refused" (
  drawn: List<Typed>,
) {
  words = Set.of(drawn).keys()
  (gap, ending) = (each(" ", "\t"), each("", "\n", "\r\n"))
  rest = words.map(word => gap + word.spelling).join("") + ending
  expect parse(each("#", "  #add imp") + rest).is_empty()

  end = words.find_where(word => word.field.is_empty()) else words.size
  if words.get(end) is some(word) and not word.is_comment {
    problem = "quote the word, or put a space after # to begin a comment"
    expect parse("\nadd imp{rest}") fails BadInput { message: "line 2: {word.spelling}: {problem}" }
  } else {
    [:add(_, _, assignments)] = changes_in("add imp{rest}") else panic("the line adds a creature")
    expect assignments.map(each => each.field) == words[..end].map(word => copy word.field)
  }
}

test "an old export's field that ends in * loads as a scaling" {
  expect changes_in("# bestiary export\nadd typo 'hp*'=2\n# end of export\n")
    == [:add("typo", none, [Assignment { field: "hp", setting: :scale(2 * 120) }])]
  expect changes_in("add typo hp*=2") == changes_in("add typo 'hp*'=2")
}
