import ./commands { FindOptions }
import ./model
import ./numbers { Amount, whole }
import ./records { Record }

fn in_120ths(printed: Str) -> i128 {
  (top, bottom) = printed.cut('/')
  i128.parse(top) * 120 / i128.parse(bottom else "1")
}

// Reads back a line such as "hp = 19 (12 from a, +5 from b, +2 from c)", as a user would.
fn value_and_parts(printed: Str) -> (i128, List<i128>) {
  (head, some(sources)) = printed.cut_text(" (") else panic("a value is followed by its sources")
  (_, some(value)) = head.cut_text(" = ") else panic("the field has a value")
  (in_120ths(value), sources.split_text(", ").map(source => in_120ths(source.cut(' ').0)))
}

fn expect_to_add_up(base: Amount, amounts: [Amount]) {
  settings =
    [fields.Setting.replace(:number(base))] + amounts.map(amount => fields.Setting.adjust(amount))
  links = List.filled_by(settings.size, at => Link { name: "c{at}", setting: settings[at] })
  total = i128(base) + amounts.sum(amount => i128(amount))

  rows = links.map(link => Row {
    name: link.name,
    record: Record { settings: Map.of_pairs([("hp", link.setting)]) },
  })

  expect value_and_parts(creature(rows).lines()[1])
    == (total, [i128(base)] + amounts.map(amount => i128(amount)))

  traces: Map<Text, Trace> = Map.of_pairs([("hp", fields.trace_down(Trace {}, links))])
  expect value_and_parts(matches([Candidate { name: "imp", record: Record {}, traces }]))
    == (total, [i128(base), total - base])
}

test "the numbers that show and find print add up to the value" (
  base: model.Number,
  first: model.Number,
  others: List<model.Number>,
) {
  expect_to_add_up(base.amount(), [first.amount()] + others.map(number => number.amount()))
}

test "printed sums add up even if they're negative, zero, long or beyond 64 bits" {
  expect_to_add_up(12, [-1, -2])
  expect_to_add_up(12, [5, -5, 0])
  expect_to_add_up(0, List.filled(300, -1))
  least = whole(Int.min_value())
  expect_to_add_up(least, [least, least])
}

test "a plan words each bound as it was typed" {
  (words, wording) = each(
    ("cr<2", "cr < 2"),
    ("cr<=1/8", "cr <= 1/8"),
    ("cr>-1/8", "cr > -1/8"),
    ("cr=1/4", "cr = 1/4"),
    ("cr>4 cr<6", "4 < cr < 6"),
    ("cr>=1/2 cr<=3", "1/2 <= cr <= 3"),
  )
  expect commands.filters(words.words().map(word => copy word), FindOptions {
    under: none,
    explain: false,
  }).map(filter => filter_text(filter)) == [wording]
}
