import random
import ./cells
import ./frames { parse_guests }

fn keys_in(edit roster: Roster, cell: [u8]) -> List<Text>? {
  var batch = Batch.new()
  text = concat(["a;", cell, ";b".repeat(cells.margin / 2)])
  if not roster.read_guests(text, 2, 2 + cell.size, edit batch) { return none }
  keys = roster.numbers.keys()
  batch.end_row("id", Moment.epoch(), 0.0)
  batch.guests_of(0).map(number => keys[number]).sorted()
}

const names: List<Text> = [
  "",
  " ",
  "Ana",
  " ANA",
  "Ana\u{0}",
  "Zoë",
  "zoe\u{308}",
  "Eight ch",
  "Sixteen letters.",
  "Sixteen letters.1",
  "Sixteen letters.2",
  "A name that is so long that it reaches across more than one whole vector",
]

test "guests are read as the frames module reads them" (seed: u64, other: Text) {
  var rng = random.new(seed), roster = Roster {}
  all = names + [other]
  for _ in 0..10 {
    cell = List.filled_by(rng.below(14), _ => all[rng.below(all.size)]).join(";")
    expect keys_in(edit roster, cell) == parse_guests(cell)
  }
}

test "a cell may end anywhere in a vector" {
  var roster = Roster {}
  cell = "{"x".repeat(each(57..68))};y"
  expect keys_in(edit roster, cell) == parse_guests(cell)
}

test "the table grows, and still finds everyone" {
  var roster = Roster {}
  cell = List.filled_by(600, n => "{names[n % names.size]} {n}").join(";")
  for _ in 0..2 { expect keys_in(edit roster, cell) == parse_guests(cell) }
  expect roster.spellings.size == 600
}

test "a name has to be UTF-8" {
  var roster = Roster {}
  expect keys_in(edit roster, [0x41, 0xc3, ';', 0xab]) is none
}

test "names that differ only at their ends are told apart, even in the same slot" {
  var roster = Roster {}
  start = "x".repeat(each(0, 6, 7, 14, 15, 16, 17, 30))
  endings = List.filled_by(94, n => "{Char(u8(33 + n))}")
  cell = endings.flat_map(end => ["{start}{end}", "{start}y{end}"]).join(";")
  expect keys_in(edit roster, cell) == parse_guests(cell)
}
