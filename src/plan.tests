test "a plan is centered on its middle cell" {
  start = parse("# > #\nR R x\no @ o", [:vertical])
  expect start.dust == Cell { x: 0, y: 1 }
  expect start.shards == [Shard { hue: :ruby, cells: [Cell { x: -1, y: 0 }, Cell { x: 0, y: 0 }] }]
  expect start.tile_at(Cell { x: 0, y: -1 }) == :exit
  expect start.tile_at(Cell { x: 1, y: 0 }) == :scratch
  expect start.tile_at(Cell { x: 2, y: 0 }) == :outside
}

test "a plan has to be symmetrical at every notch" {
  expect parse("# > #\n. . x\no @ o", [:vertical, :horizontal]) fails :asymmetric(_)
}

test "a malformed plan is refused" {
  expect parse("@", []) fails :no_mirrors
  expect parse(each("", "@\n.", "@ .", " @"), [:star]) fails :not_an_odd_square
  expect parse("?", [:star]) fails :unknown_symbol('?')
  expect parse(each(".", "@ . @\n. . .\n. . ."), [:star]) fails :not_one_dust
}

test "a wall, a pit, the rim or a gap needs a twin in each mirror" {
  symbol = each("#", "o", "=", " ")
  drawing = ". {symbol} . . .\n. . . . .\n. . @ . .\n. . . . .\n. . . . ."
  expect parse(drawing, [each(Mirrors.all)]) fails :asymmetric(_)
}
