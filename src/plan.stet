// Reads a chamber's plan: a square of symbols with an odd side, and a space between symbols.
//
//     #  wall      .  floor     o  pit        x  scratch
//     =  rim       >  exit      @  the dust   R G B V  the cells of a true piece, by its color
//
// Reflections aren't drawn in a plan. The dust and the true pieces stand on floor.
import ./geometry { Cell, Mirrors, Symmetry }
import ./scene { Layout, Scene, Tile }
import ./shard { Hue, Shard }

pub type PlanError =
  | no_mirrors
  | not_an_odd_square
  | unknown_symbol(Char)
  | not_one_dust
  | asymmetric(Cell)

table tile_for(symbol: Char) -> Tile? {
  '#'                                    => :wall
  '.' or '@' or 'R' or 'G' or 'B' or 'V' => :floor
  'o'                                    => :pit
  'x'                                    => :scratch
  '='                                    => :rim
  '>'                                    => :exit
  else                                   => none
}

table hue_for(symbol: Char) -> Hue? {
  'R'  => :ruby
  'G'  => :emerald
  'B'  => :sapphire
  'V'  => :amethyst
  else => none
}

// A scratch and the exit belong to just one sector. This is what the others have in their place.
table repeated_as(tile: Tile) -> Tile {
  :scratch => :floor
  :exit    => :wall
  else     => tile
}

fn check_symmetry(start: Scene, symmetry: Symmetry) {
  for cell, tile in start.layout.tiles {
    if repeated_as(start.tile_at(symmetry.reflect(cell))) != repeated_as(tile) {
      fail PlanError.asymmetric(cell)
    }
  }
}

pub fn parse(plan: Str, notches: [Mirrors]) -> Scene {
  if notches.is_empty() { fail PlanError.no_mirrors }
  lines = plan.lines()
  if lines.size % 2 == 0 { fail PlanError.not_an_odd_square }

  radius = lines.size / 2
  var tiles = Map<Cell, Tile>(), pieces = Map<Hue, List<Cell>>(), specks = List<Cell>()
  for row, line in lines {
    for column, symbol in line.char_list() {
      if symbol == ' ' { continue }
      if column % 2 == 1 or column / 2 >= lines.size { fail PlanError.not_an_odd_square }

      cell = Cell { x: column / 2 - radius, y: row - radius }
      tiles[cell] = tile_for(symbol) else fail PlanError.unknown_symbol(symbol)
      if hue_for(symbol) is some(hue) { pieces.get_or_insert(hue, []).push(cell) }
      if symbol == '@' { specks.push(cell) }
    }
  }

  [dust] = specks else fail PlanError.not_one_dust
  shards = pieces.map((hue, cells) => Shard { hue, cells })
  start = Scene { layout: Frozen.of(Layout { radius, tiles, notches }), notch: 0, shards, dust }
  for symmetry in Symmetry.all {
    if notches.any(mirrors => mirrors.links(symmetry)) { check_symmetry(start, symmetry) }
  }

  start
}
