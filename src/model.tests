// Plays random chambers beside a plain model of the rules. The model knows nothing of symmetries.
// It bounces glass off each active mirror in turn, until no new reflection appears.
import random
import ./board { Board }
import ./geometry { Cell, Direction, Mirrors }
import ./scene { Layout, Obstacle, Obstruction, Scene, Tile }
import ./shard { Hue, Shard }

pub table lines_of(mirrors: Mirrors) -> Str {
  :vertical   => "|"
  :horizontal => "-"
  :rising     => "/"
  :falling    => "\\"
  :cross      => "|-"
  :diagonals  => "/\\"
  :star       => "|-/\\"
}

pub fn bounce(cell: Cell, line: Char) -> Cell {
  match line {
    '|' => Cell { x: -cell.x, y: cell.y }
    '-' => Cell { x: cell.x, y: -cell.y }
    '/' => Cell { x: -cell.y, y: -cell.x }
    else => Cell { x: cell.y, y: cell.x }
  }
}

// A figure, and then all of its reflections.
fn copies(figure: [Cell], mirrors: Mirrors) -> List<List<Cell>> {
  var found: List<List<Cell>> = [figure], done = 0
  while done < found.size {
    for line in lines_of(mirrors).chars {
      found.push_unique(found[done].map(cell => bounce(cell, line)))
    }

    done += 1
  }

  found
}

pub fn seen(now: Scene, piece: Shard) -> List<Cell> { copies(piece.cells, now.mirrors()).join([]) }

pub fn is_hole(now: Scene, cell: Cell) -> Bool {
  now.tile_at(cell) is :pit
    and not now.shards.any(piece => piece.is_sunk and seen(now, piece).has(cell))
}

// What stops glass on a tile that this many shards would stand on.
table stopper(tile: Tile, shards: Int, has_dust: Bool) -> Obstacle? {
  :wall or :outside | _ | _     => :wall
  :scratch          | _ | _     => :scratch
  :rim              | _ | _     => :rim
  :exit             | _ | _     => :exit
  _                 | 1 | false => none
  _                 | 1 | true  => :dust
  _                 | _ | _     => :shard
}

pub fn collisions(now: Scene) -> Set<Obstruction> {
  standing = now.shards.filter(piece => not piece.is_sunk).map(piece => seen(now, piece))
  Set.of(standing.join([]).filter_map(cell => {
    shards = standing.count(cells => cells.has(cell))
    stopper(now.tile_at(cell), shards, cell == now.dust)
      .map(obstacle => Obstruction { cell, obstacle })
  }))
}

pub fn shifted(cells: [Cell], direction: Direction) -> List<Cell> {
  cells.map(cell => Cell { x: cell.x + direction.dx, y: cell.y + direction.dy })
}

// Where each copy of a figure has the cell (2, 1), from the copy that lies on top downward.
const stacking: List<(Int, Int)> = [
  (2, 1),
  (-2, 1),
  (2, -1),
  (-1, -2),
  (1, 2),
  (-2, -1),
  (-1, 2),
  (1, -2),
]

// The way that a true piece would go, for each of its copies that can be pushed at `target`.
fn ways_to_go(
  piece: Shard,
  mirrors: Mirrors,
  target: Cell,
  direction: Direction,
) -> List<Direction> {
  if piece.cells.has(target) { return [direction] }

  size = piece.cells.size
  var ways = List<Direction>()
  for (x, y) in stacking {
    for way in Direction.all {
      figure = piece.cells + shifted(piece.cells, way) + [Cell { x: 2, y: 1 }]
      for cells in copies(figure, mirrors) {
        (from, to) = (cells[..size], cells[size..2 * size])
        if cells[2 * size] == Cell { x, y }
            and from.has(target)
            and shifted(from, direction) == to {
          ways.push(way)
        }
      }
    }
  }

  ways
}

// What a step could lead to with nothing in the way, starting with the first choice.
fn attempts(now: Scene, direction: Direction) -> List<Scene> {
  var walked = Scene { ..now, dust: shifted([now.dust], direction)[0] }
  for index, piece in now.shards {
    if piece.is_sunk or not seen(now, piece).has(walked.dust) { continue }
    return ways_to_go(piece, now.mirrors(), walked.dust, direction).map(way => {
      var pushed = walked
      pushed.shards[index].cells = shifted(piece.cells, way)
      pushed
    })
  }

  if now.tile_at(walked.dust) is :rim and now.tile_at(now.dust) is not :rim {
    walked.notch = (now.notch + 1) % now.layout.notches.size
  }

  [walked]
}

pub fn dropped(now: Scene) -> Scene {
  var after = now
  for edit piece in after.shards {
    if seen(now, piece).all(cell => is_hole(now, cell)) { piece.is_sunk = true }
  }

  after
}

// The scene that follows a step, and what to highlight in it.
pub fn answer(now: Scene, direction: Direction) -> (Scene, Set<Obstruction>) {
  cell = shifted([now.dust], direction)[0]
  if now.tile_at(cell) is :wall | :outside {
    return (now, Set.of([Obstruction { cell, obstacle: :wall }]))
  }

  if is_hole(now, cell) { return (now, Set.of([Obstruction { cell, obstacle: :pit }])) }

  choices = attempts(now, direction)
  chosen = choices.first_where(tried => collisions(tried).is_empty())
    else return (now, collisions(choices[0]))

  (dropped(chosen), Set())
}

fn random_cell(edit rng: random.Rng) -> Cell { Cell { x: rng.below(7) - 3, y: rng.below(7) - 3 } }

fn random_scene(edit rng: random.Rng) -> Scene {
  var tiles = Map<Cell, Tile>()
  for x in -3..=3 {
    for y in -3..=3 { tiles[Cell { x, y }] = :floor }
  }

  for tile in [Tile.wall, :pit, :pit, :rim] {
    for cell in copies([random_cell(edit rng)], :star).join([]) { tiles[cell] = tile }
  }

  for tile in [Tile.scratch, :exit] {
    cell = random_cell(edit rng)
    if tiles.get(cell) is some(:floor) { tiles[cell] = tile }
  }

  var shards = List<Shard>()
  for hue in Hue.all[..1 + rng.below(3)] {
    var cells: List<Cell> = [random_cell(edit rng)]
    for _ in 0..rng.below(3) {
      cells.push_unique(shifted(cells, Direction.all[rng.below(4)])[0])
    }

    shards.push(Shard { hue, cells })
  }

  notches = List.filled_by(3, _ => Mirrors.all[rng.below(Mirrors.all.size)])
  Scene {
    layout: Frozen.of(Layout { radius: 3, tiles, notches }),
    notch: 0,
    shards,
    dust: random_cell(edit rng),
  }
}

pub fn random_board(edit rng: random.Rng) -> Board {
  loop {
    start = random_scene(edit rng)
    if collisions(start).is_empty() and start.tile_at(start.dust) is :floor {
      return Board.new(start)
    }
  }
}

fn step_beside_model(edit played: Board, direction: Direction) {
  expected = answer(played.scene, direction)
  blamed = match played.step(direction) {
    :made(_) => Set<Obstruction>()
    :refused(_, obstructions) => Set.of(obstructions)
  }

  expect (played.scene, blamed) == expected
}

test "random play matches the model" (seed: u64) {
  var rng = random.new(seed)
  var played = random_board(edit rng)
  for _ in 0..100 { step_beside_model(edit played, Direction.all[rng.below(4)]) }
}

// Random play seldom comes upon these.
test "a push where reflections overlap matches the model" (seed: u64, direction: Direction) {
  var rng = random.new(seed)
  var played = random_board(edit rng)
  while attempts(played.scene, direction).size < 2 { played = random_board(edit rng) }
  step_beside_model(edit played, direction)
}
