// Plays random chambers beside a plain model of the rules. The model knows nothing of symmetries.
// It bounces glass off each active mirror in turn, until no new reflection appears.
import random
import ./board { Board }
import ./geometry { Cell, Direction, Mirrors }
import ./scene { Layout, Obstacle, Obstruction, Scene, Tile }
import ./shard { Hue, Shard }

table lines_of(mirrors: Mirrors) -> Str {
  :vertical   => "|"
  :horizontal => "-"
  :rising     => "/"
  :falling    => "\\"
  :cross      => "|-"
  :diagonals  => "/\\"
  :star       => "|-/\\"
}

fn bounce(cell: Cell, line: Char) -> Cell {
  match line {
    '|' => Cell { x: -cell.x, y: cell.y }
    '-' => Cell { x: cell.x, y: -cell.y }
    '/' => Cell { x: -cell.y, y: -cell.x }
    else => Cell { x: cell.y, y: cell.x }
  }
}

// A figure, and then all of its reflections.
fn copies(figure: [Cell], mirrors: Mirrors) -> List<List<Cell>> {
  var found: List<List<Cell>> = [figure], done = 0
  while done < found.size {
    for line in lines_of(mirrors).chars {
      found.push_unique(found[done].map(cell => bounce(cell, line)))
    }

    done += 1
  }

  found
}

fn seen(now: Scene, piece: Shard) -> List<Cell> { copies(piece.cells, now.mirrors()).join([]) }

fn is_hole(now: Scene, cell: Cell) -> Bool {
  now.tile_at(cell) is :pit
    and not now.shards.any(piece => piece.is_sunk and seen(now, piece).has(cell))
}

// What stops glass on a tile that this many shards would stand on.
table stopper(tile: Tile, shards: Int, has_dust: Bool) -> Obstacle? {
  :wall or :outside | _ | _     => :wall
  :scratch          | _ | _     => :scratch
  :rim              | _ | _     => :rim
  :exit             | _ | _     => :exit
  _                 | 1 | false => none
  _                 | 1 | true  => :dust
  _                 | _ | _     => :shard
}

fn collisions(now: Scene) -> Set<Obstruction> {
  standing = now.shards.filter(piece => not piece.is_sunk).map(piece => seen(now, piece))
  Set.of(standing.join([]).filter_map(cell => {
    shards = standing.count(cells => cells.has(cell))
    stopper(now.tile_at(cell), shards, cell == now.dust)
      .map(obstacle => Obstruction { cell, obstacle })
  }))
}

fn shifted(cells: [Cell], direction: Direction) -> List<Cell> {
  cells.map(cell => Cell { x: cell.x + direction.dx, y: cell.y + direction.dy })
}

// What a step would lead to with nothing in the way. Where two reflections overlap, either may be
// pushed.
fn attempts(now: Scene, direction: Direction) -> List<Scene> {
  var walked = Scene { ..now, dust: shifted([now.dust], direction)[0] }
  var pushes = List<Scene>()
  for index, piece in now.shards {
    if piece.is_sunk { continue }
    for way in Direction.all {
      if piece.cells.has(walked.dust) and way != direction { continue }
      for both in copies(piece.cells + shifted(piece.cells, way), now.mirrors()) {
        from = both[..piece.cells.size]
        if from.has(walked.dust) and shifted(from, direction) == both[piece.cells.size..] {
          var pushed = walked
          pushed.shards[index].cells = shifted(piece.cells, way)
          pushes.push(pushed)
        }
      }
    }
  }

  if not pushes.is_empty() { return pushes }
  if now.tile_at(walked.dust) is :rim and now.tile_at(now.dust) is not :rim {
    walked.notch = (now.notch + 1) % now.layout.notches.size
  }

  [walked]
}

// The scenes that may follow a step, each with what to highlight.
fn answers(now: Scene, direction: Direction) -> List<(Scene, Set<Obstruction>)> {
  attempts(now, direction).map(tried => {
    blamed = if now.tile_at(tried.dust) is :wall | :outside {
      Set.of([Obstruction { cell: tried.dust, obstacle: :wall }])
    } else if is_hole(now, tried.dust) {
      Set.of([Obstruction { cell: tried.dust, obstacle: :pit }])
    } else {
      collisions(tried)
    }

    if not blamed.is_empty() { return (now, blamed) }
    var after = tried
    for edit piece in after.shards {
      if seen(tried, piece).all(cell => is_hole(tried, cell)) { piece.is_sunk = true }
    }

    (after, blamed)
  })
}

fn random_cell(edit rng: random.Rng) -> Cell { Cell { x: rng.below(7) - 3, y: rng.below(7) - 3 } }

fn random_scene(edit rng: random.Rng) -> Scene {
  var tiles = Map<Cell, Tile>()
  for x in -3..=3 {
    for y in -3..=3 { tiles[Cell { x, y }] = :floor }
  }

  for tile in [Tile.wall, :pit, :pit, :rim] {
    for cell in copies([random_cell(edit rng)], :star).join([]) { tiles[cell] = tile }
  }

  for tile in [Tile.scratch, :exit] {
    cell = random_cell(edit rng)
    if tiles.get(cell) is some(:floor) { tiles[cell] = tile }
  }

  var shards = List<Shard>()
  for hue in Hue.all[..1 + rng.below(3)] {
    var cells: List<Cell> = [random_cell(edit rng)]
    for _ in 0..rng.below(3) {
      cells.push_unique(shifted(cells, Direction.all[rng.below(4)])[0])
    }

    shards.push(Shard { hue, cells })
  }

  notches = List.filled_by(3, _ => Mirrors.all[rng.below(Mirrors.all.size)])
  Scene {
    layout: Frozen.of(Layout { radius: 3, tiles, notches }),
    notch: 0,
    shards,
    dust: random_cell(edit rng),
  }
}

fn random_board(edit rng: random.Rng) -> Board {
  loop {
    start = random_scene(edit rng)
    if collisions(start).is_empty() and start.tile_at(start.dust) is :floor {
      return Board.new(start)
    }
  }
}

test "random play matches the model" (seed: u64) {
  var rng = random.new(seed)
  var played = random_board(edit rng)
  for _ in 0..100 {
    direction = Direction.all[rng.below(4)]
    allowed = answers(played.scene, direction)
    blamed = match played.step(direction) {
      :made(_) => Set<Obstruction>()
      :refused(_, obstructions) => Set.of(obstructions)
    }

    expect allowed.has((played.scene, blamed))
  }
}
