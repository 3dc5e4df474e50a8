import ./geometry { Mirrors }
import ./plan
import ./scene { Obstacle }

fn board_of(drawing: Str, notches: [Mirrors]) -> Board { Board.new(plan.parse(drawing, notches)) }

fn at(x: Int, y: Int) -> Cell { Cell { x, y } }

fn glass(board: Board) -> Set<Cell> {
  Set.of(board.scene.layout.tiles.keys().filter(cell => board.scene.shard_at(cell) is not none))
}

fn blamed(outcome: Outcome) -> Set<(Cell, Obstacle)> {
  :refused(_, obstructions) = outcome else return Set()
  Set.of(obstructions.map(found => (found.cell, found.obstacle)))
}

test "a push is repeated in every sector, and the dust isn't" {
  var board = board_of(
    """
      . . . . .
      . . @ R .
      . . . . .
      . . . . .
      . . . . .
      """,
    [:cross],
  )
  expect board.step(:left) == :made(:push(0, :flip_vertical))
  expect glass(board) == Set.of([at(2, -1), at(-2, -1), at(2, 1), at(-2, 1)])
  expect board.scene.dust == at(-1, -1)
}

test "a scratch stops a push from far away, and is blamed for it" {
  var board = board_of(
    """
      . . . . .
      . . @ R .
      . . . . .
      x . . . .
      . . . . .
      """,
    [:cross],
  )
  before = board.scene
  expect blamed(board.step(:right)) == Set.of([(at(-2, 1), Obstacle.scratch)])
  expect board.scene == before
}

test "the dust walks over a scratch and out, but not into a wall or a pit" {
  var board = board_of("# > #\n# x #\no @ o", [:vertical])
  expect blamed(board.step(:left)) == Set.of([(at(-1, 1), Obstacle.pit)])
  expect blamed(board.step(:down)) == Set.of([(at(0, 2), Obstacle.wall)])
  expect board.step(:up) == :made(:walk) and not board.has_escaped()
  expect blamed(board.step(:right)) == Set.of([(at(1, 0), Obstacle.wall)])
  expect board.step(:up) == :made(:walk) and board.has_escaped()
}

test "a shard doesn't push another, or go through the exit" {
  (beyond, obstacle) = each(("G", Obstacle.shard), (">", Obstacle.exit), ("=", Obstacle.rim))
  var board = board_of(". {beyond} .\n. R .\n. @ .", [:vertical])
  expect blamed(board.step(:up)) == Set.of([(at(0, -1), obstacle)])
}

test "a shard that's pushed off a mirror splits around the dust" {
  var board = board_of(". . .\n@ R .\n. . .", [:vertical])
  expect board.step(:right) is :made(_)
  expect glass(board) == Set.of([at(-1, 0), at(1, 0)])
  expect board.scene.shards[0].cells == [at(1, 0)]
}

test "a true piece takes the push, even if only the reflection under it has room" {
  var board = board_of(
    """
      . . . . .
      x . R R .
      . @ R . .
      . . . . .
      . . . . .
      """,
    [:vertical],
  )
  expect blamed(board.step(:right)) == Set.of([(at(-2, -1), Obstacle.scratch)])
}

test "a reflection can't be pushed onto the dust" {
  var board = board_of(
    """
      . . . . .
      . . . . .
      . . R R @
      . . . . .
      . . . . .
      """,
    [:vertical],
  )
  expect blamed(board.step(:left)) == Set.of([(at(1, 0), Obstacle.dust)])
}

test "a shard fills a pit in every sector" {
  var board = board_of(". . @\n. . R\no . o", [:vertical])
  expect board.step(:down) is :made(_) and glass(board).is_empty()
  for direction in [Direction.down, :left, :left] { expect board.step(direction) == :made(:walk) }
}

test "a long shard sinks only when all of it is over pits" {
  var board = board_of(
    """
      . . @ . .
      . . R . .
      . . R . .
      . . o . .
      . . o . .
      """,
    [:vertical],
  )
  expect board.step(:down) is :made(_) and not board.scene.shards[0].is_sunk
  expect board.step(:down) is :made(_) and board.scene.shards[0].is_sunk
}

test "a board can't start with a reflection on the dust" {
  expect board_of(". . .\nR . @\n. . .", [:vertical]) fails ImpossibleScene {}
}

fn rimmed(corner: Str) -> Text {
  """
    = = = = =
    = . @ R =
    = . . . =
    = . . {corner} =
    = = = = =
    """
}

test "stepping onto the rim recasts the reflections, and leaves the true piece" {
  var board = board_of(rimmed("."), [:vertical, :horizontal])
  expect glass(board) == Set.of([at(1, -1), at(-1, -1)])
  expect board.step(:up) == :made(:turn)
  expect glass(board) == Set.of([at(1, -1), at(1, 1)])
}

test "walking along the rim turns nothing, and stepping back on turns the tube again" {
  var board = board_of(rimmed("."), [:vertical, :horizontal])
  _ = board.step(:up)
  for direction in [Direction.left, :right, :down] { expect board.step(direction) == :made(:walk) }
  expect board.step(:up) == :made(:turn) and board.scene.mirrors() == :vertical
}

test "the tube won't turn if a new reflection has no room" {
  var board = board_of(rimmed("x"), [:vertical, :horizontal])
  before = board.scene
  expect blamed(board.step(:up)) == Set.of([(at(1, 1), Obstacle.scratch)])
  expect board.scene == before
}

test "a bridge moves with the mirrors, and a shard that stood on it drops" {
  var start = plan.parse(
    """
      . . = . .
      . o . o .
      . . . . .
      . o . o .
      . . = . @
      """,
    [:vertical, :horizontal],
  )
  start.shards = [
    Shard { hue: :ruby, cells: [at(1, -1)], is_sunk: true },
    Shard { hue: :emerald, cells: [at(-1, -1)] },
  ]
  var board = Board.new(start)
  expect board.step(:left) == :made(:walk) and not board.scene.shards[1].is_sunk
  expect not board.scene.bears_dust(at(1, 1))
  expect board.step(:left) == :made(:turn) and board.scene.shards[1].is_sunk
  expect board.scene.bears_dust(at(1, 1))
}
