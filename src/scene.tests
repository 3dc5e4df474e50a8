import ./plan

const corners = """
  R . G
  . @ .
  x . .
  """

test "a reflection collides with a scratch in another sector" {
  expect plan.parse(corners, [:horizontal]).obstructions()
    == [Obstruction { cell: Cell { x: -1, y: 1 }, obstacle: :scratch }]
}

test "two shards collide when each is where the other's reflection falls" {
  expect plan.parse(corners, [:vertical]).obstructions().map(found => found.obstacle)
    == List.filled(4, Obstacle.shard)
}

test "a shard on a mirror doesn't collide with its own reflection" {
  expect plan.parse(". R .\n. @ .\n. . .", [:star]).obstructions().is_empty()
}

test "a reflection is found where it stands" {
  start = plan.parse(corners, [:horizontal])
  expect start.shard_at(Cell { x: 1, y: 1 }) == 1
  expect start.shard_at(Cell { x: 0, y: 1 }) is none
}
