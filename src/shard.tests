fn shard_at(places: [(Int, Int)]) -> Shard {
  Shard { hue: :ruby, cells: places.map(((x, y)) => Cell { x, y }) }
}

test "the reflection of a bent shard bends the other way" {
  bent = shard_at([(1, 0), (2, 0), (2, 1)])
  mirrored = shard_at([(-1, 0), (-2, 0), (-2, 1)])
  expect bent.pattern(:vertical) == bent.cells + mirrored.cells
}

test "pushing a reflection moves the true piece the mirrored way" {
  shard = shard_at([(3, 1)])
  expect shard.pushed(:identity, :right) == shard_at([(4, 1)])
  expect shard.pushed(:flip_vertical, :right) == shard_at([(2, 1)])
  expect shard.pushed(:flip_falling, :right) == shard_at([(3, 2)])
  expect shard.pushed(:right_turn, :right) == shard_at([(3, 0)])
}

test "on a mirror, the true piece lies on top of its reflection" {
  expect shard_at([(0, 2)]).image_at(:star, Cell { x: 0, y: 2 }) == :identity
}
