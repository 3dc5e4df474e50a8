import ./board { Board }
import ./geometry { Cell, Direction }

// The fewest steps to the exit, by a breadth-first search, or none if there's no way out.
fn fewest_steps(puzzle: Chamber) -> Int? {
  var frontier: List<Board> = [puzzle.start()]
  var visited = Set.of(frontier.map(each_board => position(each_board)))
  var steps = 0
  while not frontier.is_empty() {
    steps += 1
    for before in replace(edit frontier, []) {
      for direction in Direction.all {
        var after = copy before
        if after.step(direction) is :refused(_, _) { continue }
        if after.has_escaped() { return steps }
        if visited.has(position(after)) { continue }
        visited.add(position(after))
        frontier.push(after)
      }
    }
  }

  none
}

fn position(played: Board) -> List<Int> {
  now = played.scene
  var numbers: List<Int> = [now.notch, now.dust.x, now.dust.y]
  for shard in now.shards {
    numbers.extend([shard.cells[0].x, shard.cells[0].y, if shard.is_sunk { 1 } else { 0 }])
  }

  numbers
}

test "each stored solution works, and there's no shorter one" {
  puzzle = all[each(0..all.size)]
  expect puzzle.has_working_solution()
  expect fewest_steps(puzzle) == puzzle.solution.size
}

test "a chamber's scratches make it harder" {
  puzzle = all[each(0..all.size)]
  if not puzzle.plan.contains("x") { return }
  polished = Chamber { ..puzzle, plan: puzzle.plan.replace("x", ".") }
  expect fewest_steps(polished) is some(steps) and steps < puzzle.solution.size
}

test "a chamber that has several notches can't be left without turning the tube" {
  puzzle = all[each(0..all.size)]
  if puzzle.notches.size == 1 { return }
  jammed = Chamber { ..puzzle, notches: [puzzle.notches[0]] }
  expect fewest_steps(jammed) is none
}

// There would be no cell to highlight for glass that was stopped by the outside.
test "glass can't reach the edge of a chamber" {
  start = all[each(0..all.size)].start().scene
  for cell, tile in start.layout.tiles {
    if tile is :floor | :pit {
      expect Direction.all.all(direction => start.tile_at(cell.neighbor(direction)) is not :outside)
    }
  }
}

fn after_steps(number: Int, steps: Str) -> Board {
  puzzle = Chamber { ..all[number - 1], solution: steps }
  var played = puzzle.start()
  for direction in puzzle.solution_steps() { _ = played.step(direction) }
  played
}

test "a scratch that stops the upper of two reflections doesn't stop a push of the lower" {
  var played = after_steps(13, "urrdldluurulllddr")
  expect played.step(:right) == :made(:push(0, :right_turn))
  expect played.scene.shards[0].cells == [Cell { x: 3, y: 1 }, Cell { x: 3, y: 2 }]
}

test "where two reflections both have room, the upper is pushed" {
  var played = after_steps(14, "ruudrddlurulrrlrlrllududrdl")
  expect played.step(:left) == :made(:push(3, :flip_horizontal))
  expect played.scene.shards[3].cells == [Cell { x: -1, y: 4 }]
}
