import ./plan

fn after_steps(directions: [Direction]) -> Play {
  var played = Play.new(Board.new(plan.parse("# > #\n# . #\n# @ #", [:vertical])))
  for direction in directions { played.step(direction) }
  played
}

test "a refused step isn't counted, and needs no undo" {
  var played = after_steps([:up, :left])
  expect played.now.steps == 1 and played.outcome is some(:refused(_, _))
  played.undo()
  expect played == after_steps([])
}

test "undo and restart do nothing at the start" {
  var played = after_steps([])
  played.undo()
  played.restart()
  expect played == after_steps([])
}

test "a restart can be undone" {
  var played = after_steps([:up])
  played.restart()
  expect played.now == after_steps([]).now
  played.undo()
  expect played.now == after_steps([:up]).now
}

test "the dust stays out once it has escaped" {
  expect after_steps([:up, :up, :down]) == after_steps([:up, :up])
}
