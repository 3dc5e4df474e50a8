// A puzzle, and its stored solution.
import ./board { Board }
import ./geometry { Direction, Mirrors }
import ./plan

pub data Chamber {
  name: Text,
  advice: Text,
  notches: List<Mirrors>,
  solution: Text,  // a letter for each step: u, d, l or r
  plan: Text,
}

pub fn Chamber.start(self) -> Board {
  Board.new(plan.parse(@plan, @notches)) catch e { panic("the plan of {@name} is wrong: {e}") }
}

// The steps that the stored solution takes. No escape takes fewer, as chambers.tests shows.
pub fn Chamber.par(self) -> Size { @solution.size }

pub fn Chamber.solution_steps(self) -> List<Direction> {
  @solution.char_list().map(letter => match letter {
    'u' => Direction.up
    'd' => Direction.down
    'l' => Direction.left
    'r' => Direction.right
    else => panic("a solution has a letter that isn't a step")
  })
}

// Whether every step of the solution is allowed, and the last is the first to reach the exit.
pub fn Chamber.has_working_solution(self) -> Bool {
  var played = @start()
  for direction in @solution_steps() {
    if played.has_escaped() or played.step(direction) is :refused(_, _) { return false }
  }

  played.has_escaped()
}

test "a solution works only if it ends at the exit, with no refusals" {
  (solution, works) = each(("uu", true), ("u", false), ("luu", false), ("uudu", false))
  tiny = Chamber {
    name: "",
    advice: "",
    notches: [:vertical],
    solution,
    plan: "# > #\n# . #\n# @ #",
  }

  expect tiny.has_working_solution() == works
}
