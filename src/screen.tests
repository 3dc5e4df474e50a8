// Types at the game, and compares the picture and the words on its screen with the plain model.
import colors { ColorSupport }
import extra/tui { Frame }
import ./app { ChamberNumber }
import ./chambers
import ./geometry { Cell, Direction }
import ./looks
import ./model
import ./picture { Scale }
import ./scene { Obstacle, Obstruction, Scene }
import ./sitting { Sitting, solution_keys }

// The two sizes that README.md promises, with and without color.
table Window        | columns: Int | rows: Int | scale: Scale | palette: ColorSupport {
  usual             | 80           | 24        | :large       | :true_color
  smallest          | 54           | 13        | :small       | :true_color
  usual_no_color    | 80           | 24        | :large       | :no_color
  smallest_no_color | 54           | 13        | :small       | :no_color
}

const panel_columns = 28

table key_for(direction: Direction) -> Str {
  :up    => "w"
  :down  => "s"
  :left  => "a"
  :right => "d"
}

table name_of(obstacle: Obstacle) -> Str {
  :wall    => "a wall"
  :pit     => "an open pit"
  :scratch => "a scratch"
  :rim     => "the rim"
  :exit    => "the exit"
  :shard   => "another shard"
  :dust    => "you"
}

fn Window.open(self, number: Int) -> Sitting {
  var game = Sitting.new(number, @palette)
  game.session.resize((@columns, @rows))
  game
}

// Expects this picture, and a dial that has its mirrors in brackets.
fn Window.expect_screen(self, frame: Frame, shown: Scene, blamed: Set<Obstruction>) {
  var lit =
    blamed.map(found => if shown.layout.tiles.has(found.cell) { found.cell } else { shown.dust })

  if blamed.any(found => found.obstacle is :dust) { lit.push(shown.dust) }
  looks.expect_picture(
    frame,
    @columns - panel_columns,
    @scale,
    @palette,
    shown,
    Set.of(lit),
    blamed.keys(),
  )

  active = match model.lines_of(shown.mirrors()) {
    "|-" => "+"
    "/\\" => "X"
    "|-/\\" => "*"
    else => model.lines_of(shown.mirrors())
  }

  words = panel_words(frame)
  expect words.contains("[{active}]") and words.count("[") == 1
}

// The words beside the picture, with a space wherever they're wrapped.
fn panel_words(frame: Frame) -> Text {
  text = frame.text()
  (before_title, _) = text.cut_text("Inside the Kaleidoscope")
  left = (before_title.lines().last() else "").char_count()
  var panel = ""
  for line in text.lines() {
    for column, symbol in line.char_list() {
      if column >= left { panel.push_char(symbol) }
    }

    panel.push(' ')
  }

  panel.words().list().join(" ")
}

fn opening_of_refusal(now: Scene, direction: Direction) -> Str {
  ahead = model.shifted([now.dust], direction)[0]
  has_glass = now.shards.any(piece => not piece.is_sunk and model.seen(now, piece).has(ahead))
  if has_glass and not model.is_hole(now, ahead) {
    "Nothing moves: glass would hit"
  } else if now.tile_at(ahead) is :rim {
    "The tube won't turn: glass would land on"
  } else {
    "You can't walk into"
  }
}

// Expects the panel to name one of the things in the way, or nothing if there are none.
fn expect_complaint(frame: Frame, opening: Str, blamed: Set<Obstruction>) {
  words = panel_words(frame)
  named = Obstacle.all.filter(obstacle => words.contains("{opening} {name_of(obstacle)}."))
  expect named.size == min(blamed.size, 1)
  expect named.all(obstacle => blamed.any(found => found.obstacle == obstacle))
}

// Takes a step in the game and in the model's scene, and expects the screen to show the model's
// answer.
fn Window.step_both(self, edit game: Sitting, edit now: Scene, direction: Direction) -> Frame {
  (after, blamed) = model.answer(now, direction)
  frame = game.press(key_for(direction))
  @expect_screen(frame, after, blamed)
  expect_complaint(frame, opening_of_refusal(now, direction), blamed)
  now = after
  frame
}

test "each refusal along each solution is highlighted and named, until the next move" {
  (window, number) = (each(Window.all), each(1..=chambers.all.size))
  puzzle = chambers.all[number - 1]
  var game = window.open(number), now = puzzle.start().scene
  var frame = game.render()
  for steps, onward in puzzle.solution_steps() {
    expect panel_words(frame).contains("Steps {steps} (par {puzzle.solution.size})")
    expect panel_words(frame).contains(puzzle.advice)
    for direction in Direction.all {
      is_refused = not model.answer(now, direction).1.is_empty()
      if is_refused { _ = window.step_both(edit game, edit now, direction) }
    }

    frame = window.step_both(edit game, edit now, onward)
  }
}

test "each kind of obstacle is highlighted, and has its own sentence" {
  window = each(Window.all)
  (number, keys, sentence) = each(
    (1, "a", "You can't walk into a wall."),
    (9, "dww", "You can't walk into a wall."),
    (6, "a", "You can't walk into an open pit."),
    (5, "s", "Nothing moves: glass would hit a wall."),
    (4, "w", "Nothing moves: glass would hit a scratch."),
    (13, "a", "Nothing moves: glass would hit the rim."),
    (2, "assddwdssww", "Nothing moves: glass would hit the exit."),
    (2, "ds", "Nothing moves: glass would hit another shard."),
    (6, "dassdwdwwsaaawdwdssss", "Nothing moves: glass would hit you."),
    (14, "awwsw", "The tube won't turn: glass would land on a scratch."),
    (13, "wdsass", "The tube won't turn: glass would land on another shard."),
  )

  var game = window.open(number), now = chambers.all[number - 1].start().scene
  for key in keys.chars {
    direction = Direction.all.first_where(way => key_for(way) == "{key}") else panic("not a step")
    _ = window.step_both(edit game, edit now, direction)
  }

  expect panel_words(game.render()).contains(sentence)
}

test "a replay shows each position of the solution in turn, and then stays on the last" {
  (window, number) = (each(Window.all), each(1..=chambers.all.size))
  puzzle = chambers.all[number - 1]
  var game = window.open(number), now = puzzle.start().scene

  // This try ends in a refusal, whose highlight mustn't show in the replay.
  own_try = game.press("d".repeat(13))
  expect not game.state.play.obstructions().is_empty()

  var frame = game.press("v")
  window.expect_screen(frame, now, Set())
  for steps, direction in puzzle.solution_steps() {
    game.session.advance(300ms)
    frame = game.render()
    now = model.answer(now, direction).0
    window.expect_screen(frame, now, Set())
    expect panel_words(frame).contains("Steps {steps + 1} (")
    expect panel_words(frame).contains("This is the stored solution.")
  }

  expect now.tile_at(now.dust) == :exit
  game.session.advance(1m)
  expect game.render().runs() == frame.runs()
  expect game.press("q").runs() == own_try.runs() and not game.session.has_quit()
}

test "a peek shows the next mirrors and what would stop them, all through each solution" {
  number = each(1..=chambers.all.size)
  puzzle = chambers.all[number - 1]
  if puzzle.notches.size == 1 { return }

  window = Window.usual
  var game = window.open(number), now = puzzle.start().scene
  for direction in puzzle.solution_steps() {
    turned = Scene { ..now, notch: (now.notch + 1) % puzzle.notches.size }
    var blamed = model.collisions(turned)
    blamed.retain(found => found.obstacle is not :dust)

    frame = game.press(" ")
    window.expect_screen(
      frame,
      if blamed.is_empty() { model.dropped(turned) } else { turned },
      blamed,
    )
    expect_complaint(frame, "The tube won't turn: glass would land on", blamed)
    expect panel_words(frame).contains("the next mirrors would show") == blamed.is_empty()

    _ = game.press(" ")
    _ = window.step_both(edit game, edit now, direction)
  }
}

// What the player does within one try.
type Input = step(Direction) | undo | restart
type Inputs = List<Input> where it.size <= 40

// Each position of a try with its count of steps, from the start to the present.
type History = List<(Scene, Int)>

fn new_history(number: Int) -> History { [(chambers.all[number - 1].start().scene, 0)] }

// Applies the input to the history, and returns its key.
fn apply(edit history: History, input: Input) -> Text {
  (now, steps) = history[history.size - 1]
  match input {
    :step(direction) => {
      (after, blamed) = model.answer(now, direction)
      if blamed.is_empty() and now.tile_at(now.dust) is not :exit {
        history.push((after, steps + 1))
      }

      key_for(direction)
    }
    :undo => {
      history.truncate(max(history.size - 1, 1))
      "u"
    }
    :restart => {
      if steps > 0 { history.push(history[0]) }
      "r"
    }
  }
}

fn expect_latest(frame: Frame, history: History, blamed: Set<Obstruction>) {
  (expected, count) = history[history.size - 1]
  Window.usual.expect_screen(frame, expected, blamed)
  expect panel_words(frame).contains("Steps {count} (")
}

test "u and r agree with a plain list of positions" (number: ChamberNumber, inputs: Inputs) {
  var game = Window.usual.open(number), history = new_history(number)
  for input in inputs {
    frame = game.press(apply(edit history, input))
    expect_latest(frame, history, Set.of(game.state.play.obstructions()))
  }
}

// To the history, playing on is a restart and then the solution's first steps.
fn play_on_in(edit history: History, number: Int, steps: Int) {
  _ = apply(edit history, :restart)
  for direction in chambers.all[number - 1].solution_steps()[..steps] {
    _ = apply(edit history, :step(direction))
  }
}

fn history_of(game: Sitting) -> History {
  kept = game.state.play.past + [game.state.play.now]
  kept.map(position => (position.board.scene, Int(position.steps)))
}

test "Enter hands over each position of each solution, with nothing lit and no mark" {
  number = each(1..=chambers.all.size)
  var watching = Window.usual.open(number), own = new_history(number)

  // This try ends in a refusal.
  for _ in 0..13 { _ = watching.press(apply(edit own, :step(:right))) }
  expect not watching.state.play.obstructions().is_empty()

  _ = watching.press("v")
  for steps in 0..chambers.all[number - 1].solution.size {
    var game = copy watching, history = copy own
    play_on_in(edit history, number, steps)
    expect_latest(game.press("\r"), history, Set())
    expect history_of(game) == history and game.state.fewest_steps.is_empty()
    watching.session.advance(300ms)
    _ = watching.render()
  }
}

data Round { inputs: Inputs, stop: u8 }
type Rounds = List<Round> where it.size <= 3

test "playing on, among steps, undos and restarts, agrees with a plain list of positions" (
  number: ChamberNumber,
  rounds: Rounds,
) {
  var game = Window.usual.open(number), history = new_history(number)
  for round in rounds {
    for input in round.inputs { game.session.send_keys(apply(edit history, input)) }
    _ = game.render()
    marks = copy game.state.fewest_steps

    steps = round.stop % chambers.all[number - 1].solution.size
    play_on_in(edit history, number, steps)
    expect_latest(game.play_on_at(steps), history, Set())
    expect history_of(game) == history and game.state.fewest_steps == marks
  }
}

type WayOut = next | previous | escape_and_enter
data Visit { inputs: Inputs, way_out: WayOut }
type Visits = List<Visit> where it.size <= 8

test "however chambers are left, each has its own list of positions" (
  first: ChamberNumber,
  visits: Visits,
) {
  var game = Window.usual.open(first), at: Int = first - 1
  var histories = List.filled_by(chambers.all.size, index => new_history(index + 1))
  for visit in visits {
    var inputs: List<Input> = visit.inputs
    if visit.way_out is :escape_and_enter {
      inputs.push(:restart)
      inputs.extend(chambers.all[at].solution_steps().map(direction => Input.step(direction)))
    }

    for input in inputs { game.session.send_keys(apply(edit histories[at], input)) }

    _ = game.render()
    marks = copy game.state.fewest_steps
    (key, offset) = match visit.way_out {
      :next => ("n", 1)
      :previous => ("p", -1)
      :escape_and_enter => ("\r", 1)
    }

    at = (at + offset).floor_mod(chambers.all.size)
    frame = game.press(key)
    expect_latest(frame, histories[at], Set())
    expect game.state.play.outcome is none and game.state.fewest_steps == marks
  }

  // Every chamber still has all of its history.
  for _ in chambers.all {
    at = (at + 1) % chambers.all.size
    _ = game.press("n")
    expect history_of(game) == histories[at]
  }
}

test "a restart and a whole escape can be taken back, one screen at a time" {
  number = each(1..=chambers.all.size)
  var game = Window.usual.open(number)
  keys = solution_keys(number) + "r"

  // An undo doesn't take a mark back, so this earns it first.
  _ = game.press(keys)
  var screens = List<Frame>()
  for key in keys.chars {
    screens.push(game.render())
    _ = game.press("{key}")
  }

  for earlier in reverse screens { expect game.press("u").runs() == earlier.runs() }
}
