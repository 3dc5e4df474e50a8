// The words beside the picture.
import extra/term_ui as ui
import extra/tui { Run, Style }
import ./app { App }
import ./board { Move }
import ./chambers
import ./geometry { Mirrors }
import ./scene { Obstacle, Obstruction, Scene }
import ./sprites
import ./theme { cheer, heading, muted, warning }

pub const width = 27
pub const height = 20

table symbol(mirrors: Mirrors) -> Str {
  :vertical   => "|"
  :horizontal => "-"
  :rising     => "/"
  :falling    => "\\"
  :cross      => "+"
  :diagonals  => "X"
  :star       => "*"
}

table noun(obstacle: Obstacle) -> Str {
  :wall    => "a wall"
  :pit     => "an open pit"
  :scratch => "a scratch"
  :rim     => "the rim"
  :exit    => "the exit"
  :shard   => "another shard"
  :dust    => "you"
}

table refusal(move: Move, obstacle: Obstacle) -> Text {
  :walk       | _ => "You can't walk into {noun(obstacle)}."
  :turn       | _ => "The tube won't turn: glass would land on {noun(obstacle)}."
  :push(_, _) | _ => "Nothing moves: glass would hit {noun(obstacle)}."
}

fn farewell(state: App) -> Text {
  if state.has_every_mark() {
    theme.daylight.join(" ")
  } else if state.play.now.steps == state.chamber().par() {
    "Out, without a wasted step! Enter goes on."
  } else {
    "Out! Enter goes on."
  }
}

fn complaint(move: Move, obstructions: [Obstruction]) -> Run {
  Run { text: refusal(move, obstructions[0].obstacle), style: warning }
}

pub const damage_notice = Run {
  text: "Your save was damaged, so this is a fresh start. The old one has been kept.",
  style: warning,
}

fn message(state: App, obstructions: [Obstruction]) -> Run {
  if state.has_damage_notice { return damage_notice }
  match state.mode {
    :playing if state.has_escaped() => Run { text: farewell(state), style: cheer }
    :playing if state.play.outcome is some(:refused(move, _)) => complaint(move, obstructions)
    :playing | :reading_help | :reading_progress => Run { text: state.chamber().advice }
    :peeking if obstructions.is_empty() => Run { text: "This is what the next mirrors would show." }
    :peeking => complaint(:turn, obstructions)
    :watching(_) => Run { text: "This is the stored solution. Your own try is kept for you." }
  }
}

// The mirrors of each notch, with the active ones in brackets.
fn dial(shown: Scene) {
  var runs: List<Run> = [Run { text: "Mirrors ", style: muted }]
  for notch, mirrors in shown.layout.notches {
    runs.push(
      if notch == shown.notch {
        Run { text: "[{symbol(mirrors)}]", style: Style { color: sprites.silver, bold: true } }
      } else {
        Run { text: " {symbol(mirrors)} ", style: muted }
      }
    )
  }

  ui.styled_text(runs)
}

fn fact(title: Str, value: Str) {
  ui.styled_text([Run { text: title.pad_end(8), style: muted }, Run { text: value }])
}

fn row_of_marks(state: App) -> Text {
  var marks = ""
  for number in 1..=chambers.all.size { marks.add(theme.mark(state, number)) }
  marks
}

// Several keys on one line, each followed by what it does.
fn key_line(entries: [(Str, Str)]) {
  var runs = List<Run>()
  for (key, action) in entries {
    gap = if runs.is_empty() { "" } else { "  " }
    runs.extend([Run { text: "{gap}{key} ", style: muted }, Run { text: action }])
  }

  ui.styled_text(runs)
}

fn keys(state: App, is_short: Bool) {
  if state.is_replay_running() {
    fact("Enter", "play on from here")
    return key_line([("Other keys", "go back")])
  }

  if state.mode is not :playing { return fact("Any key", "back to your game") }

  fact("Arrows", "move and push")
  if state.can_peek() { fact("Space", "see next mirrors") }
  if is_short {
    key_line([("u", "undo"), ("r", "restart"), ("q", "quit")])
    key_line([("n", "next"), ("p", "previous"), ("?", "help")])
    key_line([("v", "solution"), ("m", "my progress")])
  } else {
    fact("u", "undo")
    fact("r", "restart")
    fact("n, p", "next, previous")
    fact("v", "view the solution")
    fact("m", "my progress")
    fact("?", "what's what")
    fact("q", "quit")
  }
}

pub fn warn_of_not_saving() { ui.label("Not saving", style: warning) }

// The warning takes the blank line below the heading, or the title's line if there's no blank one.
fn headings(state: App, is_saving: Bool, is_short: Bool) {
  if is_short and not is_saving {
    warn_of_not_saving()
  } else {
    ui.label(theme.title, style: muted)
  }

  ui.label("{state.number}. {state.chamber().name}", style: heading)
  if is_short { return }
  if is_saving { ui.label("") } else { warn_of_not_saving() }
}

// In a short window there are no blank lines, and keys share lines.
pub fn show(state: App, is_saving: Bool, rows: Size) {
  (shown, obstructions) = state.sight()
  is_short = rows < height
  ui.column(width: :fixed(width), gap: if is_short { 0 } else { 1 }, () => {
    ui.column(height: :fixed(if is_short { 5 } else { 6 }), () => {
      headings(state, is_saving, is_short)
      dial(shown)
      fact("Steps", "{state.steps_shown()} (par {state.chamber().par()})")
      fact("Escaped", row_of_marks(state))
    })

    ui.column(height: :fixed(3), () => ui.styled_text([message(state, obstructions)]))
    ui.column(() => keys(state, is_short))
  })
}
