// The page that shows how the player has done in each chamber. With every mark, it's the ending.
import colors { ColorSupport }
import extra/term_ui as ui
import extra/tui { Run, Style }
import ./app { App, ChamberNumber }
import ./chambers
import ./shard { Hue }
import ./sprites
import ./theme

const width = 54
const height = 13

// The chambers are listed in two halves, side by side. Each is as narrow as its contents allow.
data Half { first: ChamberNumber, last: ChamberNumber }

const halves: List<Half> = [
  Half { first: 1, last: chambers.all.size / 2 },
  Half { first: chambers.all.size / 2 + 1, last: chambers.all.size },
]

const steps_width = 6

fn Half.name_width(self) -> Size {
  var widest: Size = 0
  for puzzle in chambers.all[@first - 1..@last] { widest = max(widest, puzzle.name.size) }
  widest
}

fn Half.entry(self, state: App, number: ChamberNumber) {
  puzzle = chambers.all[number - 1]
  is_open = number == state.number
  pointer = if is_open { ">" } else { " " }
  place = "{number}".pad_start("{@last}".size)
  name = puzzle.name.pad_end(@name_width())
  fewest = if state.fewest_steps.get(number) is some(steps) { "{steps}" } else { "-" }
  style = if is_open { theme.heading } else { Style {} }
  ui.styled_text([
    Run { text: "{pointer}{place} {theme.mark(state, number)} {name}", style },
    Run { text: fewest.pad_start(steps_width), style },
    Run { text: "/{puzzle.par()}", style: theme.muted },
  ])
}

fn listing(state: App) {
  ui.row(
    gap: 1,
    () => for half in halves {
      ui.column(() => {
        ui.label("best/par", style: theme.muted, align: :right)
        for number in half.first..=half.last { half.entry(state, number) }
      })
    },
  )
}

fn tally(state: App) {
  ui.label(theme.title, style: theme.heading)
  ui.label("You've escaped {state.fewest_steps.size} of {chambers.all.size} chambers.")
  ui.label("")
  listing(state)
  ui.label("")
  ui.label("Press any key to go back.")
}

// The dust, out in the sun.
const sunrise: List<Text> = [
  "⠑⢄      ⢣    ⢸⡇    ⡜      ⡠⠊",
  "⠢⢄⡀     ⠑⢄     ⢣   ⢸⡇   ⡜     ⡠⠊     ⢀⡠⠔",
  "⠈⠑⠢⢄⡀   ⠑⢄    ⢣  ⢸⡇  ⡜    ⡠⠊   ⢀⡠⠔⠊⠁",
  "⠈⠑⠢⢄⡀ ⠑⢄          ⡠⠊ ⢀⡠⠔⠊⠁",
  "⣀⣀⣀⣀⣀⣀⣀⣀⣀⣀⣀⣀⣀⣀⣀     `▄▄'     ⣀⣀⣀⣀⣀⣀⣀⣀⣀⣀⣀⣀⣀⣀⣀",
  ",▀▀.",
  "",
]

// A band of stained glass, whose colors are mirrored about its middle.
fn frieze(pane: Str, palette: ColorSupport) {
  reach = width / pane.char_count() / 2
  var runs = List<Run>()
  for place in -reach..=reach {
    hue = Hue.all[place.abs() % Hue.all.size]
    runs.push(Run { text: pane, style: Style { color: sprites.glass(hue, palette) } })
  }

  ui.styled_text(runs)
}

fn ending(state: App, has_sunrise: Bool, palette: ColorSupport) {
  if has_sunrise {
    for line in sunrise { ui.label(line, style: theme.heading, align: :center) }
  }

  frieze("▜████▛", palette)
  for line in theme.daylight { ui.label(line, style: theme.cheer, align: :center) }
  frieze("▟████▙", palette)
  listing(state)
  if has_sunrise { ui.label("") }
  ui.label("Press Enter to go back.", align: :center)
}

pub fn show(state: App, columns: Size, rows: Size, palette: ColorSupport) {
  tall = height + sunrise.size + 1
  has_sunrise = state.has_every_mark() and rows >= tall
  theme.centered((width, if has_sunrise { tall } else { height }), (columns, rows), () => {
    if state.has_every_mark() { ending(state, has_sunrise, palette) } else { tally(state) }
  })
}
