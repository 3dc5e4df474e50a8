// The styles, words and marks that the panel and the pages share.
import extra/tui { Style }
import ./app { App, ChamberNumber }
import ./chambers
import ./sprites

pub const muted = Style { color: :rgb(165, 165, 165) }
pub const heading = Style { color: sprites.brass, bold: true }
pub const warning = Style { color: sprites.alarm, bold: true }
pub const cheer = Style { color: :rgb(255, 250, 205), bold: true }

pub const title = "Inside the Kaleidoscope"

// The ending shows these lines as they are, and the panel runs them together.
pub const daylight: List<Text> = [
  "Daylight! You drift out of the kaleidoscope,",
  "the only one of you.",
]

// A star if the chamber was escaped in par, and a diamond if that took longer.
pub fn mark(state: App, number: ChamberNumber) -> Str {
  match state.fewest_steps.get(number) {
    none => "·"
    some(steps) => if steps == chambers.all[number - 1].par() { "★" } else { "◆" }
  }
}
