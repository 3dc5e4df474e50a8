// The styles, words, marks and layout that the panel and the pages share.
import extra/term_ui as ui
import extra/tui { Style }
import ./app { App, ChamberNumber }
import ./chambers
import ./sprites

pub const muted = Style { color: :rgb(165, 165, 165) }
pub const heading = Style { color: sprites.brass, bold: true }
pub const warning = Style { color: sprites.alarm, bold: true }
pub const cheer = Style { color: :rgb(255, 250, 205), bold: true }

pub const title = "Inside the Kaleidoscope"

// The ending shows these lines as they are, and the panel runs them together.
pub const daylight: List<Text> = [
  "Daylight! You drift out of the kaleidoscope,",
  "the only one of you.",
]

// A star if the chamber was escaped in par, and a diamond if that took longer.
pub fn mark(state: App, number: ChamberNumber) -> Str {
  match state.fewest_steps.get(number) {
    none => "·"
    some(steps) => if steps == chambers.all[number - 1].par() { "★" } else { "◆" }
  }
}

// Lays out a page of this size in the middle of the window, with no margin where it doesn't fit.
pub fn centered(size: (Size, Size), window: (Size, Size), page: fn()) {
  ui.column(padding: (max(window.0 - size.0, 0) / 2, max(window.1 - size.1, 0) / 2), page)
}
