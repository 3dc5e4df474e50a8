// How the screen is laid out, and what each key does.
import colors { ColorSupport }
import extra/term_ui as ui
import extra/tui { Key, Style }
import ./app { App }
import ./geometry { Direction }
import ./help
import ./panel
import ./picture
import ./progress_page
import ./sprites

const replay_pace = 300ms

// The keys that type these letters, with or without Caps Lock.
fn letter_keys(letters: Str) -> List<Key> {
  "{letters}{letters.upper_ascii()}".char_list().map(letter => Key.char(letter))
}

fn is_typed(letters: Str) -> Bool { letter_keys(letters).any(key => ui.is_pressed(key)) }

// Each direction, and the keys that move the dust that way.
const moving_keys: List<(Direction, List<Key>)> = [
  (:up, [Key.up] + letter_keys("wk")),
  (:down, [Key.down] + letter_keys("sj")),
  (:left, [Key.left] + letter_keys("ah")),
  (:right, [Key.right] + letter_keys("dl")),
]

fn is_for_moving(key: Key) -> Bool { moving_keys.any(((_, keys)) => keys.has(key)) }

// The keys that change the try.
fn handle_play(edit state: App) {
  for (direction, keys) in moving_keys {
    if keys.any(key => ui.is_pressed(key)) { state.step(direction) }
  }

  if is_typed("uz") or ui.is_pressed(:backspace) { state.undo() }
  if is_typed("r") { state.restart() }
}

// The keys that work in a window of any size.
fn handle_commands(edit state: App) {
  if is_typed("n") or (state.has_escaped() and ui.is_pressed(:enter)) { state.change_chamber(1) }
  if is_typed("p") { state.change_chamber(-1) }
  if ui.is_pressed(:char(' ')) { state.peek() }
  if is_typed("v") { state.watch_solution() }
  if is_typed("m") { state.open_progress() }
  if ui.is_pressed(:char('?')) { state.open_help() }
  if is_typed("q") { ui.quit() }
}

// The keys of a page, a peek or a solution. A key goes back to the game, and does nothing else,
// except that Enter plays on from a running solution that can be seen, and the ending ignores the
// keys that move. Keys such as Ctrl-C keep their meaning.
fn handle_way_back(edit state: App, has_room: Bool) {
  ui.intercept_keys(event => {
    :key(key, :plain) = event else return false

    // The step that opens the ending may come from a key that's still held.
    if state.is_at_ending() and is_for_moving(key) { return true }
    if key is :enter and has_room { state.play_on() }
    state.resume()
    true
  })
}

// The key goes on to do its usual job.
fn dismiss_at_any_key(edit state: App) {
  ui.intercept_keys(event => {
    if event is :key(_, _) { state.dismiss_damage_notice() }
    false
  })
}

fn ask_for_room(state: App, is_saving: Bool) {
  if not is_saving { panel.warn_of_not_saving() }
  way_out = if state.mode is :playing { "q to quit" } else { "any key to go back" }
  ui.text("This window is too small. Enlarge it, or press {way_out}.")
  if state.has_damage_notice { ui.styled_text([panel.damage_notice]) }
}

// The scale of the open chamber's picture, or none if the window is too small for it.
fn scale_in(state: App, columns: Size, rows: Size) -> picture.Scale? {
  picture.scale_for(state.play.now.board.scene.layout.radius, columns - panel.width - 1, rows)
}

fn stage(edit state: App, is_saving: Bool, columns: Size, rows: Size, palette: ColorSupport) {
  scale = scale_in(state, columns, rows) else return ask_for_room(state, is_saving)

  // These keys only work here, where the try is about to be drawn.
  if state.mode is :playing { handle_play(edit state) }

  (shown, highlights) = state.sight()
  side = 2 * shown.layout.radius + 1
  picture_width = side * scale.columns
  height = max(side * scale.rows, panel.height)
  margins = ((columns - picture_width - panel.width - 1) / 2, max(rows - height, 0) / 2)
  ui.row(height: :fill, gap: 1, padding: margins, () => {
    ui.canvas(
      width: :fixed(picture_width),
      (edit frame) => picture.draw(edit frame, shown, highlights, scale, palette),
    )
    panel.show(state, is_saving, rows)
  })
}

// This runs several times for each key or timer, so the state only changes inside a handler.
pub fn show(edit state: App, is_saving: Bool, palette: ColorSupport) {
  if state.has_damage_notice { dismiss_at_any_key(edit state) }
  if state.mode is :playing { handle_commands(edit state) }
  if state.is_replay_running() and ui.every("replay", replay_pace) { state.advance_replay() }

  ui.column(height: :fill, style: Style { color: sprites.white, background: sprites.night }, () => {
    ui.with_size((columns, rows) => {
      has_room = scale_in(state, columns, rows) is not none
      if state.mode is not :playing { handle_way_back(edit state, has_room) }
      match state.mode {
        :reading_help => help.show(columns, rows, palette)
        :reading_progress => progress_page.show(state, columns, rows, palette)
        :playing | :peeking | :watching(_) => stage(edit state, is_saving, columns, rows, palette)
      }
    })
  })
}
