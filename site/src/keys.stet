// The keyboard. A keydown never leaves a dialog, so the page and the pause both send theirs here.
import widgets/shortcuts
import ./game
import ./saved

type Command = pause | mute

const commands = [
  shortcuts.Command { id: Command.pause, label: "Pause", keys: "p" },
  shortcuts.Command { id: Command.pause, label: "Pause", keys: "escape" },
  shortcuts.Command { id: Command.mute, label: "Mute", keys: "m" },
]

var listener = shortcuts.Listener()

pub fn key_down(event: KeyEvent) {
  // These may still be held from the sea. The browser would take their repeats to press a button,
  // close the pause or scroll the chart.
  if event.repeat and event.key is " " | "Escape" { event.prevent_default() }

  if is_for_foot(event) {
    event.prevent_default()
    game.press_space_bar()
  } else if not event.repeat and @listener.press(event, commands) is some(command) {
    match command {
      :pause => if game.phase == :paused { game.resume() } else { game.pause() }
      :mute => saved.toggle_sound()
    }
  }
}

pub fn key_up(event: KeyEvent) {
  if not is_for_foot(event) { return }
  event.prevent_default()
  game.let_go(:space_bar)
}

// At sea, the space bar works the foot even if a button has the focus.
fn is_for_foot(event: KeyEvent) -> Bool { event.key == " " and game.phase == :sailing }
