// What the tests of several modules need.
import io
import ./notation
import ./player { Player }
import ./steps { Step }

// With so few values, drawn ones often meet.
pub type Few = Int where 0 <= it < 4

pub fn new_player(scratch: Path = "scratch") -> Player {
  io.make_folders(scratch)
  Player.new(scratch)
}

pub fn line_without_pause(step: Step) -> Text { notation.format_step(Step { ..step, pause: 0s }) }
