// What the user is told on standard error.
import system

// Something that stops a command from giving its answer.
pub data Trouble { message: Text }

pub Trouble is Shown {
  fn text(self) -> Text { @message }
}

// A signal stopped the work.
pub data Interrupted {}

pub Interrupted is Shown {
  fn text(self) -> LogLine { "interrupted" }
}

pub fn say(message: Str) { Log.line("storm: {system.unquoted_line(message)}") }
