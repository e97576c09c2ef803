// Collects what the watcher and the check print, for the reports and for `--expect`.
part of rig

// How much of the end of each command's output is shown. One more byte is kept, to tell whether
// any were left out.
const shown_bytes = 2000
const kept_bytes = shown_bytes + 1

// As much as a pipe holds.
const piece_bytes = 1 << 16

// How a check ended, and the last lines that it printed.
data FinishedCheck { status: exec.StopResult, lines: List<Text>, lacks_text: Bool = false }

// A check uses a log unless a text is expected, since all that's needed then is the end, for a
// report. One log keeps the two streams in the order they were written, and nothing has to read it
// while the check runs. So the check has ended once its shell has, with no pipes to wait for.
fn Rig.log_check(self, scratch: Path) -> FinishedCheck {
  log: Path = "{scratch}/check.log"
  check = start(@check, scratch, :file(log, :append), :same_as_output)
  status = tasks.limit_waits(@timeout, () => exec.wait_for_end(check))
  FinishedCheck { status, lines: end_of(log) }
}

// Each stream has a pipe of its own. In one log, the other stream could split the text or complete
// it, and `echo > /dev/stderr` would erase what came before.
fn Rig.listen_to_check(self, scratch: Path, text: [u8]) -> FinishedCheck {
  check = start(@check, scratch, :pipe, :pipe)
  output_pipe = Exec.stream(check, :output) else panic("the output is a pipe")
  error_pipe = Exec.stream(check, :error) else panic("the error stream is a pipe")
  (status, output, error) = tasks.limit_waits(@timeout, () => {
    (heard_output, heard_error) =
      tasks.all(() => listen(output_pipe, text), () => listen(error_pipe, text))

    (exec.wait_for_end(check), heard_output, heard_error)
  })

  FinishedCheck {
    status: if output.is_whole and error.is_whole { status } else { :timed_out },
    lines: output.lines + error.lines,
    lacks_text: not output.has_text and not error.has_text,
  }
}

// What came through a pipe. It isn't whole if the wait for its end was cut short.
data Heard { has_text: Bool, lines: List<Text>, is_whole: Bool }

fn listen(pipe: net.ConnId, text: [u8]) -> Heard {
  var search = Search.new(text), end = List<u8>(), is_whole = false
  while not is_whole {
    var piece = List<u8>()
    match Net.read(pipe, edit piece, piece_bytes) {
      :ok(_) => {
        search.add(piece)
        end = (end + piece).last_items(kept_bytes)
      }
      :closed => is_whole = true
      :timed_out | :canceled | :malformed => break
    }
  }

  Heard { has_text: search.is_found, lines: last_lines(end), is_whole }
}

fn with_last_line(message: Str, output: [Text]) -> Trouble {
  last_line = output.last().map(line => ": {line}")
  Trouble { message: message + (last_line else "") }
}

fn labeled(label: Str, lines: [Text]) -> List<Text> { lines.map(line => "{label}: {line}") }

fn end_of(log: Path) -> List<Text> {
  file = io.open(log)
  skipped = max(file.size() - kept_bytes, 0)
  var bytes = List<u8>()
  file.read_with(at: skipped, max_bytes: kept_bytes, chunk => bytes.extend(chunk))
  last_lines(bytes)
}

fn last_lines(output: [u8]) -> List<Text> {
  mark = if output.size > shown_bytes { "..." } else { "" }
  (mark + output.last_items(shown_bytes).trim().utf8_lossy()).lines().map(line => copy line)
}
