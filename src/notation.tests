import ./samples { Move, step_of }

const every_action = """
  setup mkdir forms
  +12ms create forms/Zoë%20100%25.tmp
  +0.25ms append forms/Zoë%20100%25.tmp 4096
  +1000.001ms inferred rename forms/Zoë%20100%25.tmp a
  overwrite a 10
  truncate a 0
  close a
  link a ../outside/1
  symlink ../a forms/latest
  remove a

  """

test "each action is read and written" {
  script = parse(every_action)
  expect format(script) == every_action
  expect script.steps[2]
    == Step { action: :append(["watched", "forms", "Zoë 100%.tmp"], 4096), pause: 250us }
  expect script.steps[7].action == :link(["watched", "a"], ["outside", "1"])
}

test "comments and blank lines are skipped, but counted" {
  expect format(parse("# hello\n\n  mkdir   #a \r\n")) == "mkdir #a\n"
  expect parse("# hello\n\nclose a\n") fails BadLine {
    line_number: 3,
    message: "can't close a: it doesn't exist yet, or no longer does",
  }
}

test "a malformed line is refused" {
  line = each("+", "+1s mkdir a", "+-1ms mkdir a", "+0.0001ms mkdir a", "+1ms", "inferred", "mkdir")
  expect parse(line) fails BadLine { line_number: 1, .. }
  size = each("-1", "1.5", "99999999999999999999")
  expect parse("create a\nappend a {size}") fails BadLine { line_number: 2, .. }
}

test "no path leads out of the scratch folder" {
  path = each("..", "../a", "/a", "a/", "./a", "%2E%2E/a", "..%2Fa", "../outside/../a", "a%00", "%")
  expect parse("mkdir {path}") fails BadLine { line_number: 1, .. }
}

test "a name is no longer than Linux allows" {
  expect parse("mkdir {"a".repeat(255)}").steps.size == 1
  expect parse("mkdir {"a".repeat(256)}") fails BadLine { .. }
}

test "a path may be longer than Linux takes in one call" {
  folders = List.filled_by(15, depth => "{"a".repeat(255)}/".repeat(depth + 1))
  made = folders.map(folder => "mkdir {folder.trim_suffix("/")}\n").join("")
  long = folders[14] + "b".repeat(255)
  expect long.size == 4095 and parse("{made}mkdir {long}\ncreate {long}/c").steps.size == 17
}

test "a link's target is one that Linux can store" {
  expect parse("symlink {"a".repeat(4095)} a").steps.size == 1
  expect parse("symlink {each("a".repeat(4096), "a%00", "%")} a") fails BadLine { .. }
}

test "any script reads back the same" (moves: List<(Move, steps.Origin, Pause)>) {
  script = Script.of_possible(moves.map(((move, origin, pause)) => {
    Step { ..step_of(move), origin, pause }
  }))

  expect parse(format(script)).steps == script.steps
}

test "a name that isn't UTF-8 keeps its bytes" {
  expect format(parse("symlink %80 a%FF%0A")) == "symlink %80 a%FF%0A\n"
}

test "any name reads back the same" (bytes: List<u8>, text: Text) {
  raw = concat([bytes, text])
  if not is_file_name(raw) or raw.has('/') { return }
  name = system.decode_file_name(raw)
  script = Script.of_possible([Step { action: :symlink(name, ["watched", name]) }])
  expect parse(format(script)).steps == script.steps
}

test "damaged text is read or refused" (position: u16, byte: u8) {
  var bytes = copy every_action.bytes
  bytes[Int(position) % bytes.size] = byte
  _ = parse(bytes.utf8_lossy()) catch BadLine(_) { return }
}
