// A script as text, with one step on each line: [+PAUSEms] [setup | inferred] ACTION OPERAND...
import system
import ./script { Script }
import ./steps { Action, Location, Pause, Step }

// These limits are Linux's.
const max_name_bytes = 255
const max_target_bytes = 4095

const outside_prefix = "../{steps.outside}/"

// Every other byte is written as %XX, apart from those of characters that are safe to show.
const plain_bytes = ascii_set_where(byte => byte is '!'..='~' and byte != '%')

type Mistake = bad_pause | bad_action | bad_path | bad_target | bad_size

table explanation(mistake: Mistake) -> Str {
  :bad_pause  => "a pause is written like +12ms or +0.25ms"
  :bad_action => "expected an action, such as `create PATH`, `append PATH BYTES` or `rename FROM TO`"
  :bad_path   => "a path is a list of Linux file names below the watched folder or ../outside"
  :bad_target => "Linux can't store that as a link's target"
  :bad_size   => "a size is a whole number of bytes"
}

pub data BadLine { line_number: Int, message: Text }

pub fn format(script: Script) -> Text {
  var text = ""
  for step in script.steps { text.add("{format_step(step)}\n") }
  text
}

pub fn format_step(step: Step) -> Text {
  pause = if step.pause > 0s { "+{format_ms(step.pause)}ms " } else { "" }
  mark = if step.origin is :observed { "" } else { "{step.origin.name} " }
  "{pause}{mark}{format_action(step.action)}"
}

fn format_ms(pause: Pause) -> Text {
  if pause.micros() % 1000 == 0 { return "{pause.ms()}" }
  "{pause.ms()}.{(pause.micros() % 1000).zero_pad(3)}".without_trailing_zeros()
}

fn format_action(action: Action) -> Text {
  match action {
    :mkdir(path) => "mkdir {format_path(path)}"
    :create(path) => "create {format_path(path)}"
    :append(path, size) => "append {format_path(path)} {size}"
    :overwrite(path, size) => "overwrite {format_path(path)} {size}"
    :truncate(path, size) => "truncate {format_path(path)} {size}"
    :close(path) => "close {format_path(path)}"
    :link(from, to) => "link {format_path(from)} {format_path(to)}"
    :symlink(target, path) => "symlink {escape(target)} {format_path(path)}"
    :rename(from, to) => "rename {format_path(from)} {format_path(to)}"
    :remove(path) => "remove {format_path(path)}"
  }
}

pub fn format_path(path: [Text]) -> Text {
  escape(if path[0] == steps.watched { path[1..].join("/") } else { "../{path.join("/")}" })
}

fn escape(text: Str) -> Text {
  var word = ""
  for char in text.chars {
    piece = "{char}"
    bytes = system.raw_name_bytes(piece)
    if bytes.size > 1 and not char.is_space() and not char.is_unsafe_to_print() {
      word.add(piece)
    } else {
      word.add(bytes.percent_encode(plain_bytes))
    }
  }

  word
}

// Fails at the first line that's malformed, or whose step isn't possible there.
pub fn parse(text: Str) -> Script {
  var script = Script.new()
  for index, line in text.lines() {
    words = line.words().list()
    if words.is_empty() or words[0].starts_with("#") { continue }
    step = parse_step(words) catch mistake {
      fail BadLine { line_number: index + 1, message: explanation(mistake) }
    }

    if script.add(step) is some(refusal) {
      message = "can't {format_action(step.action)}: {refusal.message}"
      fail BadLine { line_number: index + 1, message }
    }
  }

  script
}

fn parse_step(words: [Str]) -> Step {
  has_pause = words[0].starts_with("+")
  pause = if has_pause { parse_pause(words[0]) else fail Mistake.bad_pause } else { 0s }
  rest = if has_pause { words[1..] } else { words }
  match rest {
    ["setup", ..] => Step { action: parse_action(rest[1..]), origin: :setup, pause }
    ["inferred", ..] => Step { action: parse_action(rest[1..]), origin: :inferred, pause }
    else => Step { action: parse_action(rest), origin: :observed, pause }
  }
}

fn parse_pause(word: Str) -> Pause? {
  (whole, fraction) = (try word.trim_prefix("+").strip_suffix("ms")).cut('.')
  decimals = fraction else ""
  if whole.is_empty() or decimals.size > 3 { return none }
  micros = try "{whole}{decimals.pad_end(3, '0')}".parse_digits(10)
  Pause.of(try Duration.checked_from_micros(micros))
}

fn parse_action(words: [Str]) -> Action {
  match words {
    ["mkdir", path] => :mkdir(parse_path(path))
    ["create", path] => :create(parse_path(path))
    ["append", path, size] => :append(parse_path(path), parse_size(size))
    ["overwrite", path, size] => :overwrite(parse_path(path), parse_size(size))
    ["truncate", path, size] => :truncate(parse_path(path), parse_size(size))
    ["close", path] => :close(parse_path(path))
    ["link", from, to] => :link(parse_path(from), parse_path(to))
    ["symlink", target, path] => :symlink(parse_target(target), parse_path(path))
    ["rename", from, to] => :rename(parse_path(from), parse_path(to))
    ["remove", path] => :remove(parse_path(path))
    else => fail Mistake.bad_action
  }
}

fn parse_size(word: Str) -> Size {
  number = word.parse_digits(10) else fail Mistake.bad_size
  Size.of(number) else fail Mistake.bad_size
}

fn parse_target(word: Str) -> Text {
  bytes = word.bytes.percent_decode() else fail Mistake.bad_target
  if bytes.size > max_target_bytes or bytes.has(0) { fail Mistake.bad_target }
  system.decode_file_name(bytes)
}

fn parse_path(word: Str) -> Location {
  bytes = word.trim_prefix(outside_prefix).bytes.percent_decode() else fail Mistake.bad_path
  var path: Location = [
    if word.starts_with(outside_prefix) { steps.outside } else { steps.watched },
  ]
  for name in bytes.split('/') {
    if not is_file_name(name) { fail Mistake.bad_path }
    path.push(system.decode_file_name(name))
  }

  path
}

fn is_file_name(name: [u8]) -> Bool {
  1 <= name.size <= max_name_bytes and not name.has(0) and name != "." and name != ".."
}
