// The names that a recording leaves out.

// Patterns and names are both in `system.decode_file_name`'s form, so an odd byte is a character.
pub data Clutter { patterns: List<Text> = [] }

pub fn Clutter.has(self, name: Str) -> Bool { @patterns.any(pattern => matches(pattern, name)) }

// A `*` stands for any run of characters, and the rest stand for themselves.
fn matches(pattern: [u8], name: [u8]) -> Bool {
  star = pattern.find('*') else return pattern == name
  name.starts_with(pattern[..star]) and matches_end(pattern[star + 1..], name[star..])
}

// Whether the pattern matches some end of the name. Each piece between two stars is taken where
// it's first found, which leaves the most for the rest, so there's never a need to go back.
fn matches_end(pattern: [u8], name: [u8]) -> Bool {
  var pieces = pattern, rest = name
  while pieces.find('*') is some(star) {
    at = rest.find_bytes(pieces[..star]) else return false
    rest = rest[at + star..]
    pieces = pieces[star + 1..]
  }

  rest.ends_with(pieces)
}
