// The names that a recording leaves out.

// Patterns and names are both in `system.decode_file_name`'s form, so an odd byte is a character.
pub data Clutter { patterns: List<Text> = [] }

// A `*` stands for any run, and every other byte for itself.
pub spec fn fits(pattern: [u8], name: [u8]) -> Bool {
  first = pattern.first() else return name.size == 0
  if first != '*' {
    return name.size > 0 and name[0] == first and fits(pattern[1..], name[1..])
  }

  fits_end(pattern[1..], name)
}

spec fn fits_end(pattern: [u8], name: [u8]) -> Bool {
  any skipped in 0..name.size + 1 { fits(pattern, name[skipped..]) }
}

pub spec fn is_ignored(patterns: [Text], name: Str) -> Bool {
  any pattern in patterns { fits(pattern.bytes, name.bytes) }
}

pub fn Clutter.has(self, name: Str) -> Bool {
  claim result == is_ignored(@patterns, name)

  @patterns.any(pattern => matches(pattern, name))
}

fn matches(pattern: [u8], name: [u8]) -> Bool {
  claim result == fits(pattern, name)

  proof plain_start(pattern, name, pattern.find('*') else pattern.size)
  star = pattern.find('*') else return pattern == name
  name.starts_with(pattern[..star]) and matches_end(pattern[star + 1..], name[star..])
}

// Whether the pattern matches some end of the name. Each piece between two stars is taken where
// it's first found, which leaves the most for the rest, so there's never a need to go back.
fn matches_end(pattern: [u8], name: [u8]) -> Bool {
  claim result == fits_end(pattern, name)

  var pieces = pattern, rest = name
  while pieces.find('*') is some(star) {
    // Taking a piece where it's first found never changes the answer.
    invariant fits_end(pieces, rest) == fits_end(pattern, name)

    proof first_is_best(pieces, rest, star, rest.find_bytes(pieces[..star]))
    at = rest.find_bytes(pieces[..star]) else return false
    rest = rest[at + star..]
    pieces = pieces[star + 1..]
  }

  proof plain_end(pieces, rest)
  rest.ends_with(pieces)
}

// What comes before the first star has to begin the name.
proof fn plain_start(pattern: [u8], name: [u8], size: Int) {
  require 0 <= size <= pattern.size and every index in 0..size { pattern[index] != '*' }
  claim fits(pattern, name)
    == (appears_at(name, pattern[..size], 0) and fits(pattern[size..], name[size..]))

  if size > 0 and name.size > 0 { plain_start(pattern[1..], name[1..], size - 1) }
}

// What comes after the last star has to end it.
proof fn plain_end(pattern: [u8], name: [u8]) {
  require every byte in pattern { byte != '*' }
  claim fits_end(pattern, name) == appears_at(name, pattern, name.size - pattern.size)

  prove every at in 0..name.size + 1 {
    fits(pattern, name[at..]) == (appears_at(name, pattern, at) and at + pattern.size == name.size)
  }
}

// If the rest fits after a later place for the piece, it fits after the first place too.
proof fn first_is_best(pattern: [u8], name: [u8], star: Int, first: Int?) {
  require 0 <= star < pattern.size and pattern[star] == '*'
  require every index in 0..star { pattern[index] != '*' }
  require if first is some(found) { appears_at(name, pattern[..star], found) }
  require every at in 0..(first else name.size + 1) { not appears_at(name, pattern[..star], at) }
  claim fits_end(pattern, name)
    == (first is some(found) and fits_end(pattern[star + 1..], name[found + star..]))

  prove every at in 0..name.size + 1 {
    fits(pattern, name[at..])
      == (appears_at(name, pattern[..star], at)
        and fits_end(pattern[star + 1..], name[at + star..]))
  } by {
    plain_start(pattern, name[at..], star)
  }

  found = first else return
  prove every at in found..name.size - star + 1 {
    if fits_end(pattern[star + 1..], name[at + star..]) {
      fits_end(pattern[star + 1..], name[found + star..])
    }
  }
}
