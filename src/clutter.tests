import system

test "a pattern is compared with the whole name, and case matters" {
  expect matches("cache", "cache")
  expect not matches("cache", each("cached", "a.cache", "Cache", "cach"))
}

test "a star stands for any run, even an empty one or one that begins with a dot" {
  expect matches("*.swp", each("a.swp", ".swp", ".ann.pdf.swp", "a.swp.swp", "a\nb.swp"))
  expect not matches("*.swp", each("a.swp.pdf", "aswp", "swp"))
  expect matches(each("*", "**", "*a*", ".*"), ".a")
}

test "the pieces of a pattern can't overlap" {
  expect matches("ab*ba", each("abba", "abxbaba")) and not matches("ab*ba", "aba")
  expect matches("*ab*ba*", "abba") and not matches("*ab*ba*", "aba")
}

test "no other character is special" {
  (pattern, name) = each(("a?", "ab"), ("[b]", "b"), ("c%20d", "c d"), ("a\\*", "a*"), (".", "a"))
  expect matches(pattern, pattern) and not matches(pattern, name)
}

test "an odd byte matches itself, and not a part of a character" {
  clutter = Clutter { patterns: [system.decode_file_name(['*', 0xA9])] }
  expect clutter.has(system.decode_file_name(['a', 0xA9])) and not clutter.has("é")
}

test "a name is clutter if any pattern matches it" {
  clutter = Clutter { patterns: ["*.swp", ".DS_Store"] }
  expect clutter.has(each("a.swp", ".DS_Store")) and not clutter.has("ann.pdf")
  expect not Clutter {}.has("a.swp")
}

test "many stars don't make a near miss slow" {
  expect not matches("{"*a".repeat(100)}*b", "a".repeat(255))
}

// README.md's rule for a pattern, a character at a time.
fn matches_slowly(pattern: [Char], name: [Char]) -> Bool {
  [first, ..] = pattern else return name.is_empty()
  if first != '*' {
    return name.first() == first and matches_slowly(pattern[1..], name[1..])
  }

  matches_slowly(pattern[1..], name) or (not name.is_empty() and matches_slowly(pattern, name[1..]))
}

// Returns every word of up to that many letters.
fn words_of(letters: [Str], max_size: Size) -> List<Text> {
  var words: List<Text> = [""]
  if max_size == 0 { return words }
  for word in words_of(letters, max_size - 1) {
    for letter in letters { words.push("{word}{letter}") }
  }

  words
}

// These two letters end with the same byte.
test "it agrees with a slow match on all short patterns and names" {
  names = words_of(["é", "©", "*"], 5)
  for pattern in words_of(["é", "©", "*"], 5) {
    for name in names {
      expect matches(pattern, name) == matches_slowly(pattern.char_list(), name.char_list())
    }
  }
}
