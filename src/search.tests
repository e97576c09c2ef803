fn is_found_in(pieces: [List<u8>], wanted: [u8]) -> Bool {
  var search = Search.new(wanted)
  for piece in pieces { search.add(piece) }
  search.is_found
}

test "a text is found wherever the stream is cut" {
  stream = "lost lost a form!".bytes
  first = each(0..=stream.size)
  second = each(first..=stream.size)
  pieces = [copy stream[..first], copy stream[first..second], copy stream[second..]]
  expect is_found_in(pieces, "lost a form")
  expect not is_found_in(pieces, "Lost a form") and not is_found_in(pieces, "form!\n")
}

// With only two bytes to choose from, there are many near misses.
type Byte = u8 where it >= 254

test "it agrees with a search of the whole stream" (drawn: List<List<Byte>>, text: List<Byte>) {
  pieces = drawn.map(piece => piece.map(byte => u8(byte)))
  wanted = text.map(byte => u8(byte))
  expect is_found_in(pieces, wanted) == pieces.flat_map(piece => piece).contains(wanted)
}
