// Looks for some bytes in a stream that comes in pieces, without keeping the stream.

pub type Search {
  pub readonly wanted: List<u8>,
  pub readonly is_found: Bool,
  // The end of the stream, where a match may have begun.
  recent: List<u8>,
  pub readonly stream: ProofOnly<List<u8>>,
}
  // It's found just if the stream has it, wherever the pieces were cut.
  claim @is_found == @stream.contains(@wanted)
  claim @recent == @stream[max(@stream.size - @wanted.size, 0)..]

pub fn Search.new(wanted: [u8]) -> Search {
  claim result.wanted == wanted and result.stream.size == 0

  Search { wanted, is_found: wanted.is_empty(), recent: [], stream: proof_only([]) }
}

pub fn Search.add(edit self, piece: [u8]) {
  claim @wanted == old @wanted and @stream == old @stream + piece

  window = @recent + piece
  proof is_old_or_recent(@stream, piece, @wanted, @stream.size - @recent.size)
  @is_found = @is_found or window.contains(@wanted)
  @recent = window.last_items(@wanted.size)
  @stream = proof_only(@stream + piece)
}

// A match in a longer stream was there before, or else it begins near the old end.
proof fn is_old_or_recent(stream: [u8], piece: [u8], wanted: [u8], from: Int) {
  require from == max(stream.size - wanted.size, 0)
  claim (stream + piece).contains(wanted)
    == (stream.contains(wanted) or (stream[from..] + piece).contains(wanted))

  whole = stream + piece
  window = stream[from..] + piece

  prove every at in 0..window.size + 1 {
    if appears_at(window, wanted, at) { appears_at(whole, wanted, from + at) }
  }

  prove every at in 0..whole.size + 1 {
    if appears_at(whole, wanted, at) {
      if at < from { appears_at(stream, wanted, at) } else { appears_at(window, wanted, at - from) }
    }
  }
}
