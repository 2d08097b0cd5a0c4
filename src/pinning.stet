// The "Lock accepts" column of the locksmith's list, such as `3/5 2/4/7 6`. The real locks are
// built from this text, so what's proved of `Key.lock_accepts` only holds of them if the two agree.
import ./cutting { Cuts, Depth }
import ./keys { Key }

// Whether a lock that's pinned as the text says would open for these cuts.
pub spec fn lets_in(pinning: [u8], cuts: [Depth]) -> Bool {
  stacks = pinning.parts(' ')
  stacks.size == cuts.size and every at, depth in cuts { stack_lets_in(stacks[at], depth) }
}

spec fn stack_lets_in(stack: [u8], depth: Depth) -> Bool {
  stack.parts('/').has(signed_decimal(depth))
}

pub fn describe(key: Key) -> Text {
  require not key.cuts.is_empty()
  claim every cuts: Cuts { lets_in(result, cuts) == key.lock_accepts(cuts) }

  stacks = List.filled_by(key.cuts.size, at => describe_stack(stack_depths(key, at)))
  proof parts_undo_join(stacks, ' ')
  stacks.join(" ")
}

fn stack_depths(key: Key, at: Size) -> List<Depth> {
  require at < key.cuts.size
  claim result.has(key.cuts[at])
  claim every depth: Depth {
    result.has(depth)
      == (depth == key.cuts[at] or any master in key.masters { depth == master[at] })
  }

  var depths = key.chain().map(cuts => cuts[at]).sorted()
  depths.dedup()
  depths
}

fn describe_stack(depths: [Depth]) -> Text {
  require not depths.is_empty()
  claim not result.bytes.has(' ')
  claim every depth: Depth { stack_lets_in(result, depth) == depths.has(depth) }

  numbers = depths.map(depth => "{depth}")
  numbers.join("/")
}

proof fn parts_undo_join(pieces: [[u8]], separator: u8) {
  require not pieces.is_empty() and every piece in pieces { not piece.has(separator) }
  claim pieces.join([separator]).parts(separator) == pieces
  claim every byte in pieces.join([separator]) {
    byte == separator or any piece in pieces { piece.has(byte) }
  }
}
