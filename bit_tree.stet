// A set of the numbers below some limit, whose members can be found without a pass over the rest.

import hint

// `words` has a bit for each number. If there are several, `above` says which of them aren't zero.
pub type BitTree {
  pub readonly limit: Size = 0,
  words: List<u64> = [],
  above: Box<BitTree>? = none,
} where words.size == limit.ceil_div(64)

pub fn BitTree.empty() -> BitTree { BitTree {} }

// Returns the same set with another limit, which has to be above all of its members.
pub fn BitTree.resized(take self, limit: Size) -> BitTree {
  count = limit.ceil_div(64)
  var words = take @words
  words.truncate(count)
  words.grow_to(count, 0)
  if count <= 1 { return BitTree { limit, words } }

  var above = BitTree.empty()
  if take @above is some(kept) { above = take kept.value }
  above = above.resized(count)

  // A set of one word had nothing above it.
  if words[0] != 0 { above.add(0) }
  BitTree { limit, words, above: Box.of(above) }
}

// A caller's loop comes here for each block, so the lowest level is inline.
pub inline fn BitTree.add(edit self, number: Size) {
  require number < @limit

  at = number >> 6
  if @words[at] == 0 and edit @above is some(above) {
    hint.cold_path()
    above.add_word(at)
  }

  @words[at] |= u64(1) << (number & 63)
}

fn BitTree.add_word(edit self, at: Size) { @add(at) }

pub fn BitTree.remove(edit self, number: Size) {
  require number < @limit

  at = number >> 6
  @words[at] &= ~(u64(1) << (number & 63))
  if @words[at] == 0 and edit @above is some(above) { above.remove(at) }
}

pub fn BitTree.clear(edit self) {
  @words.fill(0)
  if edit @above is some(above) { above.clear() }
}

// Returns the least member from `first` on, or `limit` if there's none.
pub fn BitTree.next(self, first: Size) -> Size {
  if first >= @limit { return @limit }

  at = first >> 6
  later = @words[at] & (u64.max_value() <<% (first & 63))
  if later != 0 { return 64 * at + later.trailing_zeros() }

  above = @above else return @limit
  found = above.next(at + 1)
  if found == @words.size { @limit } else { 64 * found + @words[found].trailing_zeros() }
}
