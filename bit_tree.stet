// A set of the numbers below some limit, whose members can be found without a pass over the rest.

// `words` has a bit for each number. If there are several, `above` says which of them aren't zero.
pub type BitTree {
  pub readonly limit: Size = 0,
  words: List<u64> = [],
  above: Box<BitTree>? = none,
} where words.size == limit.ceil_div(64)

pub fn BitTree.empty() -> BitTree { BitTree {} }

// Returns the same set with another limit, which has to be above all of its members.
pub fn BitTree.resized(take self, limit: Size) -> BitTree {
  count = limit.ceil_div(64)
  var words = take @words
  words.truncate(count)
  words.grow_to(count, 0)
  if count <= 1 { return BitTree { limit, words } }

  var above = BitTree.empty()
  if take @above is some(kept) { above = take kept.value }
  above = above.resized(count)

  // A set of one word had nothing above it.
  if words[0] != 0 { above.add(0) }
  BitTree { limit, words, above: Box.of(above) }
}

pub inline fn BitTree.add(edit self, number: Size) {
  require number < @limit

  at = number >> 6
  if @words[at] == 0 and edit @above is some(above) { above.add_word(at) }
  @words[at] |= u64(1) << (number & 63)
}

pub inline fn BitTree.remove(edit self, number: Size) {
  require number < @limit

  at = number >> 6
  @words[at] &= ~(u64(1) << (number & 63))
  if @words[at] == 0 and edit @above is some(above) { above.remove_word(at) }
}

pub inline fn BitTree.clear(edit self) {
  if edit @above is some(above) {
    above.clear_words(edit @words[..])
  } else if @words.size == 1 {
    @words[0] = 0
  }
}

// Returns the least member from `first` on, or `limit` if there's none.
pub inline fn BitTree.next(self, first: Size) -> Size {
  if first >= @limit { return @limit }

  at = first >> 6
  later = @words[at] & (u64.max_value() <<% (first & 63))
  if later != 0 { return 64 * at + later.trailing_zeros() }

  above = @above else return @limit
  found = above.next_word(at + 1)
  if found == @words.size { @limit } else { 64 * found + @words[found].trailing_zeros() }
}

// Most calls only need the lowest level, which is inline. They reach the others through these.
fn BitTree.add_word(edit self, at: Size) { @add(at) }

fn BitTree.remove_word(edit self, at: Size) { @remove(at) }

fn BitTree.next_word(self, first: Size) -> Size { @next(first) }

// Zeroes the words below that aren't zero, and then this set of them.
fn BitTree.clear_words(edit self, edit below: [u64]) {
  var at = @next(0)
  while at < @limit {
    below[at] = 0
    at = @next(at + 1)
  }

  @clear()
}
