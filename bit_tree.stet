// A set of the numbers below some limit, whose members can be found without a pass over the rest.

import hint

// `words` has a bit for each number. If there are several, `above` says which of them aren't zero.
pub type BitTree {
  pub readonly limit: Size = 0,
  words: List<u64> = [],
  above: Box<BitTree>? = none,
} where words.size == limit.ceil_div(64)
  claim every n: Int {
    if @holds(n) { n < @limit }
  }
  claim if @above is some(above) {
    above.is_index_of(@words) and @words.size > 1
  } else {
    @words.size <= 1
  }

pub spec fn BitTree.holds(self, number: Int) -> Bool {
  0 <= number and has_bit(@words.get(number / 64) else 0, number % 64)
}

// Says that the members are the positions of the words that aren't zero.
pub spec fn BitTree.is_index_of(self, words: [u64]) -> Bool {
  @limit == words.size and every at, word in words { @holds(at) == (word != 0) }
}

pub fn BitTree.empty() -> BitTree { BitTree {} }

// Returns the same set with another limit, which has to be above all of its members.
pub fn BitTree.resized(take self, limit: Size) -> BitTree {
  proved require every n: Int {
    if @holds(n) { n < limit }
  }

  claim terminates
  claim result.limit == limit and every n: Int { result.holds(n) == @holds(n) }
  decreases limit

  count = limit.ceil_div(64)
  prove every at in count..@words.size { @words[at] == 0 } by {
    if @words[at] != 0 { prove @holds(64 * at + @words[at].trailing_zeros()) }
  }

  var words = take @words
  words.truncate(count)
  words.grow_to(count, 0)
  if count <= 1 { return BitTree { limit, words } }

  var above = BitTree.empty()
  if take @above is some(kept) { above = take kept.value }
  above = above.resized(count)

  // A set of one word had nothing above it.
  if words[0] != 0 { above.add(0) }
  BitTree { limit, words, above: Box.of(above) }
}

// A caller's loop comes here for each block, so the lowest level is inline.
pub inline fn BitTree.add(edit self, number: Size) {
  require number < @limit
  claim @limit == old @limit and every n: Int { @holds(n) == (n == number or (old self).holds(n)) }

  at = number >> 6
  if @words[at] == 0 and edit @above is some(above) {
    hint.cold_path()
    above.add_word(at)
  }

  @words[at] |= u64(1) << (number & 63)
}

fn BitTree.add_word(edit self, at: Size) {
  claim @limit == old @limit and every n: Int { @holds(n) == (n == at or (old self).holds(n)) }

  @add(at)
}

pub fn BitTree.remove(edit self, number: Size) {
  require number < @limit
  claim @limit == old @limit and every n: Int { @holds(n) == (n != number and (old self).holds(n)) }

  at = number >> 6
  @words[at] &= ~(u64(1) << (number & 63))
  if @words[at] == 0 and edit @above is some(above) { above.remove(at) }
}

pub fn BitTree.clear(edit self) {
  claim @limit == old @limit and every n: Int { not @holds(n) }

  @words.fill(0)
  if edit @above is some(above) { above.clear() }
}

// Returns the least member from `first` on, or `limit` if there's none.
pub fn BitTree.next(self, first: Size) -> Size {
  claim result == @limit or first <= result < @limit and @holds(result)
  claim every n in first..result { not @holds(n) }

  if first >= @limit { return @limit }

  at = first >> 6
  later = @words[at] & (u64.max_value() <<% (first & 63))
  if later != 0 { return 64 * at + later.trailing_zeros() }

  prove every n in first..64 * at + 64 { not @holds(n) }
  above = @above else return @limit
  found = above.next(at + 1)
  prove every i in at + 1..found { @words[i] == 0 }
  prove every n in first..64 * found { not @holds(n) }
  if found == @words.size { @limit } else { 64 * found + @words[found].trailing_zeros() }
}
