// A set of the numbers below some limit. Finding its members takes a step for each 4,096 of the
// rest.
//
// It's for sets that are added to in a caller's loop, and then gone through in order. BlockSet
// won't do for those, since adding to it may allocate, and it can't remove a member or find the
// next one.

pub type BitTree {
  pub readonly limit: Size = 0,
  // A bit for each number.
  words: List<u64> = [],
  // A bit for each of those words that isn't zero.
  above: List<u64> = [],
} where words.size == limit.ceil_div(64) and above.size == words.size.ceil_div(64)
  claim every n: Int {
    if @holds(n) { n < @limit }
  }
  claim every at: Int { is_set(@above, at) == ((@words.get(at) else 0) != 0) }

spec fn is_set(words: [u64], bit: Int) -> Bool {
  0 <= bit and has_bit(words.get(bit / 64) else 0, bit % 64)
}

pub spec fn BitTree.holds(self, number: Int) -> Bool { is_set(@words, number) }

// Says that the members are the positions of the words that aren't zero.
pub spec fn BitTree.is_index_of(self, words: [u64]) -> Bool {
  @limit == words.size and every at, word in words { @holds(at) == (word != 0) }
}

pub fn BitTree.empty() -> BitTree { BitTree {} }

// Returns the same set with another limit, which has to be above all of its members.
pub fn BitTree.resized(take self, limit: Size) -> BitTree {
  proved require every n: Int {
    if @holds(n) { n < limit }
  }

  claim result.limit == limit and every n: Int { result.holds(n) == @holds(n) }

  words = with_room(take @words, limit)
  BitTree { limit, above: with_room(take @above, words.size), words }
}

// Adds or removes zeros, to leave just enough words for `limit` bits.
fn with_room(take words: List<u64>, limit: Size) -> List<u64> {
  proved require every bit: Int {
    if is_set(words, bit) { bit < limit }
  }

  claim result.size == limit.ceil_div(64)
  claim every at: Int { (result.get(at) else 0) == ((old words).get(at) else 0) }

  count = limit.ceil_div(64)
  prove every at in count..words.size { words[at] == 0 } by {
    if words[at] != 0 { prove is_set(words, 64 * at + words[at].trailing_zeros()) }
  }

  words.truncate(count)
  words.grow_to(count, 0)
  words
}

// A caller's loop comes here for each block. Any call in it, even a rare one, would slow it down.
pub inline fn BitTree.add(edit self, number: Size) {
  require number < @limit
  claim @limit == old @limit and every n: Int { @holds(n) == (n == number or (old self).holds(n)) }

  at = number >> 6
  if @words[at] == 0 { @above[at >> 6] |= u64(1) << (at & 63) }
  @words[at] |= u64(1) << (number & 63)
}

pub fn BitTree.remove(edit self, number: Size) {
  require number < @limit
  claim @limit == old @limit and every n: Int { @holds(n) == (n != number and (old self).holds(n)) }

  at = number >> 6
  @words[at] &= ~(u64(1) << (number & 63))
  if @words[at] == 0 { @above[at >> 6] &= ~(u64(1) << (at & 63)) }
}

pub fn BitTree.clear(edit self) {
  claim @limit == old @limit and every n: Int { not @holds(n) }

  @words.fill(0)
  @above.fill(0)
}

// Returns the least member from `first` on, or `limit` if there's none.
pub fn BitTree.next(self, first: Size) -> Size {
  claim result == @limit or first <= result < @limit and @holds(result)
  claim every n in first..result { not @holds(n) }

  if first >= @limit { return @limit }

  at = first >> 6
  later = bits_from(@words[at], first & 63)
  if later != 0 { return 64 * at + later.trailing_zeros() }

  found = next_set(@above, at + 1)
  if found >= @words.size { @limit } else { 64 * found + @words[found].trailing_zeros() }
}

// Returns the first bit from `first` on that's set, or else how many bits there are.
fn next_set(words: [u64], first: Size) -> Size {
  require first <= 64 * words.size
  claim first <= result and (result == 64 * words.size or is_set(words, result))
  claim every bit in first..result { not is_set(words, bit) }

  var at = first >> 6
  if at == words.size { return first }

  later = bits_from(words[at], first & 63)
  if later != 0 { return 64 * at + later.trailing_zeros() }

  at += 1
  while at < words.size and words[at] == 0 { at += 1 }

  if at == words.size { 64 * at } else { 64 * at + words[at].trailing_zeros() }
}

inline fn bits_from(word: u64, first: Size) -> u64 {
  require first < 64
  claim every bit in 0..64 {
    has_bit(result, bit) == (bit >= first and has_bit(word, bit))
  }

  word & (u64.max_value() <<% first)
}
