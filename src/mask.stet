// A set of positions in a list, with a bit for each. It's used in place of a BitSet because it can
// be a Map's key, and proofs can't follow a BitSet through its `key`.
import bitset { BitSet }

// Masks for the same list have the same number of words, so they're equal if their positions are.
pub type Mask { words: List<u64> }

pub fn Mask.of<T>(items: [T], passes: fn(T) -> Bool) -> Mask {
  claim every at: Int {
    result.has(at) == (0 <= at < items.size and passes(items[at]))
  }

  var mask = Mask { words: List.filled(items.size.ceil_div(64), u64(0)) }
  for done, item in items {
    invariant every at: Int { mask.has(at) == (0 <= at < done and passes(items[at])) }

    if passes(item) { mask.words[done / 64] |= 1 << (done % 64) }
  }

  mask
}

fn Mask.word(self, index: Int) -> u64 { @words.get(index) else 0 }

pub fn Mask.has(self, at: Int) -> Bool { at >= 0 and ((@word(at / 64) >> (at % 64)) & 1) == 1 }

pub fn Mask.without(self, other: Mask) -> Mask {
  claim every at: Int { result.has(at) == (@has(at) and not other.has(at)) }

  Mask { words: List.filled_by(@words.size, index => @words[index] & ~other.word(index)) }
}

pub fn Mask.common(self, other: Mask) -> Mask {
  claim every at: Int { result.has(at) == (@has(at) and other.has(at)) }

  Mask { words: List.filled_by(@words.size, index => @words[index] & other.word(index)) }
}

// The lowest position that's in both.
pub fn Mask.first_common(self, other: Mask) -> Int? {
  claim if result is some(at) { @has(at) and other.has(at) }
  claim if result is none {
    every at: Int { not (@has(at) and other.has(at)) }
  }

  for index, word in @words {
    both = word & other.word(index)
    if both != 0 { return 64 * index + both.trailing_zeros() }
  }

  none
}

pub fn Mask.has_all(self, other: Mask) -> Bool {
  claim result == every at: Int {
    if other.has(at) { @has(at) }
  }

  for index, word in other.words {
    missing = word & ~@word(index)
    prove if missing != 0 { other.has(64 * index + missing.trailing_zeros()) }
    if missing != 0 { return false }
  }

  true
}

pub fn Mask.to_bit_set(self) -> BitSet { BitSet.of_words(@words) }

test "masks agree with plain lists, across several words" (
  first: [Bool; 130],
  second: [Bool; 130],
) {
  (a, b) = (Mask.of(first, is_in => is_in), Mask.of(second, is_in => is_in))
  positions = List.filled_by(130, at => Size(at))
  both = positions.filter(at => first[at] and second[at])
  expect a.common(b).to_bit_set().list() == both
  expect a.first_common(b) == both.first()
  expect a.without(b) == Mask.of(positions, at => first[at] and not second[at])
  expect a.has_all(a.common(b)) and a.has_all(b) == (a.common(b) == b)
}
