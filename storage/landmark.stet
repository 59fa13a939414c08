// Hints, which order long strings whose stored prefixes tie, as those of web addresses all do.
//
// A vector picks one of its strings as a landmark. A hint says where a string first differs from
// that, past the prefix, in which direction, and with what 3 bytes. So it skips whatever most
// strings begin with. Databases call this offset-value coding.
part proofs/landmark

import ./entry { Hint, agree_for, padded_byte, padded_half, padded_word, prefix_size, word_at }

const word_count = 7
const reach = 8 * word_count

pub type Landmark { words: [u64; word_count] }

pub fn Landmark.new(string: [u8]) -> Landmark {
  var words = [u64(0); word_count]
  for k in 0..word_count { words[k] = word_at(string, prefix_size + 8 * k) }
  Landmark { words }
}

// Of two strings with the same prefix and different hints, the one with the lower hint comes first.
pub inline fn Landmark.hint(self, string: [u8]) -> Hint {
  claim @gives(string, result)

  for k in 0..word_count {
    invariant @agrees_with(string, 8 * k)

    word = word_at(string, prefix_size + 8 * k)
    proof bytes_of_word(self, string, k)
    if word == @words[k] { continue }
    agreed = 8 * k + (word ^ @words[k]).leading_zeros() / 8
    rank = agreed + Int(word > @words[k]) * 2 * (reach - agreed)
    proof first_differing_byte(word, @words[k], agreed - 8 * k)
    prove @agrees_with(string, agreed)
    return hint_of(rank, word_at(string, prefix_size + agreed))
  }

  hint_of(reach, word_at(string, prefix_size + reach))
}

inline fn hint_of(rank: Int, next: u64) -> Hint {
  require 0 <= rank <= 2 * reach

  claim result == rank * (1 << 24) + Int(next / (1 << 40))

  (u32(rank) << 24) | u32(next >> 40)
}

// What a hint says about its string: a rank, and then the 3 bytes from where it differs.
pub spec fn Landmark.gives(self, string: [u8], hint: Int) -> Bool {
  opaque

  rank = hint / (1 << 24)
  @ranks(string, rank)
    and hint % (1 << 24) == padded_word(string, prefix_size + agreed_at(rank)) / (1 << 40)
}

// Ranks rise with agreement among the strings below the landmark, and fall among those above it.
spec fn Landmark.ranks(self, string: [u8], rank: Int) -> Bool {
  agreed = agreed_at(rank)
  next = padded_byte(string, prefix_size + agreed)
  0 <= rank <= 2 * reach
    and @agrees_with(string, agreed)
    and (if rank < reach { next < @byte(agreed) })
    and (if rank > reach { next > @byte(agreed) })
}

spec fn agreed_at(rank: Int) -> Int { min(rank, 2 * reach - rank) }

spec fn Landmark.agrees_with(self, string: [u8], count: Int) -> Bool {
  every i in 0..count { padded_byte(string, prefix_size + i) == @byte(i) }
}

spec fn Landmark.byte(self, at: Int) -> u8 {
  opaque

  if 0 <= at < reach { byte_of(@words[at / 8], at % 8) } else { 0 }
}

spec fn byte_of(word: u64, index: Int) -> u8 {
  require 0 <= index < 8

  u8.wrap(word >> (56 - 8 * index))
}
