// Hints, which order long strings whose stored prefixes tie, as those of web addresses all do.
//
// A vector picks one of its strings as a landmark. A hint says where a string first differs from
// that, past the prefix, in which direction, and with what 3 bytes. So it skips whatever most
// strings begin with. Databases call this offset-value coding.
import ./entry { Hint, prefix_size, word_at }

const word_count = 7
const reach = 8 * word_count

pub type Landmark { words: [u64; word_count] }

pub fn Landmark.new(string: [u8]) -> Landmark {
  var words = [u64(0); word_count]
  for k in 0..word_count { words[k] = word_at(string, prefix_size + 8 * k) }
  Landmark { words }
}

// Of two strings with the same prefix and different hints, the one with the lower hint comes first.
pub inline fn Landmark.hint(self, string: [u8]) -> Hint {
  for k in 0..word_count {
    word = word_at(string, prefix_size + 8 * k)
    if word == @words[k] { continue }
    agreed = 8 * k + (word ^ @words[k]).leading_zeros() / 8
    rank = agreed + Int(word > @words[k]) * 2 * (reach - agreed)
    return hint_of(rank, word_at(string, prefix_size + agreed))
  }

  hint_of(reach, word_at(string, prefix_size + reach))
}

inline fn hint_of(rank: Int, next: u64) -> Hint { (u32(rank) << 24) | u32(next >> 40) }
