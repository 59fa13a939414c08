// Tries the largest string that an entry can describe, and one a byte longer. It's kept apart from
// the other scripts because it needs about 9 GB of memory.
import packedstrings { PackedStrings, max_string_size }
import /test/support/checks { ensure }

fn is_accepted(edit vector: PackedStrings, string: [u8]) -> Bool {
  vector.set(0, string) catch _ { return false }
  true
}

fn with_largest_string(ending: Str) -> PackedStrings {
  var vector = PackedStrings.of(["the string that was there"])
  var string = List.filled(max_string_size + 1, u8('a'))
  string.last_items(ending.size).copy_from(ending)
  ensure(not is_accepted(edit vector, string), "a byte too many is refused")
  ensure(vector.at(0) == "the string that was there", "a refusal changes nothing")
  ensure(is_accepted(edit vector, string[1..]), "the largest string is accepted")
  ensure(vector.at(0) == string[1..], "it reads back")
  vector
}

// Two substrings of nearly all its a's are equal, though they're a byte apart.
fn use_as_a_column(edit vector: PackedStrings) {
  for start in 0..2 {
    vector.push_substring(0, start, max_string_size - 100 + start)
  }

  ensure(vector.order_all(:descending) == [0, 1, 2], "the longest comes first")
  ensure(vector.groups().numbers == [0, 1, 1], "the substrings are one group")
  ensure(vector.matches_in(vector) == [0, 1, 1], "they match")
  ensure(vector.share_repeats() == 0, "the whole string keeps its bytes alive")
  vector.truncate(1)
}

// Its one capital is near its end, and a substring shares some other bytes.
fn lower_case(edit vector: PackedStrings) {
  vector.push_substring(0, 1, 100)
  ensure(vector.lower_case(0) and not vector.lower_case(0), "it's lower-cased once")
  ensure(vector.live_bytes() == max_string_size and vector.dead_bytes() == 0, "nothing is copied")
  vector.truncate(1)
}

fn main() {
  ending = "and this is how it ends"
  var vector = with_largest_string("and this is how it endS")
  lower_case(edit vector)
  use_as_a_column(edit vector)
  vector.push_substring(0, max_string_size - ending.size, max_string_size)
  vector.narrow(0, 1, max_string_size)
  ensure(vector.repack_all().reclaimed_bytes == 1, "one byte was dead")
  vector.sort()
  vector.remove(0)
  vector.repack_all()
  ensure(vector.at(0) == ending.bytes and vector.live_bytes() == ending.size, "the ending is left")
  Console.print("passed")
}
