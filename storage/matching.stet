// Finds, for each of our strings, the first of theirs that equals it.
import ./entry { Entry }
import ./order
import ./sources { Column, Source }

// If `is_one`, the two are the same vector, so entries that have the same place have equal strings.
pub data Pair { ours: Column, theirs: Column, is_one: Bool }

// For each of our positions, the first of theirs that has its string, or their size if none does.
pub fn Pair.first_matches(self) -> List<Int> {
  var firsts = List.filled(@ours.entries.size, 0)
  doubts = List.filled_by(@ours.entries.size, position => position)
  rivals = List.filled_by(@theirs.entries.size, position => position)
  @settle(doubts, rivals, edit firsts)
  firsts
}

// Reads the blocks only if both strings are long, and have the same prefix and length.
inline fn Pair.are_equal(self, ours: Int, theirs: Int) -> Bool {
  (a, b) = (@ours.entries[ours], @theirs.entries[theirs])
  if @is_one { return order.are_equal(@ours.blocks, a, b) }
  not order.differ_across(a, b)
    and (a.is_inline() or @ours.blocks.string(a) == @theirs.blocks.string(b))
}

// What an entry says of its string, in any vector. Equal strings have the same look.
type Look { size: u32, head: u32, tail: u64 }

inline fn Look.new(entry: Entry) -> Look {
  Look {
    size: entry.size(),
    head: entry.head(),
    tail: if entry.is_inline() { entry.tail() } else { 0 },
  }
}

// Finds the matches of some of our positions. `rivals` has to have all that they could be, in
// order.
fn Pair.settle(self, doubts: [Int], rivals: [Int], edit firsts: [Int]) {
  missing = @theirs.entries.size
  var by_look = Map<Look, Int>(), tied = List<Int>()
  for rival in reverse rivals { by_look[Look(@theirs.entries[rival])] = rival }
  for doubt in doubts {
    first = by_look.get(Look(@ours.entries[doubt])) else missing
    firsts[doubt] = first
    if first < missing and not @are_equal(doubt, first) { tied.push(doubt) }
  }

  if tied.is_empty() { return }

  // These keys are borrowed from the blocks.
  var by_string = Map<[u8], Int>()
  for rival in reverse rivals { by_string[@theirs.string(rival)] = rival }
  for doubt in tied {
    firsts[doubt] = by_string.get(@ours.string(doubt)) else missing
  }
}
