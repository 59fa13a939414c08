// The terms that the claims in packedstrings.stet use. A user's claims can use the public ones too.
part of packedstrings

// All the strings in order, as claims speak of them. `at` is proved to return these.
pub spec fn PackedStrings.strings(self) -> [[u8]] { @blocks.strings_of(@entries) }

// Each entry matches the bytes in its block, each count is exact, and the memo isn't out of date.
pub spec fn PackedStrings.is_sound(self) -> Bool {
  @blocks.holds_all(@entries) and match @memo {
    :nothing => @blocks.serves(@entries)
    :cached(cache) => @blocks.serves(@entries)
      and cache.lookahead.is_true_of(@blocks, @entries)
      and (if cache.tree is some(tree) { tree.indexes(@strings()) })
    :substrings_from(start) => @blocks.serves_up_to(@entries, start)
    :lowering(run) => @blocks.serves(@entries) and run.is_true_of(@blocks, @entries)
  }
}

// If the vector was sound it still is, and it now has these strings.
pub spec fn PackedStrings.became(self, before: PackedStrings, strings: [[u8]]) -> Bool {
  if before.is_sound() { @is_sound() and @strings() == strings }
}

// Lower-casing

// Another string is stored in one of the very bytes where this one has a capital.
pub spec fn PackedStrings.shares_a_capital(self, position: Int) -> Bool {
  @blocks.has_shared_capital_at(@entries, position)
}

// Each string is where it was, and each block has the same live and dead bytes.
pub spec fn PackedStrings.has_layout_of(self, before: PackedStrings) -> Bool {
  Held.by_entries(@entries) == Held.by_entries(before.entries)
    and @blocks.has_usage_of(before.blocks)
}

// Substrings

pub spec fn PackedStrings.substring(self, position: Int, start: Int, end: Int) -> [u8] {
  string = @strings().get(position) else return []
  if 0 <= start <= end <= string.size { string[start..end] } else { [] }
}

// Comparing

spec fn prefixes_tie(x: [u8], y: [u8]) -> Bool { padded_half(x, 0) == padded_half(y, 0) }

// A string that ends within its prefix is ordered by the lengths.
spec fn go_on_past_a_tie(x: [u8], y: [u8]) -> Bool {
  prefixes_tie(x, y) and min(x.size, y.size) > 4
}

spec fn look_alike(x: [u8], y: [u8]) -> Bool { x.size == y.size and prefixes_tie(x, y) }

// As a column of a table

// These are just the positions that were given, their strings run in this direction, and those that
// have any one string are in the order given.
pub spec fn PackedStrings.orders(self, given: [Int], direction: Direction, rows: [Int]) -> Bool {
  is_permutation(rows, given)
    and (every j, later in rows {
      every i in 0..j {
        (x, y) = (@strings().get(rows[i]) else [], @strings().get(later) else [])
        not if direction is :ascending { y.less(x) } else { x.less(y) }
      }
    })
    and every string: List<u8> { @those_with(rows, string) == @those_with(given, string) }
}

pub spec fn PackedStrings.those_with(self, positions: [Int], string: [u8]) -> [Int] {
  opaque

  positions.filter(position => @strings().get(position) == string)
}

// Memory

spec fn are_blocks_of(usage: [BlockUsage], entries: [Entry]) -> Bool {
  (every stored in entries {
    stored.is_inline() or any block in usage { block.id == stored.place().block }
  })
    and every block in usage {
      offsets = range_list(0, block.live_bytes + block.dead_bytes)
      block.live_bytes > 0
        and block.live_bytes == offsets.count(at => is_in_use(entries, block.id, at))
    }
}

spec fn is_in_use(entries: [Entry], id: u32, at: Int) -> Bool {
  entries.any(stored => stored.place().covers(id, at))
}

// Each string is at the very place where the first that equals it was.
pub spec fn PackedStrings.has_first_copies_of(self, before: PackedStrings) -> Bool {
  @entries.size == before.entries.size and every position, stored in @entries {
    every first, earlier in before.entries {
      if searching.is_first_place(first, before.strings(), @strings()[position]) {
        stored.place() == earlier.place()
      }
    }
  }
}
