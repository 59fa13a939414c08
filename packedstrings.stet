// A vector of many strings, each held in an entry of 16 bytes. A string of up to 12 bytes is stored
// in its entry. A longer one is in a shared block, and its entry has its first 4 bytes.
//
// A string is any bytes, and text can be passed wherever one is expected. The claims at the top of
// each call are proved, and vector/terms.stet defines their terms.

pub module

part vector/memo, vector/terms, proofs/vector

import parallel
import ./storage/blocks { Blocks, Lookahead, Lowering }
import ./storage/distinct { Rereads }
import ./storage/entry { Entry, Span, padded_half }
import ./storage/grouping
import ./storage/holdings { Held }
import ./storage/matching { Pair }
import ./storage/order { true_order }
import ./storage/searching { SearchTree }
import ./storage/selection { Selection, picked }
import ./storage/sorting
import ./storage/sources { Column, Source }
import ./storage/stability

pub const max_string_size = entry.max_size
pub const default_block_size = 64 * 1024

pub type BlockSize = blocks.BlockSize
pub type BlockUsage = blocks.BlockUsage
pub type Repacked = blocks.Repacked
pub type Groups = grouping.Groups
pub type Order = order.Order

// The string has more than max_string_size bytes, which is all that an entry can describe.
pub data TooLong { size: Int }

TooLong is Shown {
  fn text(self) -> Text {
    "a string of {@size} bytes is over the limit of {max_string_size}"
  }
}

// How far ahead a pass over the strings fetches them.
const scan_distance = 32

pub type PackedStrings {
  entries: List<Entry>,
  blocks: Blocks,
  memo: Memo = :nothing,
  last_cut: Size = 0,  // The position that a substring was last taken from.
}
  // A new vector is sound, and every change keeps it so. That includes any that's added later.
  claim every pub method {
    if (old self).is_sound() { @is_sound() }
  }
  // Only the first six write any bytes in a block, and only `shrink_entries` drops slots. The rest
  // change entries, and free blocks.
  claim every pub method except [
    push,
    insert,
    set,
    lower_case,
    repack,
    repack_all,
    shrink_entries,
  ] {
    if (old self).is_sound() { @blocks.has_shrunk_from(old @blocks) }
  }
  // No change to a string or its position keeps what a sort or a repack cached. `lower_case` may
  // change nothing without failing, so it claims this for itself.
  claim every pub method except [lower_case, sort, repack, repack_all, share_repeats] {
    @memo is :nothing | :substrings_from(_) or (fails and identical(self, old self))
  }

// Makes an empty vector. A string that's longer than block_size gets a block of its own.
pub fn PackedStrings.new(block_size: BlockSize = default_block_size) -> PackedStrings {
  claim result.is_sound(), result.is_empty()

  PackedStrings { entries: [], blocks: Blocks(block_size) }
}

pub fn PackedStrings.of(strings: [Str], block_size: BlockSize = default_block_size) -> PackedStrings
    fails TooLong {
  claim fails == strings.any(string => string.size > max_string_size)
  claim if succeeds {
    result.is_sound() and result.strings() == strings.map(string => string.bytes)
  }

  var vector = PackedStrings(block_size)
  for string in strings { vector.push(string) }

  vector
}

// Reading

pub fn PackedStrings.size(self) -> Size {
  claim result == @strings().size

  @entries.size
}

pub fn PackedStrings.is_empty(self) -> Bool {
  claim result == (@strings().size == 0)

  @entries.is_empty()
}

// Lends a string's bytes, without copying them.
pub inline fn PackedStrings.at(self, position: Int) -> [u8] {
  require 0 <= position < @size()

  claim result == @strings()[position]

  @blocks.string(@entries[position])
}

// Like `at`, but returns none if there's no such position.
pub fn PackedStrings.get(self, position: Int) -> [u8]? {
  claim (result is not none) == (0 <= position < @size())
  claim if result is some(found) { found == @strings()[position] }

  if 0 <= position < @size() { @at(position) } else { none }
}

// A string's length in bytes, which its entry has.
pub fn PackedStrings.size_at(self, position: Int) -> Size {
  require 0 <= position < @size()

  claim if @is_sound() { result == @strings()[position].size }

  @entries[position].size()
}

pub type Iter { vector: read PackedStrings, position: Size }

pub Iter is Iterator {
  inline fn next(edit self) -> [u8]? {
    claim result == @vector.strings().get(old @position)
    claim @position == old @position + Int(result is not none)

    if @position >= @vector.size() { return none }
    @vector.prefetch_after(@position)
    @position += 1
    @vector.at(@position - 1)
  }
}

// Fetches what a pass over the strings in order will soon need.
inline fn PackedStrings.prefetch_after(self, position: Int) {
  @entries.prefetch(position + 4 * scan_distance)
  if @entries.get(position + scan_distance) is some(later) { @blocks.prefetch_rest(later, 0) }
}

// The same for a change, if it follows the last one as in such a pass.
inline fn PackedStrings.prefetch_if_in_turn(edit self, position: Size) {
  if replace(edit @last_cut, position) + 1 == position { @prefetch_after(position) }
}

// Lends each string in turn, as in `for name in names.iter()`.
pub fn PackedStrings.iter(self) -> Iter {
  claim result.position == 0

  Iter { vector: self, position: 0 }
}

// Adding, overwriting and removing

pub inline fn PackedStrings.push(edit self, string: [u8]) fails TooLong {
  claim fails == (string.size > max_string_size), if fails { identical(self, old self) }
  claim if succeeds { @became(old self, (old self).strings() + [string]) }

  check_size(string)
  @begin_change()
  added = @blocks.new_entry(@entries, string)
  proof blocks.insertion_is_served(@blocks, @entries, @entries.size, added)
  @entries.push(added)
}

// Adds a string at a position, and moves the later entries up.
pub fn PackedStrings.insert(edit self, position: Int, string: [u8]) fails TooLong {
  require 0 <= position <= @size()

  spec before = (old self).strings()

  claim fails == (string.size > max_string_size), if fails { identical(self, old self) }
  claim if succeeds {
    @became(old self, before[..position] + [string] + before[position..])
  }

  check_size(string)
  @begin_change()
  added = @blocks.new_entry(@entries, string)
  proof blocks.insertion_is_served(@blocks, @entries, position, added)
  @entries.insert(position, added)
}

// Overwrites a string.
pub inline fn PackedStrings.set(edit self, position: Int, string: [u8]) fails TooLong {
  require 0 <= position < @size()

  claim fails == (string.size > max_string_size), if fails { identical(self, old self) }
  claim if succeeds {
    @became(old self, (old self).strings().with_item_at(position, string))
  }

  @entries.prefetch(position)
  check_size(string)
  @begin_release()
  added = @blocks.new_entry(@entries, string)
  @blocks.replace_entry(edit @entries, position, added)
}

// Lowers a string's "A" to "Z", and returns whether it had any. Every other byte stays.
//
// The bytes are changed where they lie, unless another string uses one of those capitals, as it may
// after `select`, `share_repeats` or taking a substring. That string has to stay as it is, so this
// one then gets a lowered copy. Until another kind of change, strings that were on the very same
// bytes get one copy between them.
pub inline fn PackedStrings.lower_case(edit self, position: Int) -> ignorable Bool {
  require 0 <= position < @size()

  spec before = (old self).strings()

  claim @became(old self, before.with_item_at(position, blocks.lowered(before[position])))
  claim result == before[position].any(byte => blocks.is_capital(byte))
  claim if result { @memo is :nothing | :lowering(_) } else { identical(self, old self) }
  claim if (old self).is_sound() and not (old self).shares_a_capital(position) {
    @has_layout_of(old self)
  }

  @prefetch_after(position)
  first = blocks.find_capital(@at(position)) else return false
  @begin_lowering()
  if not @blocks.lower_if_unshared(edit @entries, position, first) {
    @lower_in_run(position, first)
  }

  true
}

// Removes a string, and moves the later entries down.
pub fn PackedStrings.remove(edit self, position: Int) {
  require 0 <= position < @size()

  claim @became(old self, (old self).strings().without(position))

  @begin_release()
  spec ready = self
  @blocks.release(@entries.remove(position))
  proof if (old self).is_sound() {
    blocks.entry_is_counted_last(ready.blocks, ready.entries, position)
    blocks.shrinking_keeps_strings(ready.blocks, @blocks, @entries)
  }
}

// Keeps at most the first `count` strings.
pub fn PackedStrings.truncate(edit self, count: Int) {
  require count >= 0

  claim @became(old self, (old self).strings()[..min(count, (old self).size())])

  @begin_change()
  kept = min(count, @size())
  @blocks.release_from(@entries, kept)
  @entries.truncate(kept)
}

inline fn check_size(string: [u8]) fails TooLong {
  if string.size > max_string_size { fail TooLong { size: string.size } }
}

// Reordering and filtering
//
// These move entries, and leave the bytes in blocks where they are.

pub fn PackedStrings.swap(edit self, a: Int, b: Int) {
  require 0 <= a < @size(), 0 <= b < @size()

  spec before = (old self).strings()

  claim @became(old self, before.with_item_at(a, before[b]).with_item_at(b, before[a]))

  @begin_change()
  @entries.swap(a, b)
  proof blocks.reordering_is_served(@blocks, old @entries, @entries)
}

pub fn PackedStrings.reverse(edit self) {
  claim @became(old self, (old self).strings().reversed())

  @begin_change()
  @entries.reverse()
  proof blocks.reordering_is_served(@blocks, old @entries, @entries)
}

// Sorts the strings into byte order. A long vector whose prefixes mostly tie then keeps about 6
// bytes for each string until its next change, which make `lower_bound` faster.
pub fn PackedStrings.sort(edit self) {
  claim if (old self).is_sound() {
    searching.are_sorted(@strings()) and is_permutation(@strings(), (old self).strings())
  }

  claim @memo is not :substrings_from(_), @repacked_in_a_row() == 0

  @begin_change()
  sorting.sort(@blocks, edit @entries)
  proof blocks.reordering_is_served(@blocks, old @entries, @entries)
  if searching.is_worth_a_tree(@entries) { @keep(Cache { tree: SearchTree(@blocks, @entries) }) }
}

// Keeps the strings at these positions, in this order. A position may be repeated or left out.
pub fn PackedStrings.select(edit self, positions: [Int]) {
  require every position in positions { 0 <= position < @size() }

  claim @became(old self, positions.map(position => (old self).strings()[position]))
  claim @entries == positions.map(position => (old @entries)[position])
  claim @live_bytes() <= (old self).live_bytes(), @memo is :nothing

  @begin_change()
  @entries = @blocks.select(@entries, positions)
}

// Keeps the strings that pass a test, in order. If `keep` fails, nothing changes.
pub fn PackedStrings.retain<E>(edit self, keep: fn([u8]) -> Bool fails E) fails E {
  spec before = (old self).strings()
  spec positions = range_list(0, (old self).size())
  spec answers = positions.map(position => keep((old self).at(position)) catch _ { false })

  claim if succeeds { @became(old self, picked(before, answers)) }

  mask = List.filled_by(@size(), position => {
    @prefetch_after(position)
    keep(@at(position))
  })

  prove mask == answers
  @retain_by_mask(mask)
}

// Keeps the strings whose positions are true in the mask, in order.
pub fn PackedStrings.retain_by_mask(edit self, mask: [Bool]) {
  require mask.size == @size()

  claim @became(old self, picked((old self).strings(), mask))

  @begin_change()
  kept = Selection.of_mask(mask)
  @blocks.release_except(@entries, kept)
  kept.keep_in(edit @entries, Entry.short(""))
}

// Substrings
//
// A substring is the bytes start..end. It's stored inline if it fits, and otherwise refers to the
// bytes where they are, so nothing is added to a block.

// Replaces a string with a substring of itself.
pub inline fn PackedStrings.narrow(edit self, position: Int, start: Int, end: Int) {
  require 0 <= position < @size(), 0 <= start <= end <= @size_at(position)

  claim @became(
    old self,
    (old self).strings().with_item_at(position, (old self).substring(position, start, end)),
  )

  @begin_release()
  @prefetch_if_in_turn(position)
  spec ready = self
  @blocks.narrow(edit @entries[position], start, end)
  proof if (old self).is_sound() {
    prove @entries.without(position) == ready.entries.without(position)
    blocks.entry_is_counted_last(ready.blocks, ready.entries, position)
    blocks.entry_is_counted_last(@blocks, @entries, position)
    blocks.shrinking_keeps_strings(ready.blocks, @blocks, @entries)
  }
}

// Appends a substring of the string at `source`.
pub inline fn PackedStrings.push_substring(edit self, source: Int, start: Int, end: Int) {
  require 0 <= source < @size(), 0 <= start <= end <= @size_at(source)

  claim @became(old self, (old self).strings() + [(old self).substring(source, start, end)])

  @begin_substring()
  @prefetch_if_in_turn(source)
  @entries.push(@blocks.uncounted_part(@entries[source], start, end))
  prove if (old self).is_sound() and @memo is :substrings_from(first) {
    @entries[..first] == (old @entries)[..first]
  }
}

// Overwrites the string at `position` with a substring of the one at `source`.
pub fn PackedStrings.set_substring(edit self, position: Int, source: Int, start: Int, end: Int) {
  require 0 <= position < @size()
  require 0 <= source < @size(), 0 <= start <= end <= @size_at(source)

  claim @became(
    old self,
    (old self).strings().with_item_at(position, (old self).substring(source, start, end)),
  )

  // This only visits the bytes that are cut off, and not all that are left.
  if position == source { return @narrow(position, start, end) }

  @begin_release()
  spec ready = self
  added = @blocks.counted_part(@entries[source], start, end)
  proof if ready.is_sound() {
    holdings.entries_stay_alive(@entries)
    blocks.growing_keeps_strings(ready.blocks, @blocks, [added])
  }

  @blocks.replace_entry(edit @entries, position, added)
}

// Comparing
//
// The order is that of unsigned bytes, with a string before any longer one that begins with it.

pub inline fn PackedStrings.compare(self, a: Int, b: Int) -> Order {
  require 0 <= a < @size(), 0 <= b < @size()

  claim if @is_sound() { result == true_order(@strings()[a], @strings()[b]) }
  claim before Blocks.bytes {
    if @is_sound() { go_on_past_a_tie(@strings()[a], @strings()[b]) }
  }

  order.compare(@blocks, @entries[a], @entries[b])
}

pub fn PackedStrings.compare_to(self, position: Int, string: [u8]) -> Order {
  require 0 <= position < @size()

  claim if @is_sound() { result == true_order(@strings()[position], string) }
  claim before Blocks.bytes {
    if @is_sound() { go_on_past_a_tie(@strings()[position], string) }
  }

  order.compare_to(@blocks, @entries[position], string)
}

// Unlike `compare`, this never reads a block for strings of different lengths.
pub inline fn PackedStrings.are_equal(self, a: Int, b: Int) -> Bool {
  require 0 <= a < @size(), 0 <= b < @size()

  claim if @is_sound() { result == (@strings()[a] == @strings()[b]) }
  claim before Blocks.bytes {
    if @is_sound() { look_alike(@strings()[a], @strings()[b]) }
  }

  // Neighbors are nearly always compared in a pass that looks for repeats.
  if (a - b).abs() == 1
      and @entries.slice(a + scan_distance, a + scan_distance + 3) is some(later) {
    @entries.prefetch(a + 4 * scan_distance)
    order.prefetch_if_tied(@blocks, later[0], later[1], later[2])
  }

  order.are_equal(@blocks, @entries[a], @entries[b])
}

pub fn PackedStrings.is_equal_to(self, position: Int, string: [u8]) -> Bool {
  require 0 <= position < @size()

  claim if @is_sound() { result == (@strings()[position] == string) }
  claim before Blocks.bytes {
    if @is_sound() { look_alike(@strings()[position], string) }
  }

  order.is_equal_to(@blocks, @entries[position], string)
}

pub fn PackedStrings.starts_with(self, position: Int, prefix: [u8]) -> Bool {
  require 0 <= position < @size()

  claim if @is_sound() { result == @strings()[position].starts_with(prefix) }
  claim before Blocks.bytes {
    if @is_sound() {
      prefixes_tie(@strings()[position], prefix) and 4 < prefix.size <= @strings()[position].size
    }
  }

  order.starts_with(@blocks, @entries[position], prefix)
}

// The first position that has this string.
pub fn PackedStrings.find(self, string: [u8]) -> Int? {
  claim if @is_sound() { searching.is_first_place(result, @strings(), string) }

  searching.find(@blocks, @entries, string)
}

// In a sorted vector, the number of strings that are less than this one. It's a binary search.
pub fn PackedStrings.lower_bound(self, string: [u8]) -> Int {
  claim if @is_sound() and searching.are_sorted(@strings()) {
    searching.is_lower_bound(result, @strings(), string)
  }

  if @tree() is some(tree) { return tree.lower_bound(@blocks, @entries, string) }
  searching.lower_bound(@blocks, @entries, string)
}

// Two vectors are equal if they have the same strings in the same order, however those are stored.
pub PackedStrings is Equal {
  fn equals(self, other: PackedStrings) -> Bool {
    spec are_sound = @is_sound() and other.is_sound()

    claim if are_sound {
      result
        == (@size() == other.size()
          and every i in 0..@size() { @strings()[i] == other.strings()[i] })
    }

    claim before Blocks.bytes {
      if are_sound {
        @size() == other.size()
          and every i in 0..@size() { look_alike(@strings()[i], other.strings()[i]) }
      }
    }

    if @size() != other.size() { return false }
    for position, ours in @entries {
      invariant if are_sound {
        every i in 0..position {
          look_alike(@strings()[i], other.strings()[i])
            and (if @entries[i].is_inline() { @strings()[i] == other.strings()[i] })
        }
      }

      proof if are_sound {
        order.differ_across_is_right(
          ours,
          other.entries[position],
          @strings()[position],
          other.strings()[position],
        )
      }

      if order.differ_across(ours, other.entries[position]) { return false }
    }

    // Only now that no pair of entries has settled it are the blocks read.
    var rereads = Rereads<(Entry, Entry)>(@live_bytes())
    for position, ours in @entries {
      invariant every (a, b) in rereads.seen { @blocks.string_of(a) == other.blocks.string_of(b) }

      if ours.is_inline() or rereads.is_repeat((ours, other.entries[position]), ours.size()) {
        continue
      }

      if @at(position) != other.at(position) { return false }
    }

    true
  }
}

// As a column of a table
//
// These leave each string at its position, and need nothing sorted. If prefixes and lengths settle
// the whole answer, they read no block.

pub type Direction = ascending | descending

fn PackedStrings.column(self) -> Column { Column { blocks: @blocks, entries: @entries } }

// Returns these positions in the byte order of their strings. A position may be repeated or left
// out. In both directions, those with equal strings stay in the order given. So to order a table by
// several columns, begin with the one that matters least, and pass each result to the next.
pub fn PackedStrings.order(self, positions: [Int], direction: Direction = :ascending) -> List<Int> {
  require every position in positions { 0 <= position < @size() }

  claim if @is_sound() { @orders(positions, direction, result) }

  @put_in_order(parallel.map(positions, position => position), direction)
}

// The same, for all the positions from 0 up.
pub fn PackedStrings.order_all(self, direction: Direction = :ascending) -> List<Int> {
  claim if @is_sound() { @orders(range_list(0, @size()), direction, result) }

  @put_in_order(parallel.filled_by(@size(), position => position), direction)
}

fn PackedStrings.put_in_order(self, take positions: List<Int>, direction: Direction) -> List<Int> {
  proved require every position in positions { 0 <= position < @size() }
  claim if @is_sound() { @orders(old positions, direction, result) }

  // Ties are reversed twice, so they end up as they were.
  var rows = positions
  if direction is :descending { rows.reverse() }
  spec unsorted = rows
  sorting.sort(@column(), edit rows)
  spec sorted = rows
  if direction is :descending { rows.reverse() }
  proof if @is_sound() {
    ties_are_as_given(self, old positions, unsorted, sorted, rows)
  }

  rows
}

// Puts equal strings in a group. Groups are numbered from 0, in order of first appearance. The
// result has each position's group in `numbers`, and each group's `first_positions` and `counts`.
pub fn PackedStrings.groups(self) -> Groups {
  spec strings = @strings()

  // Two positions have the same group exactly when their strings are equal.
  claim if @is_sound() {
    result.numbers.size == @size() and every a in 0..@size() {
      every b in 0..@size() {
        (result.numbers[a] == result.numbers[b]) == (strings[a] == strings[b])
      }
    }
  }

  claim if @is_sound() { result.are_numbered_in_turn() }

  grouping.number_groups(@first_equals())
}

// For each position, the first that has the same string.
fn PackedStrings.first_equals(self) -> List<Int> {
  claim if @is_sound() {
    result.size == @size() and every position, first in result {
      searching.is_first_place(first, @strings(), @strings()[position])
    }
  }

  Pair { ours: @column(), theirs: @column(), is_one: true }.first_matches()
}

// For each position, the first position in `other` that has the same string, or none. The other
// vector may be this one.
pub fn PackedStrings.matches_in(self, other: PackedStrings) -> List<Int?> {
  // A match is the first equal string, and is none only if there isn't one.
  claim if @is_sound() and other.is_sound() {
    result.size == @size() and every position, found in result {
      searching.is_first_place(found, other.strings(), @strings()[position])
    }
  }

  firsts = Pair { ours: @column(), theirs: other.column(), is_one: false }.first_matches()
  parallel.map(firsts, first => if first < other.size() { some(first) } else { none })
}

// Memory

// The bytes in blocks that some string uses.
pub fn PackedStrings.live_bytes(self) -> Size { @blocks.live_bytes }

// The bytes in blocks that no string uses. Like live_bytes, it takes constant time.
pub fn PackedStrings.dead_bytes(self) -> Size { @blocks.dead_bytes }

// The live and dead bytes of each block, in order of id. A freed block's id may be used again.
pub fn PackedStrings.block_usage(self) -> List<BlockUsage> {
  // A block is kept just while some entry refers to it, and its live bytes are just those in use.
  claim if @is_sound() { are_blocks_of(result, @entries) }
  claim if @is_sound() { result.sum(block => Int(block.live_bytes)) == @live_bytes() }
  claim if @is_sound() { result.sum(block => Int(block.dead_bytes)) == @dead_bytes() }
  claim every block in result {
    block.live_bytes + block.dead_bytes == @blocks.size_of(block.id)
  }

  usage = @blocks.usage()
  proof if @is_sound() { usage_is_exact(self, usage) }
  usage
}

// Repacks up to max_blocks blocks, those with the most dead bytes first. Their live bytes move to
// other blocks, and they're freed. It takes a few passes over the entries for any number of blocks,
// and calls with no other change between them reuse their passes.
pub fn PackedStrings.repack(edit self, max_blocks: Int) -> ignorable Repacked {
  require max_blocks >= 0

  // Every string reads back byte for byte.
  claim @became(old self, (old self).strings())

  // The dead bytes that it reports are gone, and it only stops early once none are left.
  claim if (old self).is_sound() {
    @dead_bytes() == (old self).dead_bytes() - result.reclaimed_bytes
  }

  claim if (old self).is_sound() { result.blocks == max_blocks or @dead_bytes() == 0 }
  claim result.blocks <= max_blocks

  // No block is passed over for one with fewer dead bytes.
  claim (old @blocks).has_its_worst_in(result)

  // Whatever came before, it adds to a run of repacks that the next one can carry on.
  claim @repacked_in_a_row() == (old self).repacked_in_a_row() + result.blocks

  var cache = @begin_with_cache()
  report = @blocks.repack(edit @entries, max_blocks, edit cache.lookahead)
  @keep(cache)
  report
}

// Repacks every block that has any dead bytes.
pub fn PackedStrings.repack_all(edit self) -> ignorable Repacked {
  claim @became(old self, (old self).strings()), if (old self).is_sound() { @dead_bytes() == 0 }

  @repack(Int.max_value())
}

// Points each string that's in a block at the bytes of the equal string at the lowest position, and
// returns how far the live bytes fell. It copies nothing. Bytes that no string uses any longer are
// dead, and a block that's emptied is freed. Any of the strings can still be changed by itself.
pub fn PackedStrings.share_repeats(edit self) -> ignorable Size {
  claim @became(old self, (old self).strings())
  claim @repacked_in_a_row() == 0
  claim @live_bytes() == (old self).live_bytes() - result
  claim if (old self).is_sound() { @has_first_copies_of(old self) }

  // A sort's tree stays true, since no string changes. What a repack cached doesn't.
  tree = @begin_with_cache().tree
  live_before = @live_bytes()

  // allow(slow-guard): checking the positions takes little beside finding them.
  @select(@first_equals())
  if tree is not none { @keep(Cache { tree }) }

  // This is proved, and doesn't rest on the check that the result is a Size.
  prove @live_bytes() <= live_before
  live_before - @live_bytes()
}

// Gives back the room that's held for more entries and blocks, and anything that was cached.
pub fn PackedStrings.shrink_entries(edit self) {
  claim @became(old self, (old self).strings())
  claim if (old self).is_sound() { @blocks.has_no_new_bytes_since(old @blocks) }

  @begin_change()
  @entries.shrink_to_fit()
  spec ready = self
  @blocks.shrink_slots()
  proof if ready.is_sound() {
    blocks.dropping_slots_keeps_strings(ready.blocks, @blocks, @entries)
  }
}
