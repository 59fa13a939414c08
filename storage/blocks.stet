// The blocks that hold the bytes of long strings, and the count of dead bytes in each.
//
// Each entry that's made here has to be released exactly once, when it leaves its vector.
part costs
part edits
part lowering
part recounting
part repacking
part rules
part proofs/blocks
part proofs/edits
part proofs/lowering
part proofs/recounting
part proofs/copying
part proofs/repacking, proofs/choosing

import parallel
import sorted/numbers
import ./entry { Entry, Span, max_inline_size, max_size }
import ./holdings {
  Held, all_live, entries_stay_alive, live_splits, none_live, plus_counts, same_bytes_live,
}
import ./landmark { Landmark }
import ./marks { Marks }
import ./overlaps { Part, all_of, are_pieces_of, leader_of }
import ./references { BlockSet, Reference, bundle_by_block, is_bundle, is_bundle_of, spans_at }
import ./selection {
  Selection, is_run_of, is_set, min_parallel_size, part_start, picked, positions_before,
  positions_of, parallel_parts,
}
import ./shares { Shares }

// An offset into a block has to fit in an entry.
pub type BlockSize = Int where 1 <= it <= max_size

// How many entries ahead a loop should call `prefetch`.
pub const prefetch_distance = 16

// A byte is live while some entry refers to it, and dead from then on.
pub data BlockUsage { id: u32, live_bytes: Size, dead_bytes: Size }

// A block has no `shares` while it's uncounted (recounting.stet).
type Block { live_bytes: Size = 0, shares: Shares? = Shares() }

// If this is false, no two references to the block overlap.
fn Block.may_overlap(self) -> Bool { @shares?.was_used() else true }

pub type Blocks {
  block_size: BlockSize,
  slots: List<Block> = [],
  contents: List<List<u8>> = [],  // The bytes of each, apart so that reading needs less cache.
  open: u32? = none,              // The block that new strings are added to.
  vacant: List<u32> = [],         // The slots whose blocks were freed, which new blocks take first.
  pub readonly uncounted: List<u32> = [],
  pub readonly landmark: Landmark = Landmark(""),
  pub readonly live_bytes: Size = 0,
  pub readonly dead_bytes: Size = 0,
}
  where slots.size == contents.size
    and slots.size <= 1 << 32
    and (if open is some(id) { id < slots.size })
  claim @vacant.all(id => id < @slots.size)

pub fn Blocks.new(block_size: BlockSize) -> Blocks {
  claim result.serves([])

  Blocks { block_size }
}

// All reading of a block's bytes goes through here, so that claims can say when it may happen.
pub fn Blocks.bytes(self, span: Span) -> [u8] {
  from self

  @contents[span.block][span.offset..span.end()]
}

pub inline fn Blocks.string(self, entry: Entry) -> [u8] {
  claim result == @string_of(entry)

  if entry.span() is some(span) { @bytes(span) } else { entry.stored_bytes() }
}

// A string and whatever follows it in its block, so that it can be loaded in whole words.
pub inline fn Blocks.string_and_beyond(self, entry: Entry) -> [u8] {
  claim if @holds(entry) {
    entry.size() <= result.size and result[..entry.size()] == @string_of(entry)
  }

  span = entry.span() else return entry.stored_bytes()
  @bytes(Span { ..span, size: u32(@contents[span.block].size - span.offset) })
}

// A hint that a string will soon be read, from `offset` on.
pub inline fn Blocks.prefetch(self, entry: Entry, offset: Size) {
  if entry.span() is some(span) { @contents[span.block].prefetch(span.offset + offset) }
}

// The same, for a string that will be read to its end.
pub inline fn Blocks.prefetch_rest(self, entry: Entry, offset: Size) {
  span = entry.span() else return
  bytes = @contents[span.block][..]
  bytes.prefetch(span.offset + offset)
  bytes.prefetch(span.end() - 1)
}

inline fn Blocks.prefetch_span(self, span: Span) {
  @contents[span.block].prefetch(span.offset)
  @contents[span.block].prefetch(span.end() - 1)
}

pub fn Blocks.usage(self) -> List<BlockUsage> {
  claim @is_usage(result, @slots.size)
  claim if @is_tidy() {
    result.sum(block => Int(block.live_bytes)) == @live_bytes
      and result.sum(block => Int(block.dead_bytes)) == @dead_bytes
  }

  var usage = List<BlockUsage>()
  for id, block in @slots {
    spec live = @slots[..id].sum(earlier => Int(earlier.live_bytes))

    invariant if @is_tidy() {
      usage.sum(listed => Int(listed.live_bytes)) == live
        and usage.sum(listed => Int(listed.dead_bytes))
          == @contents[..id].sum(bytes => bytes.size) - live
    }

    if @contents[id].is_empty() { continue }
    dead_bytes = @contents[id].size - block.live_bytes
    usage.push(BlockUsage { id: u32(id), live_bytes: block.live_bytes, dead_bytes })
  }

  usage
}

// Makes a string's entry, and copies the string into a block if it's long.
pub inline fn Blocks.add(edit self, string: [u8]) -> Entry {
  require string.size <= max_size

  claim if (old self).is_tidy() {
    @has_grown_from(old self) and @holds(result) and @string_of(result) == string
  }

  claim every held: Held {
    if (old self).accounts_for(held) { @accounts_for(held.plus(result.place())) }
  } by {
    empty_span_counts_nothing(self, held, result.place())
  }

  if string.size <= max_inline_size { return Entry.short(string) }
  span = @store(string)
  Entry.hinted(string, span, @landmark.hint(string))
}

// Counts an entry that's a copy of another, or that came from `uncounted_part`.
pub fn Blocks.count_entry(edit self, entry: Entry) {
  claim @has_bytes_of(old self)
  claim every held: Held {
    if (old self).accounts_for(held) and held.keeps_alive(entry.place()) {
      @accounts_for(held.plus(entry.place()))
    }
  } by {
    empty_span_counts_nothing(self, held, entry.place())
  }

  if entry.span() is some(span) { @count_span(span) }
}

// Makes an entry for part of a string, beside the string's own.
pub fn Blocks.counted_part(edit self, entry: Entry, start: Int, end: Int) -> Entry {
  require 0 <= start <= end <= entry.size()

  claim @has_bytes_of(old self), (old self).has_part(entry, start, end, result)
  claim every held: Held {
    if (old self).accounts_for(held) and held.keeps_alive(entry.place()) {
      @accounts_for(held.plus(result.place()))
    }
  }

  added = @uncounted_part(entry, start, end)
  @count_entry(added)
  added
}

// Cuts an entry down to part of its string.
pub inline fn Blocks.narrow(edit self, edit entry: Entry, start: Int, end: Int) {
  require 0 <= start <= end <= entry.size()

  claim @has_shrunk_from(old self), (old self).has_part(old entry, start, end, entry)
  claim every held: Held {
    if (old self).accounts_for(held.plus((old entry).place())) {
      @accounts_for(held.plus(entry.place()))
    }
  } by {
    empty_span_counts_nothing(self, held, entry.place())
  }

  narrowed = @uncounted_part(entry, start, end)
  if entry.span() is some(span) and not narrowed.is_inline() {
    spec before = self
    if start > 0 { @release_span(span.part(0, start)) }
    spec between = self
    if end < span.size { @release_span(span.part(end, span.size)) }

    spec kept = narrowed.place()
    spec rest = Span { ..kept, size: u32(span.size - start) }
    prove every held: Held {
      if before.accounts_for(held.plus(span)) { @accounts_for(held.plus(kept)) }
    } by {
      if start > 0 {
        splitting_keeps_counts(before, held, span, rest, span.part(0, start))
      }

      if end < span.size {
        splitting_keeps_counts(between, held, rest, kept, span.part(end, span.size))
      }
    }
  } else {
    @release(entry)
  }

  entry = narrowed
}

// The entry for part of a string. The caller has to account for its reference.
pub inline fn Blocks.uncounted_part(self, entry: Entry, start: Int, end: Int) -> Entry {
  require 0 <= start <= end <= entry.size()

  claim @has_part(entry, start, end, result) by { unfold @holds(entry) }

  claim result.is_inline()
    or (not entry.is_inline() and result.place().is_part_of(entry.place(), start, end))

  bytes = @string(entry)[start..end]
  if entry.span() is some(span) and bytes.size > max_inline_size {
    Entry.long(bytes, span.part(start, end))
  } else {
    Entry.short(bytes)
  }
}

// Adds a reference to each byte of a span, all of which are live.
fn Blocks.count_span(edit self, span: Span) {
  require span.size > 0

  claim @has_bytes_of(old self)
  claim every held: Held {
    if (old self).accounts_for(held) and held.keeps_alive(span) { @accounts_for(held.plus(span)) }
  } by {
    plus_counts(held, span)
  }

  if edit @slots[span.block].shares is some(shares) { shares.add(span.offset, span.end()) }
}

pub inline fn Blocks.release(edit self, entry: Entry) {
  claim @has_shrunk_from(old self)
  claim every held: Held {
    if (old self).accounts_for(held.plus(entry.place())) { @accounts_for(held) }
  } by {
    empty_span_counts_nothing(self, held, entry.place())
  }

  if entry.span() is some(span) { @release_span(span) }
}

// Drops one reference to each byte of a span. Its block has to be counted, so a caller either calls
// `count_shares` first, or is a run of lower-casing, which keeps its `mixed_block` counted for
// this.
inline fn Blocks.release_span(edit self, span: Span) {
  require span.size > 0

  claim @has_shrunk_from(old self)
  claim every held: Held {
    if (old self).accounts_for(held.plus(span)) { @accounts_for(held) }
  }

  spec before = self
  edit shares = @slots[span.block].shares else panic("an entry was released before count_shares")
  spec shares_before = shares
  died = if shares.was_used() { shares.remove(span.offset, span.end()) } else { span.size }
  spec reshared = self
  @mark_dead(span.block, died)

  prove died == span.size - shares_before.shared_bytes(span.offset, span.end())
  prove every held: Held {
    if before.accounts_for(held.plus(span)) { @accounts_for(held) }
  } by {
    plus_counts(held, span)
    shared_bytes_survive(shares_before, held, span, before.contents[span.block].size)
    marking_dead_keeps_counts(before, reshared, self, held.plus(span), held, span.block, died)
  }
}

// Frees the block if no byte there is live any more.
inline fn Blocks.mark_dead(edit self, id: u32, size: Size) {
  claim @has_lost(old self, id, size), @has_shrunk_from(old self)
  claim @open == old @open or @open is none
  claim if @slots[id].live_bytes == 0 { @dead_bytes == old @dead_bytes - (old self).dead_in(id) }
  claim if (old self).is_tidy() and (old @slots)[id].live_bytes > 0 { @is_tidy() }

  @slots[id].live_bytes -= size
  @live_bytes -= size
  @dead_bytes += size
  if @slots[id].live_bytes == 0 { @free(id) }
}

fn Blocks.free(edit self, id: u32) {
  require id < @slots.size

  @dead_bytes -= @contents[id].size
  @slots[id] = Block {}
  @contents[id] = []
  @vacant.push(id)
  if @open == id { @open = none }
}

// Gives back the vacant slots that come after the last block. No block's id changes.
pub fn Blocks.shrink_slots(edit self) {
  claim @has_dropped_slots_of(old self), @has_no_new_bytes_since(old self)
  claim if (old self).is_tidy() { @is_tidy() }

  count = (@contents.find_last_where(bytes => not bytes.is_empty()) else -1) + 1
  if count == @slots.size { return }
  if @open is some(id) and id >= count { @open = none }
  @vacant.retain(id => id < count)
  @slots.truncate(count)
  @contents.truncate(count)
  @vacant.shrink_to_fit()
  @slots.shrink_to_fit()
  @contents.shrink_to_fit()
  proof if (old self).is_tidy() { empty_slots_add_nothing(old self, count) }
}

inline fn Blocks.store(edit self, string: [u8]) -> Span {
  require string.size <= max_size

  claim if (old self).is_tidy() {
    @has_grown_from(old self)
      and @has(result)
      and @contents[result.block][result.offset..result.end()] == string
  }

  claim every held: Held {
    if (old self).accounts_for(held) { @accounts_for(held.plus(result)) }
  }

  id = if @open is some(open) and @contents[open].size + string.size <= @block_size {
    open
  } else {
    @new_block_for(string)
  }

  spec ready = self
  edit bytes = @contents[id]
  offset = u32(bytes.size)
  bytes.extend(string)
  @slots[id].live_bytes += string.size
  @live_bytes += string.size
  span = Span { block: id, offset, size: u32(string.size) }

  prove every held: Held {
    if (old self).accounts_for(held) { @accounts_for(held.plus(span)) }
  } by {
    storing_keeps_counts(ready, self, held, span)
  }

  span
}

fn Blocks.new_block_for(edit self, string: [u8]) -> u32 {
  claim result < @slots.size
  claim if (old self).is_tidy() {
    @is_tidy()
      and @only_adds_slots_to(old self)
      and @has_grown_from(old self)
      and not @vacant.has(result)
  }

  // The landmark can only change while no entry has a hint.
  if @live_bytes == 0 { @landmark = Landmark(string) }
  id = @new_block()
  if string.size > @block_size { return id }

  // A full block gets a copy of just its size, and passes on its list, which is grown and cached.
  if @open is some(full) {
    @contents[id] = copy @contents[full][..]
    @contents.swap(id, full)
    @contents[id].clear()
  }

  @open = id
  id
}

fn Blocks.new_block(edit self) -> u32 {
  claim result < @slots.size, @only_adds_slots_to(old self), @vacant.is_prefix_of(old @vacant)
  claim result >= old @slots.size or (old @vacant).has(result)
  claim if (old self).is_tidy() {
    @is_tidy() and @contents[result].size == 0 and not @vacant.has(result) and @open != result
  }

  if @vacant.pop() is some(id) { return id }
  @slots.push(Block {})
  @contents.push([])
  u32(@slots.size - 1)
}
