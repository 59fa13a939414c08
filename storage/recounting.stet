// Accounts for many entries at once.
//
// Live and dead bytes are always exact. But the counts of shared bytes are only needed to release
// one entry at a time, so bulk changes leave a block uncounted until that next happens.
part of blocks

// Releases the entries that aren't kept. `entries` has to be all that refer to these blocks.
pub fn Blocks.release_except(edit self, entries: [Entry], kept: Selection) {
  dropped_count = entries.size - kept.count()
  if @live_bytes == 0 or dropped_count == 0 { return }
  dropped = kept.complement()

  // A census passes over all the entries and bytes, which doesn't pay for a few.
  is_few = dropped_count * 16 < entries.size + @live_bytes / 256 + 40
  if is_few and @uncounted.is_empty() {
    for number, word in dropped.words {
      for position in positions_of(number, word) { @release(entries[position]) }
    }

    return
  }

  var overlapping = List<u32>()
  for id, size in @sizes_by_block(entries, dropped) {
    if size == 0 { continue }
    if @slots[id].may_overlap() { overlapping.push(u32(id)) } else { @mark_dead(u32(id), size) }
  }

  if not overlapping.is_empty() { @recount(entries, kept, overlapping) }
}

// The total size of the selected strings in each block.
fn Blocks.sizes_by_block(self, entries: [Entry], selected: Selection) -> List<Int> {
  parallel.fold(
    selected.words.size,
    part_count(entries.size),
    List.filled(@slots.size, 0),
    (edit sizes, number) => for position in positions_of(number, selected.words[number]) {
      span = entries[position].span_or_empty()
      sizes[span.block] += span.size
    },
    (edit sizes, take later) => {
      for id, size in later { sizes[id] += size }
    },
  )
}

// Works out some blocks' live bytes from scratch.
fn Blocks.recount(edit self, entries: [Entry], kept: Selection, ids: [u32]) {
  groups = ids.chunks(ids.size.ceil_div(part_count(entries.size))).list()
  for census in parallel.map(groups, group => @take_census(entries, kept, group)).flatten() {
    @slots[census.id].shares = if census.has_overlap { none } else { Shares() }
    @mark_dead(census.id, @slots[census.id].live_bytes - census.live_bytes)
  }

  @list_uncounted()
}

type Census { id: u32, live_bytes: Int, has_overlap: Bool }

// Where a block's bytes begin among the marks, and the total size of the strings in it.
type Tally { first_word: Size = 0, referenced: Int = 0 }

// Marks each byte of these blocks that a kept entry refers to, and counts the marks.
simd fn Blocks.take_census(self, entries: [Entry], kept: Selection, ids: [u32]) -> List<Census> {
  var tallies = List.filled(@slots.size, Tally {}), word_count: Size = 0
  for id in ids {
    tallies[id].first_word = word_count
    word_count += @contents[id].size.ceil_div(64)
  }

  wanted = BlockSet(@slots.size, ids)
  var marks = List.filled(word_count + 1, u64(0))
  for number, word in kept.words {
    if word == 0 { continue }
    for position in positions_of(number, word & wanted.referrers(entries.chunk_up_to(number, 64))) {
      span = entries[position].span_or_empty()
      edit tally = tallies[span.block]
      tally.referenced += span.size
      mark(edit marks, tally.first_word * 64 + span.offset, span.size)
    }
  }

  ids.map(id => {
    words = marks[tallies[id].first_word..][..@contents[id].size.ceil_div(64)]
    live_bytes = words.sum(word => Int(word.count_ones()))
    Census { id, live_bytes, has_overlap: tallies[id].referenced > live_bytes }
  })
}

// Sets a range of bits. There has to be a spare word after it.
inline fn mark(edit marks: [u64], start: Size, size: Size) {
  require size > 0

  var number = start / 64, left: Int = size
  shift = start % 64
  while left > 0 {
    bits = u64.max_value() >> (64 - min(left, 64))
    marks[number] |= bits <<% shift
    marks[number + 1] |= bits >> 1 >> (63 - shift)
    number += 1
    left -= 64
  }
}

// Notes that the selected entries now have copies, or substrings, that `share` wasn't given.
pub fn Blocks.leave_uncounted(edit self, entries: [Entry], shared: Selection) {
  if @live_bytes == 0 { return }
  for id, size in @sizes_by_block(entries, shared) {
    if size > 0 { @slots[id].shares = none }
  }

  @list_uncounted()
}

fn Blocks.list_uncounted(edit self) {
  @uncounted.clear()
  for id, block in @slots {
    if block.shares is none { @uncounted.push(u32(id)) }
  }
}

// Counts the shared bytes in the blocks that were left uncounted, which has to be done before an
// entry is released by itself. `entries` has to be all that refer to these blocks.
pub fn Blocks.count_shares(edit self, entries: [Entry]) {
  ids = @uncounted.take()
  for wave in ids.chunks(@wave_size()) {
    positions = BlockSet(@slots.size, wave).positions_in(entries)
    for (id, shares) in take map_by_location(spans_at(entries, positions), shares_among) {
      @slots[id].shares = shares
    }
  }
}

// The id and counts of one block, from all the references to it in order of offset.
fn shares_among(references: [Reference]) -> (u32, Shares) {
  var shares = Shares(), covered = 0
  for reference in references {
    // Each byte's first reference needs no count.
    span = reference.span
    if span.offset < covered { shares.add(span.offset, min(span.end(), covered)) }
    covered = max(covered, span.end())
  }

  (references[0].span.block, shares)
}

// Work that needs room for each entry takes this many blocks at a time, so that it needs less.
fn Blocks.wave_size(self) -> Size { max((@slots.size - @vacant.size).ceil_div(6), 64) }
