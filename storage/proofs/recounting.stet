// A census, or a sum of sizes, gives the counts that counting a byte at a time would.
part of blocks

spec fn are_rising(ids: [u32]) -> Bool {
  every j in 0..ids.size {
    every i in 0..j { ids[i] < ids[j] }
  }
}

spec fn Blocks.confirms(self, census: Census, held: Held) -> Bool {
  opaque

  census.id < @contents.size
    and census.live_bytes == held.live_in(census.id, 0, @contents[census.id].size)
    and (census.has_overlap or held.is_disjoint_in(census.id))
}

spec fn Blocks.mark_words(self, id: u32) -> Int {
  if id < @contents.size { @contents[id].size.ceil_div(64) } else { 0 }
}

spec fn Blocks.is_layout(self, ids: [u32], tallies: [Tally], word_count: Int) -> Bool {
  tallies.size == @slots.size
    and (every id in ids {
      id < tallies.size and tallies[id].first_word + @mark_words(id) <= word_count
    })
    and every a in ids {
      every b in ids {
        if a < b {
          tallies[a].first_word + @mark_words(a) <= tallies[b].first_word
        }
      }
    }
}

spec fn Blocks.are_marked(self, held: Held, ids: [u32], tallies: [Tally], marks: [u64]) -> Bool {
  opaque

  @is_layout(ids, tallies, marks.size) and every id in ids {
    tallies[id].referenced == held.size_in(id)
      and marks_show(held, id, marks, tallies[id].first_word, @mark_words(id))
  }
}

spec fn marks_show(held: Held, id: u32, marks: [u64], first: Int, count: Int) -> Bool {
  every at in 0..64 * count {
    is_set(marks, 64 * first + at) == (held.count_at(id, at) > 0)
  }
}

proof fn nothing_is_marked_at_first(
  blocks: Blocks,
  ids: [u32],
  tallies: [Tally],
  marks: [u64],
  held: Held,
) {
  require blocks.is_layout(ids, tallies, marks.size - 1), held.spans.size == 0
  require every tally in tallies { tally.referenced == 0 }, every word in marks { word == 0 }

  claim blocks.are_marked(held, ids, tallies, marks)
}

proof fn one_more_is_marked(
  blocks: Blocks,
  held: Held,
  span: Span,
  ids: [u32],
  earlier_tallies: [Tally],
  earlier_marks: [u64],
  tallies: [Tally],
  marks: [u64],
) {
  require blocks.are_marked(held, ids, earlier_tallies, earlier_marks),
    ids.has(span.block),
    blocks.has(span)
  require tallies.size == earlier_tallies.size,
    span.block < tallies.size,
    marks.size == earlier_marks.size
  require every id, tally in tallies {
    tally.first_word == earlier_tallies[id].first_word
      and tally.referenced
        == earlier_tallies[id].referenced + if id == span.block { Int(span.size) } else { 0 }
  }

  require every at in 0..64 * marks.size {
    is_set(marks, at)
      == (is_set(earlier_marks, at)
        or span.covers(span.block, at - 64 * tallies[span.block].first_word))
  }

  claim blocks.are_marked(held.plus(span), ids, tallies, marks)

  unfold blocks.are_marked(held, ids, earlier_tallies, earlier_marks)
  plus_counts(held, span)
  prove blocks.is_layout(ids, tallies, marks.size)
  prove every id in ids {
    marks_show(held.plus(span), id, marks, tallies[id].first_word, blocks.mark_words(id))
  }

  unfold blocks.are_marked(held.plus(span), ids, tallies, marks)
}

proof fn low_bits_count_live_bytes(held: Held, id: u32, word: u64, start: Int, count: Int) {
  require 0 <= count <= 64, count == 64 or word >> count == 0
  require every k in 0..count { has_bit(word, k) == (held.count_at(id, start + k) > 0) }
  decreases count

  claim word.count_ones() == held.live_in(id, start, start + count)

  if count == 0 { return }
  prove word.count_ones() == (word >> 1).count_ones() + Int(has_bit(word, 0))
  prove every k in 0..63 { has_bit(word >> 1, k) == has_bit(word, k + 1) }
  low_bits_count_live_bytes(held, id, word >> 1, start + 1, count - 1)
  live_splits(held, id, start, start + 1, start + count)
}

proof fn marks_count_live_bytes(held: Held, id: u32, marks: [u64], first: Int, count: Int) {
  require first >= 0,
    count >= 0,
    first + count <= marks.size,
    marks_show(held, id, marks, first, count)
  decreases count

  claim selection.bit_total(marks[first..first + count]) == held.live_in(id, 0, 64 * count)

  if count == 0 { return }
  marks_count_live_bytes(held, id, marks, first, count - 1)
  low_bits_count_live_bytes(held, id, marks[first + count - 1], 64 * (count - 1), 64)
  live_splits(held, id, 0, 64 * (count - 1), 64 * count)
}

proof fn marks_confirm_a_census(
  blocks: Blocks,
  found: Held,
  held: Held,
  ids: [u32],
  tallies: [Tally],
  marks: [u64],
  census: Census,
) {
  spec id = census.id

  require blocks.are_marked(found, ids, tallies, marks),
    ids.has(id),
    id < tallies.size,
    blocks.has_all(found)
  require every at: Int { found.count_at(id, at) == held.count_at(id, at) }

  spec (first, count) = (tallies[id].first_word, blocks.mark_words(id))

  require first + count <= marks.size,
    census.live_bytes == selection.bit_total(marks[first..first + count])
  require census.has_overlap == (tallies[id].referenced > census.live_bytes)

  claim blocks.confirms(census, held)

  unfold blocks.are_marked(found, ids, tallies, marks)
  size = blocks.contents[id].size
  marks_count_live_bytes(found, id, marks, first, count)
  live_splits(found, id, 0, size, 64 * count)
  none_live(found, id, size, 64 * count)
  holdings.sizes_show_overlap(found, id, size)
  same_bytes_live(found, held, id, 0, size)
  unfold blocks.confirms(census, held)
}

proof fn held_entries_fit(blocks: Blocks, entries: [Entry]) {
  require blocks.holds_all(entries)

  claim blocks.has_all(Held.by_entries(entries))
}
