// Accounts for many entries at once.
//
// Live and dead bytes are always exact. But the counts of shared bytes are only needed to release
// one entry at a time, so bulk changes leave a block uncounted until that next happens.
// costs.stet decides which changes those are.
part of blocks

// Releases the entries that aren't kept. `entries` has to be all that refer to these blocks.
pub fn Blocks.release_except(edit self, entries: [Entry], kept: Selection) {
  require kept.size == entries.size

  spec all = Held.by_entries(entries)
  spec left = Held.picked_from(entries, kept.mask())
  spec was_sound = (old self).serves(entries)

  claim if was_sound { @accounts_for(left) }
  claim if was_sound { @keeps_serving(old self, picked(entries, kept.mask())) } by {
    shrinking_keeps_strings(old self, self, picked(entries, kept.mask()))
  }

  claim @live_bytes <= old @live_bytes

  dropped_count = entries.size - kept.count()
  if @live_bytes == 0 or dropped_count == 0 {
    proof if was_sound { dropping_nothing_keeps_counts(self, entries, kept.mask()) }
    return
  }

  dropped = kept.complement()
  spec gone = Held.picked_from(entries, dropped.mask())
  proof holdings.masks_split_counts(entries, kept.mask(), dropped.mask())

  if @is_small(:drop(dropped_count), entries) {
    @count_shares(entries)
    proof only_counts_matter(self, all, left.joined(gone))
    return @release_each(entries, dropped)
  }

  sizes = @sizes_by_block(entries, dropped)
  overlapping = @release_disjoint(sizes)
  spec between = self
  proof if was_sound {
    disjoint_blocks_are_settled(old self, between, entries, kept.mask(), gone, sizes)
  }

  if not overlapping.is_empty() { @recount(entries, kept, overlapping) }
  proof if was_sound { settled_blocks_account(self, left) }
}

fn Blocks.release_each(edit self, entries: [Entry], dropped: Selection) {
  require dropped.size == entries.size

  spec all = positions_before(dropped.mask(), entries.size)
  spec gone = Held.picked_from(entries, dropped.mask())

  claim @has_shrunk_from(old self), @live_bytes <= old @live_bytes
  claim every held: Held {
    if (old self).accounts_for(held.joined(gone)) { @accounts_for(held) }
  }

  spec var done = 0
  for number, word in dropped.words {
    invariant done == dropped.rank(number), @has_released(old self, gone, done)

    proof selection.word_lists_its_positions(dropped.mask(), number, word)
    for position in positions_of(number, word) {
      invariant is_run_of(_rest.remaining(), all, done, dropped.rank(number + 1))
      invariant @live_bytes <= old @live_bytes

      prove position == all[done]
      prove every held: Held {
        held.joined(gone.past(done))
          .counts_as(held.joined(gone.past(done + 1)).plus(entries[position].place()))
      } by {
        holdings.next_can_go_last(held, gone, done)
      }

      spec earlier = self
      @release(entries[position])
      prove every held: Held {
        if (old self).accounts_for(held.joined(gone)) {
          @accounts_for(held.joined(gone.past(done + 1)))
        }
      } by {
        only_counts_matter(
          earlier,
          held.joined(gone.past(done)),
          held.joined(gone.past(done + 1)).plus(entries[position].place()),
        )
      }

      spec done += 1
    }
  }

  proof selection.none_past_the_end(dropped.mask(), 64 * dropped.words.size)
}

// Takes these sizes off the blocks whose strings don't overlap, and returns the others that lost
// any.
fn Blocks.release_disjoint(edit self, sizes: [Int]) -> List<u32> {
  require sizes.size == @slots.size

  spec had_enough = every id, size in sizes { size == 0 or (old @slots)[id].live_bytes > 0 }

  claim @has_shrunk_from(old self), if (old self).is_tidy() and had_enough { @is_tidy() }
  claim every id, size in sizes { @lost_if_disjoint(old self, id, size) }
  claim @live_bytes <= old @live_bytes
  claim are_rising(result), every id in result { id < sizes.size }
  claim every id, size in sizes {
    result.has(u32(id)) == (size != 0 and (old @slots)[id].may_overlap())
  }

  var overlapping = List<u32>()
  for id, size in sizes {
    invariant every i, lost in sizes {
      @lost_if_disjoint(old self, i, if i < id { lost } else { 0 })
    }

    invariant are_rising(overlapping), every i in overlapping { i < id }

    if size == 0 { continue }
    if @slots[id].may_overlap() { overlapping.push(u32(id)) } else { @mark_dead(u32(id), size) }
  }

  overlapping
}

// The total size of the selected strings in each block.
fn Blocks.sizes_by_block(self, entries: [Entry], selected: Selection) -> List<Int> {
  require selected.size == entries.size

  spec held = Held.picked_from(entries, selected.mask())

  claim result.size == @slots.size, every id, size in result { size == held.size_in(id) }

  word_count = selected.words.size
  proof selection.none_past_the_end(selected.mask(), 64 * word_count)
  prove held.up_to(selected.rank(word_count)) == held
  if entries.size < min_parallel_size { return @sizes_in_words(entries, selected, 0, word_count) }
  parts = parallel.filled_by(parallel_parts, part => {
    @sizes_in_words(
      entries,
      selected,
      part_start(part, word_count),
      part_start(part + 1, word_count),
    )
  })

  List.filled_by(@slots.size, id => parts.sum(sizes => sizes[id]))
}

fn Blocks.sizes_in_words(
  self,
  entries: [Entry],
  selected: Selection,
  first: Size,
  end: Size,
) -> List<Int> {
  require selected.size == entries.size, first <= end <= selected.words.size

  spec all = positions_before(selected.mask(), entries.size)
  spec held = Held.picked_from(entries, selected.mask())

  claim result.size == @slots.size,
    are_sizes_of(result, held, selected.rank(first), selected.rank(end))

  var sizes = List.filled(@slots.size, 0)
  spec var done = selected.rank(first)
  for number in first..end {
    invariant done == selected.rank(number)

    proof selection.word_lists_its_positions(selected.mask(), number, selected.words[number])
    for position in positions_of(number, selected.words[number]) {
      invariant is_run_of(_rest.remaining(), all, done, selected.rank(number + 1))
      invariant sizes.size == @slots.size, are_sizes_of(sizes, held, selected.rank(first), done)

      span = entries[position].span_or_empty()
      sizes[span.block] += span.size
      prove position == all[done] and held.up_to(done + 1) == held.up_to(done).plus(span)
      spec done += 1
    }
  }

  sizes
}

// Works out some blocks' live bytes from scratch.
fn Blocks.recount(edit self, entries: [Entry], kept: Selection, ids: [u32]) {
  require kept.size == entries.size

  spec held = Held.picked_from(entries, kept.mask())
  spec was_fit = (old self).is_tidy()
    and are_rising(ids)
    and (old self).has_all(held)
    and every id in ids { id < old @slots.size and (old @slots)[id].live_bytes > 0 }

  claim if was_fit { @has_recounted(old self, held, ids) }
  claim @live_bytes <= old @live_bytes

  censuses = @take_censuses(entries, kept, ids)
  for index, census in censuses {
    invariant if was_fit { @has_recounted(old self, held, ids[..index]) }

    spec earlier = self
    @apply_census(census)
    proof if was_fit {
      prove ids[..index + 1] == ids[..index] + [census.id] and not ids[..index].has(census.id)
      census_settles_a_block(old self, earlier, self, held, census)
    }
  }

  @list_uncounted()
}

fn Blocks.apply_census(edit self, census: Census) {
  claim @differs_only_in(old self, census.id), @follows_census(old self, census)
  claim if (old self).is_tidy() and (old @slots)[census.id].live_bytes > 0 { @is_tidy() }

  @slots[census.id].shares = if census.has_overlap { none } else { Shares() }
  @mark_dead(census.id, @slots[census.id].live_bytes - census.live_bytes)
}

// On a long vector, the blocks are divided among the cores.
fn Blocks.take_censuses(self, entries: [Entry], kept: Selection, ids: [u32]) -> List<Census> {
  require kept.size == entries.size

  spec held = Held.picked_from(entries, kept.mask())
  spec is_fit = are_rising(ids) and @has_all(held)

  claim result.size == ids.size
  claim if is_fit {
    every i, census in result { census.id == ids[i] and @confirms(census, held) }
  }

  if entries.size < min_parallel_size { return @take_census(entries, kept, ids) }
  parts = parallel.filled_by(parallel_parts, part => {
    @take_census(entries, kept, ids[part_start(part, ids.size)..part_start(part + 1, ids.size)])
  })

  var censuses = List<Census>()
  for number, part in parts {
    invariant censuses.size == part_start(number, ids.size)

    censuses.extend(part)
  }

  censuses
}

type Census { id: u32, live_bytes: Int, has_overlap: Bool }

// Where a block's bytes begin among the marks, and the total size of the strings in it.
type Tally { first_word: Size = 0, referenced: Int = 0 }

// Marks each byte of these blocks that a kept entry refers to, and counts the marks.
simd fn Blocks.take_census(self, entries: [Entry], kept: Selection, ids: [u32]) -> List<Census> {
  require kept.size == entries.size

  spec held = Held.picked_from(entries, kept.mask())
  spec is_fit = are_rising(ids) and @has_all(held)

  claim result.size == ids.size
  claim if is_fit {
    every i, census in result { census.id == ids[i] and @confirms(census, held) }
  }

  if ids.is_empty() { return [] }
  (layout, word_count) = @lay_out_marks(ids)
  var tallies = layout, marks = Marks(word_count)
  wanted = BlockSet(@slots.size, ids)

  spec mask =
    range_list(0, entries.size).map(at => kept.mask()[at] and wanted.has_block_of(entries[at]))
  spec all = positions_before(mask, entries.size)
  spec found = Held.picked_from(entries, mask)
  spec var done = 0
  proof if is_fit {
    nothing_is_marked_at_first(self, ids, tallies, marks.bits(), found.up_to(0))
  }

  for number, word in kept.words {
    invariant done == positions_before(mask, 64 * number).size

    bits = if word == 0 {
      0
    } else {
      word & wanted.referrers(entries[64 * number..].first_items(64))
    }

    proof selection.word_lists_its_positions(mask, number, bits)
    for position in positions_of(number, bits) {
      invariant is_run_of(
        _rest.remaining(),
        all,
        done,
        positions_before(mask, 64 * (number + 1)).size,
      )
      invariant if is_fit { @are_marked(found.up_to(done), ids, tallies, marks.bits()) }

      spec (earlier_tallies, earlier_marks) = (tallies, marks.bits())
      span = entries[position].span_or_empty()
      edit tally = tallies[span.block]
      tally.referenced += span.size
      marks.add(tally.first_word * 64 + span.offset, span.size)

      prove position == all[done] and found.up_to(done + 1) == found.up_to(done).plus(span)
      proof if is_fit {
        picked_entry_fits(self, entries, kept.mask(), position)
        one_more_is_marked(
          self,
          found.up_to(done),
          span,
          ids,
          earlier_tallies,
          earlier_marks,
          tallies,
          marks.bits(),
        )
      }

      spec done += 1
    }
  }

  proof selection.none_past_the_end(mask, 64 * kept.words.size)
  marked = marks.into_words()
  var censuses = List<Census>()
  for id in ids {
    words = marked[tallies[id].first_word..][..@contents[id].size.ceil_div(64)]
    live_bytes = words.sum(word => word.count_ones())
    census = Census { id, live_bytes, has_overlap: tallies[id].referenced > live_bytes }
    proof if is_fit {
      holdings.masks_agree_on_a_block(entries, mask, kept.mask(), id)
      marks_confirm_a_census(self, found, held, ids, tallies, marked, census)
    }

    censuses.push(census)
  }

  censuses
}

// Gives each of these blocks its own words among the marks. Also returns how many that takes.
fn Blocks.lay_out_marks(self, ids: [u32]) -> (List<Tally>, Size) {
  claim result.0.size == @slots.size, every tally in result.0 { tally.referenced == 0 }
  claim if are_rising(ids) { @is_layout(ids, result.0, result.1) }

  var tallies = List.filled(@slots.size, Tally {}), word_count: Size = 0
  for id in ids {
    tallies[id].first_word = word_count
    word_count += @contents[id].size.ceil_div(64)
  }

  (tallies, word_count)
}

// Accounts for the entries from `start` on, which came from `uncounted_part`.
pub fn Blocks.count_from(edit self, entries: [Entry], start: Size) {
  require start <= entries.size

  spec was_sound = (old self).serves_up_to(entries, start)

  claim @has_bytes_of(old self), if was_sound { @accounts_for(Held.by_entries(entries)) }

  if not @is_small(:add_tail(entries.size - start), entries) {
    tail = Selection.of_tail(start, entries.size)
    @leave_uncounted(entries, tail)
    proof if was_sound {
      uncounted_tail_is_accounted_for(old self, self, entries, tail.mask(), start)
    }

    return
  }

  for position in start..entries.size {
    invariant @has_bytes_of(old self),
      if was_sound { @accounts_for(Held.by_entries(entries[..position])) }

    proof holdings.entries_split(entries[..position], start)

    prove Held.by_entries(entries[..position + 1])
      == Held.by_entries(entries[..position]).plus(entries[position].place())
    @count_entry(entries[position])
  }
}

// Accounts for the later uses of each position in a selection, whose first uses are accounted for.
fn Blocks.count_repeated(
  edit self,
  entries: [Entry],
  positions: [Int],
  repeated: Selection,
  selected: [Entry],
) {
  require repeated.size == entries.size

  proved require every position in positions { 0 <= position < entries.size }
  spec used = range_list(0, entries.size).map(at => positions.count_of(at) > 0)
  spec was_fit = holdings.are_used_and_repeated(used, repeated.mask(), positions, entries.size)
    and selected == positions.map(position => entries[position])
    and (old self).accounts_for(Held.picked_from(entries, used))

  claim @has_bytes_of(old self), @live_bytes == old @live_bytes
  claim if was_fit { @accounts_for(Held.by_entries(selected)) }

  if @is_small(:select, selected) {
    later = selection.later_uses(positions)
    @count_each(entries, later)
    proof if was_fit {
      holdings.later_uses_are_the_copies(entries, positions, used, repeated.mask(), later)
      copies = Held.by_entries(later.map(position => entries[position]))
      only_counts_matter(
        self,
        Held.picked_from(entries, used).joined(copies),
        Held.by_entries(selected),
      )
    }
  } else {
    @leave_uncounted(entries, repeated)
    proof if was_fit {
      uncounted_selection_is_accounted_for(
        old self,
        self,
        entries,
        positions,
        used,
        repeated.mask(),
      )
    }
  }
}

// Counts another copy of the entry at each of these positions.
fn Blocks.count_each(edit self, entries: [Entry], positions: [Int]) {
  proved require every position in positions { 0 <= position < entries.size }

  spec copies = Held.by_entries(positions.map(position => entries[position]))

  claim @has_bytes_of(old self), @live_bytes == old @live_bytes
  claim every held: Held {
    if (old self).accounts_for(held) and every span in copies.spans { held.keeps_alive(span) } {
      @accounts_for(held.joined(copies))
    }
  }

  for done, position in positions {
    invariant every held: Held {
      if (old self).accounts_for(held) and every span in copies.spans { held.keeps_alive(span) } {
        @accounts_for(held.joined(copies.up_to(done)))
      }
    }

    spec earlier = self
    @count_entry(entries[position])
    prove every held: Held {
      if earlier.accounts_for(held.joined(copies.up_to(done)))
          and held.keeps_alive(copies.spans[done]) {
        @accounts_for(held.joined(copies.up_to(done + 1)))
      }
    } by {
      holdings.joined_counts(held, copies.up_to(done))
      prove held.joined(copies.up_to(done + 1))
        == held.joined(copies.up_to(done)).plus(entries[position].place())
    }
  }
}

// Notes that the selected entries now have copies, or substrings, that `count_entry` wasn't given.
fn Blocks.leave_uncounted(edit self, entries: [Entry], shared: Selection) {
  require shared.size == entries.size

  spec copies = Held.picked_from(entries, shared.mask())

  claim @has_bytes_of(old self), @has_uncounted(old self, copies)

  if @live_bytes == 0 { return }
  for id, size in @sizes_by_block(entries, shared) {
    if size > 0 { @slots[id].shares = none }
  }

  @list_uncounted()
}

// The same for one copy of an entry.
inline fn Blocks.leave_one_uncounted(edit self, entry: Entry) {
  claim @has_bytes_of(old self)
  claim every held: Held {
    if (old self).accounts_for(held) and held.keeps_alive(entry.place()) {
      @accounts_for(held.plus(entry.place()))
    }
  } by {
    plus_counts(held, entry.place())
  }

  span = entry.span() else return
  if @slots[span.block].shares is none { return }
  @slots[span.block].shares = none
  @uncounted.push(span.block)
}

fn Blocks.list_uncounted(edit self) {
  claim self == Blocks { ..old self, uncounted: @uncounted }

  @uncounted.clear()
  for id, block in @slots {
    if block.shares is none { @uncounted.push(u32(id)) }
  }
}

// Counts the shared bytes in the blocks that were left uncounted, which has to be done before an
// entry is released by itself. `entries` has to be all that refer to these blocks.
pub inline fn Blocks.count_shares(edit self, entries: [Entry]) {
  claim @has_reshared(old self, Held.by_entries(entries)), @live_bytes == old @live_bytes

  if not @uncounted.is_empty() { @count_in_waves(entries) }
}

fn Blocks.count_in_waves(edit self, entries: [Entry]) {
  claim @has_reshared(old self, Held.by_entries(entries)), @live_bytes == old @live_bytes

  ids = @uncounted.take()
  for wave in ids.chunks(@wave_size()) {
    invariant @has_reshared(old self, Held.by_entries(entries))

    for (id, shares) in take @shares_in(entries, wave) { @slots[id].shares = shares }
  }
}

fn Blocks.shares_in(self, entries: [Entry], ids: [u32]) -> List<(u32, Shares)> {
  claim every counted in result {
    are_shares_of(counted.1, Held.by_entries(entries), counted.0)
  }

  wanted = BlockSet(@slots.size, ids)
  spans = spans_at(entries, wanted.positions_in(entries))
  bundles = bundle_by_block(spans)

  prove every k in 0..bundles.count() {
    counts_whole_block(bundles.at(k), Held.by_entries(entries))
  } by {
    bundle_counts_whole_block(bundles.at(k), spans, entries, wanted)
  }

  parallel.filled_by(bundles.count(), k => shares_among(bundles.at(k)))
}

// The id and counts of one block, from all the references to it in order of offset.
fn shares_among(bundle: [Reference]) -> (u32, Shares) {
  require not bundle.is_empty()

  claim result.0 == bundle[0].span.block
  claim if is_bundle(bundle) { are_shares_of(result.1, held_by(bundle), result.0) }

  id = bundle[0].span.block
  var shares = Shares(), covered = 0
  for done, reference in bundle {
    spec so_far = held_by(bundle).up_to(done)

    invariant if is_bundle(bundle) { are_shares_of(shares, so_far, id) }
    invariant if is_bundle(bundle) and done < bundle.size {
      every at: Int {
        if at >= bundle[done].span.offset { (so_far.count_at(id, at) > 0) == (at < covered) }
      }
    }

    // Each byte's first reference needs no count.
    span = reference.span
    if span.offset < covered { shares.add(span.offset, min(span.end(), covered)) }
    covered = max(covered, span.end())
  }

  (id, shares)
}

// Work that needs room for each entry takes this many blocks at a time, so that it needs less.
fn Blocks.wave_size(self) -> Size { max((@slots.size - @vacant.size).ceil_div(6), 64) }
