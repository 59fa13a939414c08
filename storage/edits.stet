// Changes to a vector's entries, each with the change to the counts that goes with it. `entries`
// always has to be all that refer to these blocks.
part of blocks

// Makes a string's entry, which the caller then has to put among the others.
pub inline fn Blocks.new_entry(edit self, entries: [Entry], string: [u8]) -> Entry {
  require string.size <= max_size

  claim if (old self).serves(entries) {
    @awaits(entries, result)
      and @strings_of(entries) == (old self).strings_of(entries)
      and @string_of(result) == string
  }

  added = @add(string)
  proof if (old self).serves(entries) { growing_keeps_strings(old self, self, entries) }
  added
}

// Puts an entry that's already accounted for in place of another, which is released.
pub inline fn Blocks.replace_entry(edit self, edit entries: [Entry], position: Int, added: Entry) {
  require 0 <= position < entries.size

  spec before = (old self).strings_of(old entries)

  claim entries == (old entries).with_item_at(position, added), @has_shrunk_from(old self)
  claim if (old self).awaits(old entries, added) {
    @serves(entries)
      and @strings_of(entries) == before.with_item_at(position, (old self).string_of(added))
  } by {
    replaced_entry_is_counted_last(old self, old entries, position, added)
    shrinking_keeps_strings(old self, self, entries)
  }

  @release(replace(edit entries[position], added))
}

// Releases the entries from `start` on. The caller then has to drop them.
pub inline fn Blocks.release_from(edit self, entries: [Entry], start: Size) {
  require start <= entries.size

  claim if (old self).serves(entries) { @keeps_serving(old self, entries[..start]) }

  if not @is_small(:drop_tail(entries.size - start), entries) {
    kept = Selection.of_tail(start, entries.size).complement()
    proof selection.range_is_picked(kept.mask(), 0, start, entries.size)
    return @release_except(entries, kept)
  }

  @count_shares(entries)
  for position in reverse start..entries.size {
    invariant if (old self).serves(entries) {
      @has_shrunk_from(old self) and @accounts_for(Held.by_entries(entries[..position]))
    }

    prove Held.by_entries(entries[..position + 1])
      == Held.by_entries(entries[..position]).plus(entries[position].place())
    @release(entries[position])
  }

  proof if (old self).serves(entries) { shrinking_keeps_strings(old self, self, entries[..start]) }
}

// Returns the entries at these positions, which the caller then has to keep in place of `entries`.
pub fn Blocks.select(edit self, entries: [Entry], positions: [Int]) -> List<Entry> {
  proved require every position in positions { 0 <= position < entries.size }
  claim result == positions.map(position => entries[position]), @live_bytes <= old @live_bytes
  claim if (old self).serves(entries) { @keeps_serving(old self, result) }

  // An entry's first use takes over its reference, so a permutation changes no counts.
  (used, repeated) = selection.used_and_repeated(positions, entries.size)
  @release_except(entries, used)
  selected = entries_at(entries, positions)
  @count_repeated(entries, positions, repeated, selected)
  proof if (old self).serves(entries) { shrinking_keeps_strings(old self, self, selected) }
  selected
}

// `parallel.map` would hold two copies of its result, since an Entry has a claim.
fn entries_at(entries: [Entry], positions: [Int]) -> List<Entry> {
  proved require every position in positions { 0 <= position < entries.size }
  claim result == positions.map(position => entries[position])

  var selected = List.filled(positions.size, Entry.short(""))
  selected.parallel_chunks(1 << 14, (start, edit batch) => {
    for index, position in positions[start..][..batch.size] { batch[index] = entries[position] }
  })

  selected
}
