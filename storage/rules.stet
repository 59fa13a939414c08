// What has to be true of the blocks and of the entries that refer to them, for claims to use.
part of blocks

// These are all the entries that refer to the blocks, each reads back, and every count is exact.
pub spec fn Blocks.serves(self, entries: [Entry]) -> Bool {
  @holds_all(entries) and @accounts_for(Held.by_entries(entries))
}

// Some blocks may have been freed since `earlier`, but these are now all the entries, and each has
// the string that it had.
pub spec fn Blocks.keeps_serving(self, earlier: Blocks, entries: [Entry]) -> Bool {
  @has_shrunk_from(earlier)
    and @serves(entries)
    and @strings_of(entries) == earlier.strings_of(entries)
}

// They also account for this entry, which isn't in the vector yet.
pub spec fn Blocks.awaits(self, entries: [Entry], added: Entry) -> Bool {
  @holds_all(entries)
    and @holds(added)
    and @accounts_for(Held.by_entries(entries).plus(added.place()))
}

// The counts leave out the entries from `start` on, which only have bytes that the others do.
pub spec fn Blocks.serves_up_to(self, entries: [Entry], start: Size) -> Bool {
  if start > entries.size { return false }
  counted = Held.by_entries(entries[..start])
  @accounts_for(counted)
    and every later in start..entries.size { counted.keeps_alive(entries[later].place()) }
}

spec fn Blocks.has(self, span: Span) -> Bool {
  span.block < @contents.size and span.end() <= @contents[span.block].size
}

// The string that an entry stands for.
pub spec fn Blocks.string_of(self, entry: Entry) -> [u8] {
  span = entry.span() else return entry.stored_bytes()
  if @has(span) { @contents[span.block][span.offset..span.end()] } else { [] }
}

pub spec fn Blocks.strings_of(self, entries: [Entry]) -> [[u8]] {
  entries.map(entry => @string_of(entry))
}

// The entry's bytes are still there, and its size, its prefix and any hint are true of them.
pub spec fn Blocks.holds(self, entry: Entry) -> Bool {
  opaque

  claim if result and not entry.is_inline() { @has(entry.place()) }

  (if entry.span() is some(span) { @has(span) })
    and entry.describes(@string_of(entry))
    and (if entry.hint() is some(hint) { @landmark.gives(@string_of(entry), hint) })
}

pub spec fn Blocks.holds_all(self, entries: [Entry]) -> Bool {
  every entry in entries { @holds(entry) }
}

pub spec fn Blocks.has_part(self, whole: Entry, start: Int, end: Int, part: Entry) -> Bool {
  string = @string_of(whole)
  if @holds(whole) {
    @holds(part) and 0 <= start <= end <= string.size and @string_of(part) == string[start..end]
  }
}

pub spec fn Blocks.accounts_for(self, held: Held) -> Bool {
  opaque

  claim if result { @is_tidy() }

  @is_tidy()
    and @has_all(held)
    and every id in 0..@slots.size { @slots[id].accounts_for(held, id, @contents[id].size) }
}

spec fn Blocks.has_all(self, held: Held) -> Bool {
  every id: Int {
    every at: Int {
      if held.count_at(id, at) > 0 { 0 <= id < @contents.size and 0 <= at < @contents[id].size }
    }
  }
}

// A block's counts are those that counting from scratch would give.
spec fn Block.accounts_for(self, held: Held, id: Int, size: Int) -> Bool {
  @live_bytes == held.live_in(id, 0, size)
    and if @shares is some(shares) { are_shares_of(shares, held, id) }
}

spec fn are_shares_of(shares: Shares, held: Held, id: Int) -> Bool {
  every at: Int { shares.extra_at(at) == max(held.count_at(id, at) - 1, 0) }
}

// The totals add up, a block with no live bytes is freed, and only freed blocks are reused.
pub spec fn Blocks.is_tidy(self) -> Bool {
  @live_bytes == @slots.sum(block => Int(block.live_bytes))
    and @live_bytes + @dead_bytes == @contents.sum(bytes => bytes.size)
    and (every id in 0..@slots.size { (@slots[id].live_bytes == 0) == (@contents[id].size == 0) })
    and @has_sound_vacancies()
}

spec fn Blocks.has_sound_vacancies(self) -> Bool {
  (every id in @vacant { @contents[id].size == 0 and @open != id }) and every j in 0..@vacant.size {
    every i in 0..j { @vacant[i] != @vacant[j] }
  }
}

// Bytes have only been added since `earlier`.
pub spec fn Blocks.has_grown_from(self, earlier: Blocks) -> Bool {
  @contents.size >= earlier.contents.size and every id, bytes in earlier.contents {
    bytes.size == 0 or (bytes.is_prefix_of(@contents[id]) and @landmark == earlier.landmark)
  }
}

// Since `earlier`, each block's bytes have either been freed or left alone.
pub spec fn Blocks.has_shrunk_from(self, earlier: Blocks) -> Bool {
  @landmark == earlier.landmark
    and @contents.size == earlier.contents.size
    and every id, bytes in @contents { bytes.size == 0 or bytes == earlier.contents[id] }
}

// The same, but the slots of freed blocks may have gone too.
pub spec fn Blocks.has_no_new_bytes_since(self, earlier: Blocks) -> Bool {
  @landmark == earlier.landmark
    and @contents.size <= earlier.contents.size
    and every id, bytes in @contents { bytes.size == 0 or bytes == earlier.contents[id] }
}

// Only counts have changed since `earlier`.
pub spec fn Blocks.has_bytes_of(self, earlier: Blocks) -> Bool {
  @landmark == earlier.landmark and @contents == earlier.contents
}

// The report adds up some of these blocks, and those are the most wasteful.
pub spec fn Blocks.has_its_worst_in(self, report: Repacked) -> Bool {
  opaque

  any chosen: List<BlockUsage> { report.adds_up(chosen) and @are_the_worst(chosen) }
}

spec fn Repacked.adds_up(self, chosen: [BlockUsage]) -> Bool {
  @blocks == chosen.size
    and @moved_bytes == chosen.sum(block => Int(block.live_bytes))
    and @reclaimed_bytes == chosen.sum(block => Int(block.dead_bytes))
}

// Each has dead bytes, and no block that's left out has more.
spec fn Blocks.are_the_worst(self, chosen: [BlockUsage]) -> Bool {
  @are_listed_once(chosen) and every block in chosen {
    block.dead_bytes > 0 and every id: u32 {
      @dead_in(id) <= block.dead_bytes or any other in chosen { other.id == id }
    }
  }
}
