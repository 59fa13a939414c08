// Lower-cases a string where it lies, which is only safe if no other string uses its capitals.
// Otherwise it gets a copy, which later strings from the same place share.
//
// Calls with no other change between them are a run. Every block has to be counted when one begins.
part of blocks

const capitals = ascii_set_where(byte => byte is 'A'..='Z')

pub inline fn find_capital(string: [u8]) -> Int? {
  claim if result is some(first) {
    is_first_capital(string, first)
  } else {
    every byte in string { not is_capital(byte) }
  }

  string.find_in(capitals)
}

// Lowers the string at a position, whose first capital is at `first`. If another string uses one of
// its capitals, it changes nothing and returns false.
pub inline fn Blocks.lower_if_unshared(
  edit self,
  edit entries: [Entry],
  position: Int,
  first: Int,
) -> Bool {
  require 0 <= position < entries.size

  spec before = (old self).strings_of(old entries)
  spec was_fit = (old self).serves(old entries) and is_first_capital(before[position], first)

  claim if was_fit {
    result == not (old self).has_shared_capital_at(old entries, position)
  }

  claim result
    or (identical(self, old self) and entries == old entries and not entries[position].is_inline())
  claim if was_fit and result {
    @serves(entries)
      and @strings_of(entries) == before.with_item_at(position, lowered(before[position]))
      and Held.by_entries(entries) == Held.by_entries(old entries)
      and @has_usage_of(old self)
  }

  claim every run: Lowering {
    if was_fit and result and run.is_true_of(old self, old entries) {
      run.is_true_of(self, entries)
    }
  } by {
    lowering_keeps_copies(old self, self, old entries, entries, position, run)
  }

  proof capitals_are_shared_by_count(self, entries, position)
  if @shares_a_capital(entries[position], first) { return false }
  @lower_in_place(edit entries[position])
  proof if was_fit {
    lowering_is_served(old self, self, old entries, entries, position)
  }

  true
}

// Whether another entry refers to one of this one's capitals, of which the first is at `first`.
inline fn Blocks.shares_a_capital(self, entry: Entry, first: Int) -> Bool {
  claim every held: Held {
    if @accounts_for(held) and is_first_capital(@string_of(entry), first) {
      result == @has_capital_held_twice(entry.place(), held)
    }
  }

  span = entry.span() else return false
  shares = @slots[span.block].shares else panic("a string was lower-cased before count_shares")
  shares.was_used() and has_shared_capital(@bytes(span), span.offset, first, shares)
}

// The string begins at `offset` in its block. Each unshared stretch of it is looked up only once.
inline fn has_shared_capital(string: [u8], offset: u32, first: Int, shares: Shares) -> Bool {
  claim if is_first_capital(string, first) {
    result == any i, byte in string { is_capital(byte) and shares.extra_at(offset + i) > 0 }
  }

  var capital = first
  loop {
    invariant if is_first_capital(string, first) {
      0 <= capital < string.size and is_capital(string[capital]) and every i in 0..capital {
        not is_capital(string[i]) or shares.extra_at(offset + i) == 0
      }
    }

    decreases string.size - capital

    end = min(shares.unshared_until(offset + capital) - offset, string.size)
    if end == capital { return true }
    skipped = find_capital(string[end..]) else return false
    capital = end + skipped
  }
}

// Lowers a string's capitals, and gives its entry the new prefix and hint.
inline fn Blocks.lower_in_place(edit self, edit entry: Entry) {
  claim entry.place() == (old entry).place(), @has_lowered(old self, entry.place())
  claim if (old self).holds(old entry) {
    @holds(entry) and @string_of(entry) == lowered((old self).string_of(old entry))
  }

  span = entry.span() else return entry.lower_short()
  edit string = @contents[span.block][span.offset..span.end()]
  lower(edit string)
  entry = Entry.hinted(string, span, @landmark.hint(string))
}

inline fn lower(edit string: [u8]) {
  claim string == lowered(old string)

  for edit byte in string { byte = byte.lower_ascii() }
}

// Strings whose capitals are shared

// What a run remembers, from its first copy on.
pub type Lowering {
  copies: Copies,
  reuses: Size,
  mixed_block: u32?,  // The block that was open for the first copy. See `reuse_copy`.
}

pub fn Lowering.new(blocks: Blocks) -> Lowering {
  claim every place: Span { result.copies.get(place) is none }

  copies = Copies { block_size: u32(blocks.block_size), regions: Map() }
  Lowering { copies, reuses: 0, mixed_block: blocks.open }
}

// Gives the string at a position a lowered copy, which may be one that the run has already made.
pub fn Blocks.lower_by_copy(
  edit self,
  edit entries: [Entry],
  position: Int,
  first: Int,
  edit run: Lowering,
) {
  require 0 <= position < entries.size, not entries[position].is_inline()

  spec before = (old self).strings_of(old entries)
  spec was_fit = (old self).serves(old entries)
    and (old run).is_true_of(old self, old entries)
    and has_capital(before[position])

  claim if was_fit { @serves(entries) and run.is_true_of(self, entries) }
  claim if was_fit {
    @strings_of(entries) == before.with_item_at(position, lowered(before[position]))
  }

  original = entries[position]
  place = original.span_or_empty()
  if run.copies.get(place) is some(known) {
    @reuse_copy(entries, known, edit run)
    proof if was_fit {
      entries_stay_alive(entries)
      growing_keeps_strings(old self, self, entries)
    }

    @replace_entry(edit entries, position, known)
    proof if was_fit {
      lowering_keeps_copies(old self, self, old entries, entries, position, old run)
    }

    return
  }

  added = @new_entry(entries, @string(original).lower_ascii())
  @replace_entry(edit entries, position, added)
  proof if was_fit {
    lowering_keeps_copies(old self, self, old entries, entries, position, old run)
  }

  // Once these capitals have only one string left, no other will need this copy.
  if @shares_a_capital(original, first) {
    run.copies.put(place, added)
    proof if was_fit {
      new_copy_is_true(old self, self, old entries, entries, position)
    }
  }
}

// Accounts for one more use of a copy. A long run puts off counting those, as a bulk change would.
//
// But the run goes on to look at and release strings that have capitals, and `shares_a_capital` and
// `release_span` panic if such a string's block is uncounted. Copies go to the block that was open
// for the first, and then to new ones, which get nothing else. So that first block is the only
// one that may have both kinds of string, and it has to stay counted.
inline fn Blocks.reuse_copy(edit self, entries: [Entry], lowered_copy: Entry, edit run: Lowering) {
  claim @has_bytes_of(old self), identical(run.copies, old run.copies)
  claim every held: Held {
    if (old self).accounts_for(held) and held.keeps_alive(lowered_copy.place()) {
      @accounts_for(held.plus(lowered_copy.place()))
    }
  }

  run.reuses += 1
  must_stay_counted = lowered_copy.span_or_empty().block == run.mixed_block
  if must_stay_counted or @is_small(:reuse(run.reuses), entries) {
    @count_entry(lowered_copy)
  } else {
    @leave_one_uncounted(lowered_copy)
  }
}

// The copies that a run has made, by the places of their originals.
type Copies { block_size: u32, regions: Map<u64, Map<Span, Entry>> }

// Rows that are lowered in turn often have neighboring bytes. A small Map for each region of the
// blocks then stays in the cache, where one for all of them wouldn't.
const region_size = 1 << 16

inline fn Copies.region_of(self, place: Span) -> u64 {
  (u64(place.block) * u64(@block_size) + u64(place.offset)) / region_size
}

inline fn Copies.get(self, place: Span) -> Entry? {
  region = try @regions.get(@region_of(place))
  region.get(place)
}

fn Copies.put(edit self, place: Span, lowered_copy: Entry) {
  claim every other: Span {
    @get(other) == if other == place { some(lowered_copy) } else { (old self).get(other) }
  }

  edit region = @regions.get_or_insert(@region_of(place), Map())
  region[place] = lowered_copy
}
