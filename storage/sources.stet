// A sort moves rows, which are entries or anything that stands for one. A source has their strings.
import ./blocks { Blocks, prefetch_distance }
import ./entry { Entry }
import ./order { Order }

pub trait Source {
  type Row: Plain

  blocks(self) -> read Blocks
  entry(self, row: Self.Row) -> read Entry
  prefetch_entry(self, row: Self.Row)
}

pub inline fn Source.string(self, row: Self.Row) -> [u8] {
  claim result == @string_of(row)

  @blocks().string(@entry(row))
}

pub inline fn Source.compare(self, a: Self.Row, b: Self.Row) -> Order {
  order.compare(@blocks(), @entry(a), @entry(b))
}

// The entry whose string a pass over these rows should fetch now. It fetches a later entry too.
pub inline fn Source.entry_ahead(self, rows: [Self.Row], index: Int) -> Entry? {
  if rows.get(index + 3 * prefetch_distance) is some(later) { @prefetch_entry(later) }
  @entry(try rows.get(index + prefetch_distance))
}

pub spec fn Source.string_of(self, row: Self.Row) -> [u8] { @blocks().string_of(@entry(row)) }

pub spec fn Source.holds(self, row: Self.Row) -> Bool { @blocks().holds(@entry(row)) }

pub spec fn Source.holds_all(self, rows: [Self.Row]) -> Bool {
  every row in rows { @holds(row) }
}

pub Blocks is Source {
  inline fn blocks(self) -> read Blocks { self }
  inline fn entry(self, row: Entry) -> read Entry { row }
  inline fn prefetch_entry(self, _row: Entry) {}
}

const no_entry = Entry.short("")

// A vector's strings, whose rows are their positions.
pub data Column { blocks: read Blocks, entries: [Entry] }

pub Column is Source {
  inline fn blocks(self) -> read Blocks { @blocks }

  // Callers prove that their positions are in bounds. This can't index, since std's sorts are only
  // proved for a key that never panics on any row.
  inline fn entry(self, row: Int) -> read Entry { @entries.get(row) else no_entry }

  inline fn prefetch_entry(self, row: Int) { @entries.prefetch(row) }
}

pub spec fn Column.has(self, position: Int) -> Bool { 0 <= position < @entries.size }
