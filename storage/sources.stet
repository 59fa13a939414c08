// A sort moves rows, which are entries or anything that stands for one. A source has their strings.
import ./blocks { Blocks }
import ./entry { Entry }
import ./order { Order }

pub trait Source {
  type Row: Plain

  blocks(self) -> read Blocks
  entry(self, row: Self.Row) -> read Entry

  // The row has an entry, and that matches the bytes in its block.
  spec holds(self, row: Self.Row) -> Bool
  spec entry_of(self, row: Self.Row) -> Entry
}

pub inline fn Source.string(self, row: Self.Row) -> [u8] {
  claim result == @string_of(row)

  @blocks().string(@entry(row))
}

pub inline fn Source.compare(self, a: Self.Row, b: Self.Row) -> Order {
  order.compare(@blocks(), @entry(a), @entry(b))
}

pub spec fn Source.string_of(self, row: Self.Row) -> [u8] { @blocks().string_of(@entry_of(row)) }

pub spec fn Source.holds_all(self, rows: [Self.Row]) -> Bool {
  every row in rows { @holds(row) }
}

pub Blocks is Source {
  inline fn blocks(self) -> read Blocks { self }
  inline fn entry(self, row: Entry) -> read Entry { row }
  spec fn holds(self, row: Entry) -> Bool { @holds(row) }
  spec fn entry_of(self, row: Entry) -> Entry { row }
}
