// The spans that a vector holds, and the counts that follow from them. Only proofs use these. They
// count from scratch, a byte at a time, what the blocks keep up to date.
import ./entry { Entry, Span }

pub spec data Held { spans: List<Span> }

pub spec fn Held.by_entries(entries: [Entry]) -> Held {
  Held { spans: entries.map(entry => entry.place()) }
}

pub spec fn Held.plus(self, span: Span) -> Held { Held { spans: @spans + [span] } }

// How many of the spans have this byte of this block.
pub spec fn Held.count_at(self, block: Int, at: Int) -> Int {
  opaque

  claim result >= 0

  @spans.count(span => span.covers(block, at))
}

// How many of a block's bytes in start..end are in some span.
pub spec fn Held.live_in(self, block: Int, start: Int, end: Int) -> Int {
  claim 0 <= result <= max(end - start, 0)

  range_list(start, end).count(at => @count_at(block, at) > 0)
}

pub spec fn Held.keeps_alive(self, span: Span) -> Bool {
  every at in Int(span.offset)..span.end() { @count_at(span.block, at) > 0 }
}

pub spec fn Held.counts_as(self, other: Held) -> Bool {
  every block: Int {
    every at: Int { @count_at(block, at) == other.count_at(block, at) }
  }
}

pub proof fn plus_counts(held: Held, span: Span) {
  claim every block: Int {
    every at: Int {
      held.plus(span).count_at(block, at) == held.count_at(block, at) + Int(span.covers(block, at))
    }
  }
}

pub proof fn same_bytes_live(a: Held, b: Held, block: Int, start: Int, end: Int) {
  require every at in start..end { (a.count_at(block, at) > 0) == (b.count_at(block, at) > 0) }

  claim a.live_in(block, start, end) == b.live_in(block, start, end)
}

pub proof fn none_live(held: Held, block: Int, start: Int, end: Int) {
  claim (held.live_in(block, start, end) == 0)
    == every at in start..end { held.count_at(block, at) == 0 }
}

pub proof fn all_live(held: Held, block: Int, start: Int, end: Int) {
  require start <= end, every at in start..end { held.count_at(block, at) > 0 }

  claim held.live_in(block, start, end) == end - start
}

pub proof fn live_splits(held: Held, block: Int, start: Int, middle: Int, end: Int) {
  require start <= middle <= end

  claim held.live_in(block, start, end)
    == held.live_in(block, start, middle) + held.live_in(block, middle, end)
}

pub proof fn entries_stay_alive(entries: [Entry]) {
  claim every entry in entries { Held.by_entries(entries).keeps_alive(entry.place()) }
}
