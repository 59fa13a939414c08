// Decides whether a change takes its entries one at a time, or in bulk. No other file weighs that.
//
// One at a time, it keeps the counts of shared bytes up to date, and touches nothing else. In bulk,
// it spends far less on each entry. But it passes over all the entries and slots, and may leave
// blocks uncounted, which a later call pays for with more such passes.
part of blocks

// The unit of cost is what a bulk change spends on one entry.

// A bulk change may take a census, with a bit for each byte of a block. A unit pays for four words.
const census_bytes_per_unit = 256

// However short the vector is, a bulk change allocates several lists.
const bulk_setup_cost = 40

// What it costs to release one entry by itself, and to count one and later release it.
const release_cost = 16
const count_cost = 64

// Counting also takes a quick step for each 4 KiB page of a string. A unit pays for four pages.
const counted_bytes_per_unit = 16_384

type Change =
  | select           // The entries are new, and some may be repeats.
  | drop(Size)       // This many of them are to go, from anywhere.
  | reuse(Size)      // A run of lower-casing has reused its copies this many times.
  | add_tail(Size)   // This many at the end are substrings that aren't counted yet.
  | drop_tail(Size)  // This many at the end are to go.

// Whether a change to these entries is best made one at a time.
inline fn Blocks.is_small(self, change: Change, entries: [Entry]) -> Bool {
  budget = @bulk_cost(entries.size)
  match change {
    :select => can_count_within(budget, entries)
    :reuse(count) => count * count_cost <= budget

    // Releasing even one entry needs every block to have been counted.
    :drop(count) =>
      count * release_cost < budget and (@uncounted.is_empty() or can_count_within(budget, entries))

    // Changes at the end often alternate with single edits, each of which would have to count the
    // whole vector again. So they stay small, whatever the budget, until they're a good part of it.
    // That's a quarter for counting, and half for releasing, which costs less. A longer tail that's
    // dropped is then weighed as any `:drop` is.
    :add_tail(count) =>
      count <= entries.size / 4 or can_count_within(budget, entries.last_items(count))
    :drop_tail(count) => entries.size - count >= entries.size / 2
  }
}

inline fn Blocks.bulk_cost(self, entry_count: Size) -> Int {
  entry_count + (@live_bytes + @dead_bytes) / census_bytes_per_unit + @vacant.size + bulk_setup_cost
}

fn can_count_within(budget: Int, entries: [Entry]) -> Bool {
  left = budget - entries.size * count_cost
  left > 0 and entries.sum(entry => Int(entry.size()) / counted_bytes_per_unit) < left
}
