// Counts, for each byte of a block, the references to it beyond the first. That's what keeps dead
// bytes exact when substrings overlap. It holds nothing for a block whose bytes were never shared.

// The counts are kept by page, so that changing one costs the same in a block of any size.
const page_size = 4096

// The bytes from `start` up to the next run's each have this many extra references.
type Run { start: u32, extra: u32 }

// The runs are in order of start, and neighbors have different counts. The count is 0 before the
// first run, and in the last.
type Page { runs: List<Run> = [] }

pub type Shares { pages: List<Page> }

pub fn Shares.new() -> Shares { Shares { pages: [] } }

// If this is false, no two references to the block overlap.
pub fn Shares.was_used(self) -> Bool { not @pages.is_empty() }

// Adds a reference to each of the bytes in start..end, which must all have one already.
pub fn Shares.add(edit self, start: Size, end: Size) {
  require start < end

  page_count = end.ceil_div(page_size)
  if @pages.size < page_count { @pages.grow_to(page_count, Page {}) }
  for number in start / page_size..page_count {
    (low, high) = part_in_page(number, start, end)
    @pages[number].add(low, high)
  }
}

// Drops a reference to each of the bytes in start..end. Returns how many of them lost their last.
pub fn Shares.remove(edit self, start: Size, end: Size) -> Size {
  require start < end

  var surviving = 0
  for number in start / page_size..min(end.ceil_div(page_size), @pages.size) {
    (low, high) = part_in_page(number, start, end)
    surviving += @pages[number].remove(low, high)
  }

  end - start - surviving
}

// The part of start..end that's in a page, as offsets into that page.
fn part_in_page(number: Int, start: Size, end: Size) -> (u32, u32) {
  base = number * page_size
  (u32(max(start - base, 0)), u32(min(end - base, page_size)))
}

fn Page.add(edit self, start: u32, end: u32) {
  first = @split_at(start)
  after = @split_at(end)
  for index in first..after { @runs[index].extra += 1 }
  @join_at(after)
  @join_at(first)
}

// Returns how many of the bytes still have a reference.
fn Page.remove(edit self, start: u32, end: u32) -> Int {
  if @runs.is_empty() { return 0 }
  first = @split_at(start)
  after = @split_at(end)
  var surviving = 0
  for index in first..after {
    if @runs[index].extra == 0 { continue }
    @runs[index].extra -= 1
    surviving += @runs[index + 1].start - @runs[index].start
  }

  // A count that fell to 0 may now match a neighbor anywhere in the range.
  for index in reverse first..after + 1 { @join_at(index) }
  if @runs.is_empty() { @runs.shrink_to_fit() }
  surviving
}

// Makes a run begin at `start`, without changing any count, and returns its index.
fn Page.split_at(edit self, start: u32) -> Int {
  index = @runs.partition_point(run => run.start < start)
  if index == @runs.size or @runs[index].start != start {
    @runs.insert(index, Run { start, extra: @extra_before(index) })
  }

  index
}

// Merges a run into the one before it, if they have the same count.
fn Page.join_at(edit self, index: Int) {
  if @runs[index].extra == @extra_before(index) { @runs.remove(index) }
}

fn Page.extra_before(self, index: Int) -> u32 {
  if index == 0 { 0 } else { @runs[index - 1].extra }
}
