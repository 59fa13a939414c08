// Counts, for each byte of a block, the references to it beyond the first. That's what keeps dead
// bytes exact when substrings overlap. It holds nothing for a block whose bytes were never shared.

// The counts are kept by page, so that changing one costs the same in a block of any size.
const page_size = 4096

// The bytes from `start` up to the next stretch's each have this many extra references.
type Stretch { start: u32, extra: u32 }

// The stretches are in order of start, and neighbors have different counts. The count is 0 before
// the first stretch, and in the last.
type Stretches { stretches: List<Stretch> = [] }
  claim every j in 0..@stretches.size {
    every i in 0..j { @stretches[i].start < @stretches[j].start }
  }

spec fn Stretches.extra_at(self, at: Int) -> Int {
  opaque

  claim result >= 0

  after = @stretches_up_to(at)
  if after == 0 { 0 } else { @stretches[after - 1].extra }
}

spec fn Stretches.stretches_up_to(self, at: Int) -> Int {
  opaque

  claim 0 <= result <= @stretches.size
  claim every i, stretch in @stretches { (stretch.start <= at) == (i < result) }

  @stretches.find_where(stretch => stretch.start > at) else @stretches.size
}

spec fn Stretches.shared_bytes(self, start: Int, end: Int) -> Int {
  range_list(start, end).count(at => @extra_at(at) > 0)
}

// A reference to the whole of a page is counted apart, so that a long string needn't visit the
// stretches of all the others that begin or end inside it.
type Page { whole: Size = 0, uneven: Stretches = Stretches {} }

spec fn Page.extra_at(self, at: Int) -> Int { @whole + @uneven.extra_at(at) }

spec fn Page.shared_bytes(self, start: Int, end: Int) -> Int {
  range_list(start, end).count(at => @extra_at(at) > 0)
}

pub type Shares { pages: List<Page> }

// How many references a byte has beyond its first.
pub spec fn Shares.extra_at(self, at: Int) -> Int {
  opaque

  claim result >= 0, @pages.size > 0 or result == 0

  if 0 <= at < @pages.size * page_size {
    @pages[at / page_size].extra_at(at % page_size)
  } else {
    0
  }
}

pub spec fn Shares.shared_bytes(self, start: Int, end: Int) -> Int {
  range_list(start, end).count(at => @extra_at(at) > 0)
}

pub fn Shares.new() -> Shares { Shares { pages: [] } }

// If this is false, no two references to the block overlap.
pub fn Shares.was_used(self) -> Bool { not @pages.is_empty() }

// How far a stretch of bytes with no extra references goes from `start`. It's `start` itself just
// if that byte is shared. Otherwise it may stop early, at the edge of a page.
pub inline fn Shares.unshared_until(self, start: Size) -> Int {
  claim result >= start, (result == start) == (@extra_at(start) > 0)
  claim every at in start..result { @extra_at(at) == 0 }

  page = @pages.get(start / page_size) else return Int.max_value()
  if page.whole > 0 { return start }
  offset = start % page_size
  start - offset + min(page.uneven.unshared_until(u32(offset)), page_size)
}

// Adds a reference to each of the bytes in start..end, which must all have one already.
pub fn Shares.add(edit self, start: Size, end: Size) {
  require start < end

  claim every at: Int {
    @extra_at(at) == (old self).extra_at(at) + Int(start <= at < end)
  }

  page_count = end.ceil_div(page_size)
  if @pages.size < page_count { @pages.grow_to(page_count, Page {}) }
  (first, last) = (start / page_size, page_count - 1)
  (low, high) = part_in_page(first, start, end)
  @pages[first].add(low, high)
  if first == last { return }
  for edit page in @pages[first + 1..last] { page.whole += 1 }
  @pages[last].add(0, u32(end - last * page_size))
}

// Drops a reference to each of the bytes in start..end. Returns how many of them lost their last.
pub fn Shares.remove(edit self, start: Size, end: Size) -> Size {
  require start < end

  claim every at: Int {
    @extra_at(at) == max((old self).extra_at(at) - Int(start <= at < end), 0)
  }

  claim result == end - start - (old self).shared_bytes(start, end)

  var surviving = 0
  for number in start / page_size..min(end.ceil_div(page_size), @pages.size) {
    spec done = max(start, min(end, number * page_size))

    invariant surviving == (old self).shared_bytes(start, done)

    (low, high) = part_in_page(number, start, end)
    proof page_counts_its_bytes(old self, number, low, high)
    surviving += @pages[number].remove(low, high)
  }

  spec reached = max(start, min(end, @pages.size * page_size))
  prove every at in reached..end { (old self).extra_at(at) == 0 }
  prove (old self).shared_bytes(reached, end) == 0
  end - start - surviving
}

proof fn page_counts_its_bytes(shares: Shares, number: Int, low: Int, high: Int) {
  require 0 <= number < shares.pages.size, 0 <= low <= high <= page_size
  decreases high

  spec base = number * page_size
  claim shares.pages[number].shared_bytes(low, high) == shares.shared_bytes(base + low, base + high)

  if high > low { page_counts_its_bytes(shares, number, low, high - 1) }
}

// The part of start..end that's in a page, as offsets into that page.
inline fn part_in_page(number: Int, start: Size, end: Size) -> (u32, u32) {
  base = number * page_size
  (u32(max(start - base, 0)), u32(min(end - base, page_size)))
}

inline fn Page.add(edit self, start: u32, end: u32) {
  require start < end <= page_size

  claim every at in 0..page_size {
    @extra_at(at) == (old self).extra_at(at) + Int(start <= at < end)
  }

  if end - start == page_size { @whole += 1 } else { @uneven.add(start, end) }
}

// Returns how many of the bytes still have a reference.
inline fn Page.remove(edit self, start: u32, end: u32) -> Int {
  require start < end <= page_size

  claim every at in 0..page_size {
    @extra_at(at) == max((old self).extra_at(at) - Int(start <= at < end), 0)
  }

  claim result == (old self).shared_bytes(start, end)

  if @whole == 0 { return @uneven.remove(start, end) }

  // One reference to the whole page gives way to the parts of it that are left.
  @whole -= 1
  if start > 0 { @uneven.add(0, start) }
  if end < page_size { @uneven.add(end, page_size) }
  end - start
}

inline fn Stretches.unshared_until(self, start: u32) -> Int {
  claim result >= start, (result == start) == (@extra_at(start) > 0)
  claim every at in Int(start)..result { @extra_at(at) == 0 }

  next = @stretches.partition_point(stretch => stretch.start <= start)
  if @extra_before(next) > 0 { return start }
  if next < @stretches.size { @stretches[next].start } else { Int.max_value() }
}

fn Stretches.add(edit self, start: u32, end: u32) {
  require start < end

  claim every at: Int {
    @extra_at(at) == (old self).extra_at(at) + Int(start <= at < end)
  }

  first = @split_at(start)
  after = @split_at(end)
  for index in first..after { @stretches[index].extra += 1 }

  @join_at(after)
  @join_at(first)
}

// Returns how many of the bytes still have a reference.
fn Stretches.remove(edit self, start: u32, end: u32) -> Int {
  require start < end

  claim every at: Int {
    @extra_at(at) == max((old self).extra_at(at) - Int(start <= at < end), 0)
  }

  claim result == (old self).shared_bytes(start, end)

  if @stretches.is_empty() { return 0 }
  first = @split_at(start)
  after = @split_at(end)
  spec split = self
  var surviving = 0
  for index in first..after {
    invariant @stretches.size == split.stretches.size
    invariant every i, stretch in @stretches {
      stretch.start == split.stretches[i].start
        and stretch.extra == max(split.stretches[i].extra - Int(first <= i < index), 0)
    }

    invariant surviving == (old self).shared_bytes(start, split.stretches[index].start)

    spec (low, high) = (split.stretches[index].start, split.stretches[index + 1].start)
    prove every at in low..high { split.extra_at(at) == split.stretches[index].extra }
    prove (old self).shared_bytes(low, high)
      == if @stretches[index].extra == 0 { 0 } else { high - low }
    if @stretches[index].extra == 0 { continue }
    @stretches[index].extra -= 1
    surviving += @stretches[index + 1].start - @stretches[index].start
  }

  spec lowered = self
  prove every at: Int {
    @extra_at(at) == max(split.extra_at(at) - Int(start <= at < end), 0)
  }

  // A count that fell to 0 may now match a neighbor anywhere in the range.
  for index in reverse first..after + 1 {
    invariant every at: Int { @extra_at(at) == lowered.extra_at(at) }

    @join_at(index)
  }

  if @stretches.is_empty() { @stretches.shrink_to_fit() }
  surviving
}

// Makes a stretch begin at `start`, without changing any count, and returns its index.
fn Stretches.split_at(edit self, start: u32) -> Int {
  claim 0 <= result < @stretches.size, @stretches.size >= old @stretches.size
  claim @stretches[result].start == start,
    every i in 0..result { @stretches[i] == (old @stretches)[i] }
  claim every i, stretch in old @stretches { (stretch.start < start) == (i < result) }
  claim every at: Int { @extra_at(at) == (old self).extra_at(at) }

  index = @stretches.partition_point(stretch => stretch.start < start)
  if index == @stretches.size or @stretches[index].start != start {
    @stretches.insert(index, Stretch { start, extra: @extra_before(index) })
  }

  index
}

// Merges a stretch into the one before it, if they have the same count.
fn Stretches.join_at(edit self, index: Int) {
  require 0 <= index < @stretches.size

  claim @stretches.size >= index
  claim every at: Int { @extra_at(at) == (old self).extra_at(at) }

  if @stretches[index].extra == @extra_before(index) { @stretches.remove(index) }
}

fn Stretches.extra_before(self, index: Int) -> u32 {
  require 0 <= index <= @stretches.size

  if index == 0 { 0 } else { @stretches[index - 1].extra }
}
