// Which positions of a vector a filter or a `select` keeps, as one bit for each.
part proofs/selection

import masks
import parallel

// Cores take the work in batches of this many words.
const batch_words = 1 << 10

// Work that needs a table for each core is divided into this many parts, if it's long enough.
pub const parallel_parts = 4
pub const min_parallel_size = batch_words * 64

pub type Selection { pub readonly size: Size, pub readonly words: List<u64> }
  where words.size == (size + 63) / 64
  claim every position in @size..64 * @words.size { not is_set(@words, position) }

pub spec fn is_set(words: [u64], position: Int) -> Bool {
  0 <= position < 64 * words.size and has_bit(words[position / 64], position % 64)
}

// Whether each position is selected.
pub spec fn Selection.mask(self) -> [Bool] {
  opaque

  claim result.size == @size,
    every position in 0..@size { result[position] == is_set(@words, position) }

  range_list(0, @size).map(position => is_set(@words, position))
}

// The positions below `end` that are true in a mask, in order.
pub spec fn positions_before(mask: [Bool], end: Int) -> [Int] {
  decreases end
  claim every position in result { 0 <= position < min(end, mask.size) and mask[position] }
  claim result.size <= max(end, 0)

  if end <= 0 { return [] }
  earlier = positions_before(mask, end - 1)
  if end <= mask.size and mask[end - 1] { earlier + [end - 1] } else { earlier }
}

// The items whose positions are true in a mask, in order.
pub spec fn picked<T: Exact>(items: [T], mask: [Bool]) -> [T] {
  positions_before(mask, items.size).map(position => items[position])
}

pub fn Selection.of_mask(mask: [Bool]) -> Selection {
  claim result.size == mask.size, result.mask() == mask

  words = parallel.filled_by(mask.size.ceil_div(64), number => {
    bits_where(mask.chunk_up_to(number, 64), is_kept => is_kept)
  })

  Selection { size: mask.size, words }
}

// The positions from `start` on.
pub fn Selection.of_tail(start: Size, size: Size) -> Selection {
  require start <= size

  claim result.size == size, every position, is_in in result.mask() { is_in == (position >= start) }

  var front = List.filled(size.ceil_div(64), u64(0))
  front[..start / 64].fill(u64.max_value())
  if start % 64 != 0 { front[start / 64] = (u64(1) << (start % 64)) - 1 }
  Selection { size, words: front }.complement()
}

// A bit for each of up to 64 items. Visiting these costs less than a branch that's hard to predict.
pub inline fn bits_where<T>(items: [T], test: pure fn(T) -> Bool) -> u64 {
  require items.size <= 64

  claim every k in 0..64 { has_bit(result, k) == (k < items.size and test(items[k])) }

  if items.size == 64 { return masks.bitmask_x64(k => test(items[k])) }
  var bits: u64 = 0
  for k, item in items { bits |= u64(Int(test(item))) << k }

  bits
}

pub type SetBits { number: Size, bits: u64 }

// Yields the position of each bit in a selection's word of this number.
pub inline fn positions_of(number: Size, word: u64) -> SetBits { SetBits { number, bits: word } }

pub spec fn SetBits.remaining(self) -> [Int] { bit_positions(@number, @bits) }

pub spec fn bit_positions(number: Int, bits: u64) -> [Int] {
  decreases bits

  if bits == 0 { return [] }
  [number * 64 + bits.trailing_zeros()] + bit_positions(number, bits & (bits - 1))
}

pub SetBits is Iterator {
  inline fn next(edit self) -> Int? {
    claim (old self).remaining()
      == if result is some(position) { [position] + @remaining() } else { [] }

    if @bits == 0 { return none }
    position = @number * 64 + @bits.trailing_zeros()
    @bits &= @bits - 1
    position
  }
}

// The positions below `size` that occur in a list, and those that occur more than once.
pub fn used_and_repeated(positions: [Int], size: Size) -> (Selection, Selection) {
  proved require every position in positions { 0 <= position < size }
  claim result.0.size == size, result.1.size == size
  claim every at in 0..size { result.0.mask()[at] == (positions.count_of(at) > 0) }
  claim every at in 0..size { result.1.mask()[at] == (positions.count_of(at) > 1) }

  seen = if positions.size < min_parallel_size {
    seen_among(positions, size)
  } else {
    seen_on_all_cores(positions, size)
  }

  prove every at in size..64 * seen.size { positions.count_of(at) == 0 }
  used = Selection { size, words: seen.map(word => word.once) }
  (used, Selection { size, words: seen.map(word => word.twice) })
}

// The positions in a list, without the first use of each.
pub fn later_uses(positions: [Int]) -> List<Int> {
  claim every position in result { positions.has(position) }
  claim every position: Int {
    result.count_of(position) == max(positions.count_of(position) - 1, 0)
  }

  var seen = Set<Int>(), later = List<Int>()
  for done, position in positions {
    invariant every other: Int {
      uses = positions[..done].count_of(other)
      seen.has(other) == (uses > 0) and later.count_of(other) == max(uses - 1, 0)
    }

    if not seen.add(position) { later.push(position) }
  }

  later
}

fn seen_among(positions: [Int], size: Size) -> List<Seen> {
  claim result.size == size.ceil_div(64), are_seen_in(result, positions)

  var words = List.filled(size.ceil_div(64), Seen {})
  for position in positions {
    at = Size(position)
    words[at / 64].add(Seen { once: u64(1) << (at % 64) })
  }

  words
}

fn seen_on_all_cores(positions: [Int], size: Size) -> List<Seen> {
  claim result.size == size.ceil_div(64), are_seen_in(result, positions)

  var parts = parallel.filled_by(parallel_parts, part => {
    seen_among(
      positions[part_start(part, positions.size)..part_start(part + 1, positions.size)],
      size,
    )
  })

  var words = parts[0].take()
  for part in 1..parallel_parts {
    spec start = part_start(part, positions.size)

    invariant words.size == size.ceil_div(64), are_seen_in(words, positions[..start])

    spec earlier = words
    for number, word in parts[part] {
      invariant every i in 0..number { words[i].is_sum_of(earlier[i], parts[part][i]) }

      words[number].add(word)
    }
  }

  words
}

type Seen { once: u64 = 0, twice: u64 = 0 }

fn Seen.add(edit self, other: Seen) {
  claim @is_sum_of(old self, other)

  @twice |= other.twice | (@once & other.once)
  @once |= other.once
}

// Where one of the parts of 0..size begins.
pub fn part_start(part: Int, size: Size) -> Size {
  require 0 <= part <= parallel_parts

  claim result <= size, result == size * part / parallel_parts

  size * part / parallel_parts
}

pub fn Selection.count(self) -> Int {
  claim result == positions_before(@mask(), @size).size

  proof bits_count_positions(self, 0, @words.size)
  proof none_past_the_end(@mask(), 64 * @words.size)
  count_bits(@words)
}

simd fn count_bits(words: [u64]) -> Int {
  claim result == bit_total(words)

  words.sum(word => word.count_ones())
}

pub fn Selection.complement(self) -> Selection {
  claim result.size == @size, every at in 0..@size { result.mask()[at] != @mask()[at] }

  var words = @words.map(word => ~word)
  if @size % 64 != 0 { words[@size / 64] &= (u64(1) << (@size % 64)) - 1 }
  Selection { size: @size, words }
}

// Drops the other items. If at most half are left, they move to a list of their own size.
pub fn Selection.keep_in<T: Plain>(self, edit items: List<T>, blank: T) {
  require items.size == @size

  spec all = positions_before(@mask(), @size)

  claim identical(items, picked(old items, @mask()))

  var bounds: List<Int> = [0], count = 0
  for batch in 0..@words.size.ceil_div(batch_words) {
    invariant bounds.size == batch + 1, count == bounds[batch]
    invariant every k, bound in bounds { bound == @rank(min(k * batch_words, @words.size)) }

    (first, end) = (batch * batch_words, min((batch + 1) * batch_words, @words.size))
    proof bits_count_positions(self, first, end)
    count += count_bits(@words[first..end])
    bounds.push(count)
  }

  proof none_past_the_end(@mask(), 64 * @words.size)
  if count > @size / 2 {
    @move_to_front(edit items)
    items.truncate(count)
    return
  }

  var kept = List.filled(count, blank)
  parallel.parts(edit kept, bounds, (batch, edit target) => {
    invariant every i in 0..@rank(min(batch * batch_words, @words.size)) {
      i < count and identical(kept[i], items[all[i]])
    }

    @gather(items, batch * batch_words, min((batch + 1) * batch_words, @words.size), edit target)
  })

  items = kept
}

// Copies the items that the words in first..end select.
fn Selection.gather<T: Plain>(self, items: [T], first: Int, end: Int, edit target: [T]) {
  require items.size == @size, 0 <= first <= end <= @words.size

  spec all = positions_before(@mask(), @size)

  claim @rank(end) <= all.size, @rank(end) - @rank(first) <= target.size
  claim every i in @rank(first)..@rank(end) { identical(target[i - @rank(first)], items[all[i]]) }

  proof ranks_rise(@mask(), 64 * first, @size)
  var filled: Size = 0
  for number in first..end {
    invariant @rank(first) + filled == @rank(number),
      @rank(number) <= all.size,
      filled <= target.size
    invariant every i in 0..filled { identical(target[i], items[all[@rank(first) + i]]) }

    proof word_lists_its_positions(@mask(), number, @words[number])
    for position in positions_of(number, @words[number]) {
      invariant is_run_of(_rest.remaining(), all, @rank(first) + filled, @rank(number + 1))

      target[filled] = items[position]
      filled += 1
    }
  }
}

fn Selection.move_to_front<T: Plain>(self, edit items: [T]) {
  require items.size == @size

  spec all = positions_before(@mask(), @size)

  claim every i, position in all { identical(items[i], (old items)[position]) }

  proof none_past_the_end(@mask(), 64 * @words.size)
  proof positions_rise(@mask(), @size)
  var filled: Size = 0
  for number, word in @words {
    invariant filled == @rank(number), filled <= all.size
    invariant every i, item in items {
      identical(item, (old items)[if i < filled { all[i] } else { i }])
    }

    proof word_lists_its_positions(@mask(), number, word)
    for position in positions_of(number, word) {
      invariant is_run_of(_rest.remaining(), all, filled, @rank(number + 1))

      items[filled] = items[position]
      filled += 1
    }
  }
}
