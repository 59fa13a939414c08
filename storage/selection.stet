// Which positions of a vector a filter or a `select` keeps, as one bit for each.
import masks
import parallel

// Cores share the work in batches of this many words.
const batch_words = 1 << 10

pub type Selection { pub readonly size: Size, pub readonly words: List<u64> }

pub fn Selection.of_mask(mask: [Bool]) -> Selection {
  words = parallel.filled_by(mask.size.ceil_div(64), number => {
    bits_where(mask.chunk_up_to(number, 64), is_kept => is_kept)
  })

  Selection { size: mask.size, words }
}

// The positions from `start` on.
pub fn Selection.of_tail(start: Size, size: Size) -> Selection {
  require start <= size

  var front = List.filled(size.ceil_div(64), u64(0))
  front[..start / 64].fill(u64.max_value())
  if start % 64 != 0 { front[start / 64] = (u64(1) << (start % 64)) - 1 }
  Selection { size, words: front }.complement()
}

// A bit for each of up to 64 items. Visiting these costs less than a branch that's hard to predict.
pub inline fn bits_where<T>(items: [T], test: fn(T) -> Bool) -> u64 {
  if items.size == 64 { return masks.bitmask_x64(k => test(items[k])) }
  var bits: u64 = 0
  for k, item in items { bits |= u64(Int(test(item))) << k }
  bits
}

// Visits the position of each bit in a selection's word of this number.
pub inline fn each_position(number: Int, word: u64, visit: fn(Int)) {
  var bits = word
  while bits != 0 {
    visit(number * 64 + bits.trailing_zeros())
    bits &= bits - 1
  }
}

// The positions below `size` that occur in a list, and those that occur more than once.
pub fn used_and_repeated(positions: [Int], size: Size) -> (Selection, Selection) {
  seen = parallel.fold(
    positions.size,
    part_count(positions.size),
    List.filled(size.ceil_div(64), Seen {}),
    (edit words, index) => {
      position = Size(positions[index])
      words[position / 64].add(Seen { once: u64(1) << (position % 64) })
    },
    (edit words, take later) => {
      for number, word in later { words[number].add(word) }
    },
  )

  used = Selection { size, words: seen.map(word => word.once) }
  (used, Selection { size, words: seen.map(word => word.twice) })
}

type Seen { once: u64 = 0, twice: u64 = 0 }

fn Seen.add(edit self, other: Seen) {
  @twice |= other.twice | (@once & other.once)
  @once |= other.once
}

// How many parts to divide work on this many entries into, where each part needs its own tables.
pub fn part_count(size: Size) -> Size {
  if size < batch_words * 64 { 1 } else { 4 }
}

pub fn Selection.count(self) -> Int { count_bits(@words) }

simd fn count_bits(words: [u64]) -> Int { words.sum(word => Int(word.count_ones())) }

pub fn Selection.complement(self) -> Selection {
  var words = @words.map(word => ~word)
  if @size % 64 != 0 { words[@size / 64] &= (u64(1) << (@size % 64)) - 1 }
  Selection { size: @size, words }
}

pub inline fn Selection.each(self, visit: fn(Int)) {
  for number, word in @words { each_position(number, word, visit) }
}

// Drops the other items. If at most half are left, they move to a list of their own size.
pub fn Selection.keep_in<T: Plain>(self, edit items: List<T>, blank: T) {
  require items.size == @size

  var bounds: List<Int> = [0], count = 0
  for batch in @words.chunks(batch_words) {
    count += count_bits(batch)
    bounds.push(count)
  }

  if count > @size / 2 {
    @move_to_front(edit items)
    items.truncate(count)
    return
  }

  var kept = List.filled(count, blank)
  parallel.parts(edit kept, bounds, (batch, edit target) => {
    var filled = 0
    for number, word in @words.chunk_up_to(batch, batch_words) {
      each_position(batch * batch_words + number, word, position => {
        target[filled] = items[position]
        filled += 1
      })
    }
  })

  items = kept
}

fn Selection.move_to_front<T: Plain>(self, edit items: [T]) {
  var filled = 0
  @each(position => {
    items[filled] = items[position]
    filled += 1
  })
}
