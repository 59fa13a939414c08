// A bit for each byte of some blocks, which a census sets for each string that it finds there.
//
// Long strings may overlap many times over. So where one fills a page, it only sets a bit for that
// page, and the page's own bits are set once, at the end.
import ./selection { is_set }

const page_words = 64
const page_size = 64 * page_words

pub type Marks { words: List<u64>, full_pages: List<u64> }
  where words.size <= 64 * page_words * full_pages.size

pub spec fn Marks.bits(self) -> [u64] {
  opaque

  claim result.size == @words.size
  claim every at in 0..64 * result.size {
    is_set(result, at) == (is_set(@words, at) or is_set(@full_pages, at / page_size))
  }

  range_list(0, @words.size).map(number => {
    if is_set(@full_pages, number / page_words) { u64.max_value() } else { @words[number] }
  })
}

// It has room for `word_count` words of marks, and a spare one.
pub fn Marks.new(word_count: Size) -> Marks {
  claim result.bits().size == word_count + 1, every word in result.bits() { word == 0 }

  Marks {
    words: List.filled(word_count + 1, u64(0)),
    full_pages: List.filled(word_count / page_words / 64 + 2, u64(0)),
  }
}

pub inline fn Marks.add(edit self, start: Size, size: Size) {
  claim gains(@bits(), (old self).bits(), start, size)

  if size < 2 * page_size { set_bits(edit @words, start, size) } else { @add_long(start, size) }
}

fn Marks.add_long(edit self, start: Size, size: Size) {
  require size >= page_size

  claim gains(@bits(), (old self).bits(), start, size)

  end = start + size
  (first, after) = (start.ceil_div(page_size), end / page_size)
  set_bits(edit @words, start, first * page_size - start)
  set_bits(edit @full_pages, first, after - first)
  set_bits(edit @words, after * page_size, end - after * page_size)
}

pub fn Marks.into_words(take self) -> List<u64> {
  claim result == (old self).bits()

  var words = take @words
  for page in 0..words.size.ceil_div(page_words) {
    if ((@full_pages[page / 64] >> (page % 64)) & 1) == 0 { continue }
    words[page * page_words..min((page + 1) * page_words, words.size)].fill(u64.max_value())
  }

  words
}

// The bits that are set are those that were before, and those in this range.
pub spec fn gains(words: [u64], before: [u64], start: Int, size: Int) -> Bool {
  words.size == before.size and every at in 0..64 * words.size {
    is_set(words, at) == (is_set(before, at) or start <= at < start + size)
  }
}

// Sets a range of bits. There has to be a spare word after it.
inline fn set_bits(edit words: [u64], start: Size, size: Size) {
  claim gains(words, old words, start, size)

  var number = start / 64, left: Int = size
  shift = start % 64
  while left > 0 {
    invariant left <= size, 64 * number + shift == start + size - left
    invariant every at in 0..64 * words.size {
      is_set(words, at) == (is_set(old words, at) or start <= at < start + size - max(left, 0))
    }

    (low, high) = bits_across(shift, min(left, 64))
    words[number] |= low
    words[number + 1] |= high
    number += 1
    left -= 64
  }
}

// Two words that have `count` bits set, from bit `shift` of the first on.
inline fn bits_across(shift: Int, count: Int) -> (u64, u64) {
  require 0 <= shift < 64, 0 < count <= 64

  claim every k in 0..64 { has_bit(result.0, k) == (shift <= k < shift + count) }
  claim every k in 0..64 { has_bit(result.1, k) == (k + 64 < shift + count) }

  bits = u64.max_value() >> (64 - count)
  (bits <<% shift, bits >> 1 >> (63 - shift))
}
