// Ranges begin and end only at these offsets, which crowd around the edges of words and pages.
const edges = [0, 1, 63, 64, 4095, 4096, 4097, 8191, 8192, 12_288, 12_289, 262_144, 270_336]

type Edge = Int where 0 <= it < edges.size
type Ranges = List<(Edge, Edge)> where it.size <= 4

test "just the bytes in some range are marked" (ranges: Ranges) {
  var marks = Marks(edges[edges.size - 1] / 64), is_marked = List.filled(edges.size - 1, false)
  for (a, b) in ranges {
    marks.add(edges[min(a, b)], (edges[a] - edges[b]).abs())
    is_marked[min(a, b)..max(a, b)].fill(true)
  }

  words = marks.into_words()
  var total = 0
  for cell, is_in in is_marked {
    if is_in { total += edges[cell + 1] - edges[cell] }
    for at in [edges[cell], edges[cell + 1] - 1] {
      expect (((words[at / 64] >> (at % 64)) & 1) == 1) == is_in
    }
  }

  expect words.sum(word => word.count_ones()) == total
}
