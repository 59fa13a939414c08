test "a byte dies with its last reference" {
  var shares = Shares()  // One string has the bytes 0..100.
  shares.add(10, 40)
  shares.add(30, 60)
  expect shares.remove(0, 100) == 50
  expect shares.remove(10, 40) == 20
  expect shares.remove(30, 60) == 30
}

test "many references to the same bytes take no more room than one" {
  var shares = Shares()
  for _ in 0..1000 { shares.add(10, 40) }
  expect shares.pages[0].uneven.stretches.size == 2
}

test "a stretch of unshared bytes ends at the next shared one, or with its page" {
  var shares = Shares()
  shares.add(10, 40)
  shares.add(8000, 13_000)
  expect [0, 9, 10, 39, 40].map(start => shares.unshared_until(start)) == [10, 10, 10, 39, 4096]
  expect [4096, 9000, 12_999].map(start => shares.unshared_until(start)) == [8000, 9000, 12_999]
  expect shares.unshared_until(16_384) == Int.max_value()
}

// Ranges begin and end only at these offsets, which crowd around the edges of pages. So the bytes
// between two neighbors, called a cell here, always have the same count.
const edges = [0, 1, 20, 4095, 4096, 4097, 6000, 8192, 16_383, 16_384]

type Edge = Int where 0 <= it < edges.size
type Step = add(Edge, Edge) | remove(u8)

// Drops a reference to each of some cells, and returns how many bytes died.
fn drop_cells(edit counts: [Int], first: Int, after: Int) -> Int {
  var died = 0
  for cell in first..after {
    counts[cell] -= 1
    if counts[cell] == 0 { died += edges[cell + 1] - edges[cell] }
  }

  died
}

test "it agrees with a plain count for each cell" (steps: List<Step>) {
  var shares = Shares(), counts = List.filled(edges.size - 1, 1)
  var held: List<(Int, Int)> = [(0, counts.size)]
  for step in steps {
    match step {
      :add(a, b) => {
        (first, after) = (min(a, b), max(a, b))
        if first == after or counts[first..after].has(0) { continue }
        shares.add(edges[first], edges[after])
        for edit count in counts[first..after] { count += 1 }
        held.push((first, after))
      }
      :remove(pick) => if held.size > 1 {
        (first, after) = held.remove(pick % held.size)
        expect shares.remove(edges[first], edges[after]) == drop_cells(edit counts, first, after)
      }
    }
  }

  for (first, after) in held {
    expect shares.remove(edges[first], edges[after]) == drop_cells(edit counts, first, after)
  }

  expect shares.pages.all(page => page == Page {})
}
