// Numbers the groups of equal strings.
import ./blocks { prefetch_distance }

// `numbers` has each position's group, and the others have an item for each group.
pub data Groups { numbers: List<Int>, first_positions: List<Int>, counts: List<Int> }

// Groups are numbered from 0 in order of first appearance, and each has its true count.
pub spec fn Groups.are_numbered_in_turn(self) -> Bool {
  @counts.size == @first_positions.size
    and (every position, number in @numbers {
      0 <= number < @counts.size and @first_positions[number] <= position
    })
    and every number, first in @first_positions {
      @numbers.get(first) == number
        and @counts[number] == @numbers.count_of(number)
        and every earlier in 0..number { @first_positions[earlier] < first }
    }
}

spec fn are_firsts(firsts: [Int]) -> Bool {
  every position, first in firsts { 0 <= first <= position and firsts[first] == first }
}

// `firsts` has, for each position, the first that has the same string.
pub fn number_groups(take firsts: List<Int>) -> Groups {
  spec given = old firsts

  claim result.numbers.size == given.size
  claim if are_firsts(given) {
    result.are_numbered_in_turn() and every position, number in result.numbers {
      result.first_positions[number] == given[position]
    }
  }

  var numbers = firsts, first_positions = List<Int>(), counts = List<Int>()
  var group_count = 0
  for position, first in numbers { group_count += Int(first == position) }
  first_positions.reserve_exact(group_count)
  counts.reserve_exact(group_count)

  for position in 0..numbers.size {
    invariant numbers.size == given.size, counts.size == first_positions.size
    invariant every later in position..numbers.size { numbers[later] == given[later] }
    invariant if are_firsts(given) {
      every done in 0..position {
        0 <= numbers[done] < counts.size and first_positions[numbers[done]] == given[done]
      }
    }

    invariant if are_firsts(given) {
      every number, begun in first_positions {
        0 <= begun < position
          and numbers[begun] == number
          and every earlier in 0..number { first_positions[earlier] < begun }
      }
    }

    invariant if are_firsts(given) {
      every number, count in counts { count == numbers[..position].count_of(number) }
    }

    if numbers.get(position + 2 * prefetch_distance) is some(later) { numbers.prefetch(later) }
    if numbers.get(position + prefetch_distance) is some(later) { counts.prefetch(numbers[later]) }
    first = numbers[position]
    if first == position {
      numbers[position] = counts.size
      first_positions.push(position)
      counts.push(1)
    } else {
      numbers[position] = numbers[first]
      counts[numbers[position]] += 1
    }
  }

  Groups { numbers, first_positions, counts }
}
