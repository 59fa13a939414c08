// Numbers the groups of equal strings.

// `numbers` has each position's group, and the others have an item for each group.
pub data Groups { numbers: List<Int>, first_positions: List<Int>, counts: List<Int> }

const prefetch_distance = 16

// `firsts` has, for each position, the first that has the same string.
pub fn number_groups(take firsts: List<Int>) -> Groups {
  var numbers = firsts, first_positions = List<Int>(), counts = List<Int>()
  var group_count = 0
  for position, first in numbers { group_count += Int(first == position) }
  first_positions.reserve_exact(group_count)
  counts.reserve_exact(group_count)

  for position in 0..numbers.size {
    if numbers.get(position + 2 * prefetch_distance) is some(later) { numbers.prefetch(later) }
    if numbers.get(position + prefetch_distance) is some(later) { counts.prefetch(numbers[later]) }
    first = numbers[position]
    if first == position {
      numbers[position] = counts.size
      first_positions.push(position)
      counts.push(1)
    } else {
      numbers[position] = numbers[first]
      counts[numbers[position]] += 1
    }
  }

  Groups { numbers, first_positions, counts }
}
