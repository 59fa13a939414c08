// Orders, counts and joins a small table, which has a vector for each of its columns.
import packedstrings { PackedStrings }

fn main() {
  names = PackedStrings.of(["Margaret Hamilton", "Ada", "Margaret Burbidge", "Alan", "Ada"])
  cities = PackedStrings.of(["Paris", "London", "Paris", "London", "Turin"])

  // By city, and within a city by name, from Z to A. The column that matters most comes last.
  for row in cities.order(names.order_all(:descending)) {
    Console.print("{cities.at(row).utf8_lossy()}: {names.at(row).utf8_lossy()}")
  }

  groups = cities.groups()
  for number, row in groups.first_positions {
    Console.print("{groups.counts[number]} in {cities.at(row).utf8_lossy()}")
  }

  capitals = PackedStrings.of(["London", "Paris", "Rome"])
  for row, capital in cities.matches_in(capitals) {
    if capital is none {
      Console.print("{cities.at(row).utf8_lossy()} isn't a capital")
    }
  }
}
