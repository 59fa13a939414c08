fn PackedStrings.texts(self) -> List<Text> { @iter().map(string => string.utf8_lossy()) }

test "an empty vector has nothing to read" {
  names = PackedStrings()
  expect names.is_empty() and names.size() == 0 and names.iter().count() == 0
  expect names.get(each(-1, 0, 1)) is none
}

test "short and long strings read back" {
  names = PackedStrings.of(["", "Ada", "Ada Lovelace", "Charles Babbage", "Zoë"])
  expect names.texts() == ["", "Ada", "Ada Lovelace", "Charles Babbage", "Zoë"]
  expect names.size_at(3) == 15 and names.size_at(4) == 4
  expect names.entries.map(stored => stored.is_inline()) == [true, true, true, false, true]
}

test "strings of every size around a block's read back" {
  var vector = PackedStrings(each(1, 13, 27, 40))
  strings = List.filled_by(50, size => List.filled_by(size, i => u8.wrap(size * 37 + i * 51)))
  for string in strings { vector.push(string) }
  for position, string in strings { expect vector.at(position) == string }
}
