import splitmix

test "a key is never before where the table says" (keys: List<u64>, repeated: List<u8>) {
  all = keys + repeated.map(key => u64(key))
  table = KeyTable(all)
  for position, key in all { expect table.earliest(key) <= position }
}

test "scattered keys are found where they first are, and others aren't" {
  keys = List.filled_by(70_000, position => splitmix.mix(u64(position % 50_000)))
  table = KeyTable(keys)
  for position, key in keys { expect table.earliest(key) == position % 50_000 }
  for other in 50_000..51_000 { expect table.earliest(splitmix.mix(u64(other))) == keys.size }
}

test "keys that crowd one slot are left out, and may then be anywhere" {
  table = KeyTable(List.filled_by(1000, position => u64(position)))
  expect table.earliest(max_probes - 1) == max_probes - 1 and table.earliest(max_probes) == 0
}

test "a table of no keys has none" { expect KeyTable([]).earliest(each(0, 7)) == 0 }
