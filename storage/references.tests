test "spans are bundled by block and ordered by offset, however large those are" {
  top = each(u32(9), u32.max_value())
  places: List<(u32, u32)> = [(top, top - 1), (0, 5), (top, 0), (0, 2)]
  spans = places.map(((block, offset)) => Span { block, offset, size: 1 })
  bundles = bundle_by_block(spans)
  indexes = List.filled_by(bundles.count(), k => bundles.at(k).map(member => Int(member.index)))
  expect indexes == [[3, 1], [2, 0]]
}
