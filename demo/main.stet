// Tidies a guest list, and shows what each change does to the blocks.
import packedstrings { PackedStrings }

fn show(title: Str, guests: PackedStrings) {
  names = guests.iter().map(name => name.utf8_lossy())
  blocks = guests.block_usage().map(block => "[{block.live_bytes} live, {block.dead_bytes} dead]")
  Console.print("{title}: {names.join("; ")}")
  Console.print("  {blocks.join(" ")}")
}

fn main() {
  // These blocks are tiny, so that there are several to look at. The default suits real data.
  var guests = PackedStrings(block_size: 48)
  for name in [
    "Dr. Margaret Hamilton",
    "Charles Babbage",
    "Ada",
    "Dr. Barbara Liskov",
    "A guest of Ada's",
  ] {
    guests.push(name)
  }

  show("Invited", guests)

  guests.set(1, "Alan Turing")
  guests.retain(name => not name.contains("guest"))
  for position in 0..guests.size() {
    if guests.starts_with(position, "Dr. ") { guests.narrow(position, 4, guests.size_at(position)) }
  }

  guests.sort()
  show("Tidied", guests)

  report = guests.repack(max_blocks: 1)
  show("Repacked the worst block, saving {report.reclaimed_bytes} bytes", guests)

  guests.repack_all()
  show("Repacked the rest", guests)
}
