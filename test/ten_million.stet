// Runs the vector at the size that SPEC.md speaks of, on two awkward kinds of data and on logs.
import packedstrings { PackedStrings }
import ./support/checks { ensure }
import ./support/versions { spread, versions }

const count = 10_000_000

// As the position goes through 0..count, so does this, in a scattered order.
fn scattered(position: Int) -> Int { position * 7_654_321 % count }

fn address(number: Int) -> Text { "https://example.com/{number.zero_pad(7)}" }

// Every string has the same prefix, so the entries settle nothing.
fn sort_addresses() {
  var addresses = PackedStrings()
  for position in 0..count { addresses.push(address(scattered(position))) }
  addresses.sort()
  addresses.retain_by_mask(List.filled_by(count, position => position % 2 == 0))
  half = count / 2 * address(0).size
  ensure(addresses.size() == count / 2 and addresses.dead_bytes() == half, "half are dropped")

  addresses.repack_all()
  ensure(addresses.dead_bytes() == 0 and addresses.live_bytes() == half, "only live bytes stay")
  for position in 0..addresses.size() {
    ensure(addresses.at(position) == address(position * 2).bytes, "addresses read back in order")
  }
}

// Every string is a window on one large text, and overlaps the next.
fn share_one_text() {
  text = List.filled_by(count * 10 + 1000, at => u8(at % 251))
  var windows = PackedStrings()
  windows.push(text)
  for position in 0..count {
    start = scattered(position) * 10
    windows.push_substring(0, start, start + 15)
  }

  windows.remove(0)
  ensure(windows.dead_bytes() == 995, "only the end of the text is dead")

  windows.repack_all()
  ensure(windows.dead_bytes() == 0 and windows.live_bytes() == count * 10 + 5, "overlaps are kept")
  for position in 0..count {
    start = scattered(position) * 10
    ensure(windows.at(position) == text[start..start + 15], "windows read back")
  }

  windows.truncate(0)
  ensure(windows.block_usage().is_empty(), "the block goes with its last window")
}

const item_count = 250_000

fn item(number: Int) -> Text { "https://www.shop.example/items/{number.zero_pad(6)}" }

// Each address is in the log 40 times, and they only differ near their ends.
fn tabulate_a_log() {
  var log = PackedStrings()
  for position in 0..count { log.push(item(position % item_count)) }
  firsts = List.filled_by(count, position => position % item_count)
  groups = log.groups()
  ensure(groups.numbers == firsts, "equal addresses have one group")
  ensure(groups.first_positions == firsts[..item_count], "each group begins with its first")
  ensure(groups.counts == List.filled(item_count, 40), "groups are counted")
  ensure(log.matches_in(log) == firsts.map(first => some(first)), "a match is the first")

  rising = List.filled_by(count, rank => rank / 40 + rank % 40 * item_count)
  falling = List.filled_by(count, rank => item_count - 1 - rank / 40 + rank % 40 * item_count)
  ensure(log.order_all() == rising, "ties ascend in their order")
  ensure(log.order_all(:descending) == falling, "ties descend in their order")

  var sorted = copy log
  ensure(log.share_repeats() == 360_750_000 and log.live_bytes() == 9_250_000, "one copy is left")
  for position, first in firsts {
    ensure(log.at(position) == item(first).bytes, "the log reads back")
  }

  sorted.sort()
  sorted.share_repeats()
  sorted.repack_all()
  ensure(sorted.live_bytes() == 9_250_000 and sorted.dead_bytes() == 0, "a repack keeps one copy")
  ensure(sorted.lower_bound(item(7)) == 280, "it can still be searched")
}

fn loud_item(number: Int) -> Text { "HTTPS://WWW.SHOP.EXAMPLE/Items/{number.zero_pad(7)}" }

fn lower_every_second() {
  var items = PackedStrings()
  for position in 0..count { items.push(loud_item(position)) }
  before = items.block_usage()
  ensure(items.live_bytes() == 380_000_000 and items.dead_bytes() == 0, "all bytes start live")

  for position in 0..count by 2 { ensure(items.lower_case(position), "each has capitals") }
  ensure(items.live_bytes() == 380_000_000 and items.dead_bytes() == 0, "all bytes stay live")
  ensure(items.block_usage() == before, "the blocks are the same")
  for position in 0..count by 2 {
    lowered = "https://www.shop.example/items/{position.zero_pad(7)}"
    ensure(items.at(position) == lowered.bytes, "even positions are lowered")
    ensure(items.at(position + 1) == loud_item(position + 1).bytes, "odd ones aren't")
  }
}

fn lower_a_shared_log() {
  var log = PackedStrings()
  for position in 0..count { log.push(loud_item(position % item_count)) }
  log.share_repeats()
  ensure(log.live_bytes() == 9_500_000, "one copy of each is left")

  for position in 0..count { ensure(log.lower_case(position), "each has capitals") }
  ensure(log.live_bytes() <= 19_000_000, "the live bytes at most double")
  for position in 0..count {
    lowered = "https://www.shop.example/items/{(position % item_count).zero_pad(7)}"
    ensure(log.at(position) == lowered.bytes, "each is lowered")
  }
}

fn lower_shared_documents() {
  (loud, lowered) = (versions(2, 200_000, 66_666, 'B'), versions(2, 200_000, 66_666, 'b'))
  var rows = spread(copy loud, 10_000)
  rows.lower_case(0)
  ensure(rows.at(0) == lowered.at(0) and rows.at(2) == loud.at(0), "just one is lowered")
  ensure(rows.live_bytes() == 600_000, "it gets a copy")
  rows.lower_case(2)
  ensure(rows.live_bytes() == 600_000, "the next uses that copy")

  for row in 0..10_000 { rows.lower_case(row) }
  for _ in 0..2 {
    ensure(rows.live_bytes() <= 800_000, "the live bytes at most double")
    for row in 0..10_000 {
      ensure(rows.at(row) == lowered.at(row % 2), "each is lowered")
    }

    rows.repack_all()
  }
}

fn main() {
  sort_addresses()
  share_one_text()
  tabulate_a_log()
  lower_every_second()
  lower_a_shared_log()
  lower_shared_documents()
}
