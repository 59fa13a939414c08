// Times one call on a column of ten million strings, and says how far it raised the peak memory. A
// peak never falls, so each call needs a run of its own.
import packedstrings { PackedStrings }
import random
import ./memory { peak_megabytes }
import ./samples { Source }

const count = 10_000_000

type Data = names | addresses | log | equal | ends
type Call = sort | order_all | order | groups | matches_in | share_repeats

// The last three are addresses too: 250,000 in turn, just one, and all different at their ends.
fn make(data: Data) -> PackedStrings {
  var column = PackedStrings(), source = Source(if data is :names { :names } else { :addresses })
  for position in 0..count {
    var text = ""
    match data {
      :names | :addresses => source.add_next(edit text)
      :log => text = item(position % 250_000, digits: 6)
      :equal => text = item(0, digits: 6)
      :ends => text = item(position * 7_654_321 % count, digits: 7)
    }

    column.push(text)
  }

  column
}

fn item(number: Int, digits: Size) -> Text {
  "https://www.shop.example/items/{number.zero_pad(digits)}"
}

fn usage() -> u8 {
  Log.line("usage: column DATA CALL, with one of {Data.all} and one of {Call.all}")
  2
}

fn main() -> u8 {
  [data_name, call_name] = Env.args() else return usage()
  data = Data.from_name("{data_name}") else return usage()
  call = Call.from_name("{call_name}") else return usage()

  var column = make(data), rng = random.new(1)
  rows = List.filled_by(if call is :order { count } else { 0 }, _ => rng.below(count))
  other = if call is :matches_in { copy column } else { PackedStrings() }
  (peak, start) = (peak_megabytes(), Clock.monotonic())
  answer = match call {
    :sort => {
      column.sort()
      column.size_at(0)
    }
    :order_all => column.order_all()[0]

    // allow(slow-guard): checking the positions is part of what order costs.
    :order => column.order(rows, :descending)[0]
    :groups => column.groups().counts.size
    :matches_in => column.matches_in(other)[count - 1] else count
    :share_repeats => column.share_repeats()
  }

  elapsed = Clock.monotonic() - start
  Console.print("{elapsed.ms()} ms, {peak_megabytes() - peak} MB more, answer {answer}")
  0
}
