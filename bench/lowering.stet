// Times lower-casing a column of ten million strings, by `lower_case` or by overwriting each with a
// lowered copy. A peak of memory never falls, so each way needs a run of its own.
import packedstrings { PackedStrings }
import ./memory { peak_megabytes }
import ./samples { Source }

const count = 10_000_000

type Data = names | sorted_names | lowered_names | shared_names | addresses | shared_addresses
type Way = lower_case | overwrite

fn make(data: Data) -> PackedStrings {
  var column = PackedStrings()
  var source = Source(if data is :addresses | :shared_addresses { :addresses } else { :names })
  for position in 0..count {
    var text = ""
    source.add_next(edit text)
    column.push(match data {
      :names | :sorted_names | :shared_names => text
      :lowered_names => text.lower_ascii()
      :addresses => text.upper_ascii()
      :shared_addresses => "HTTPS://WWW.SHOP.EXAMPLE/Items/{(position % 250_000).zero_pad(7)}"
    })
  }

  if data is :sorted_names { column.sort() }
  if data is :shared_names | :shared_addresses { column.share_repeats() }
  column
}

fn usage() -> u8 {
  Log.line("usage: lowering DATA WAY STEP, with one of {Data.all}, one of {Way.all}, and 1 or more")
  2
}

fn main() -> u8 {
  [data_name, way_name, step_text] = Env.args() else return usage()
  data = Data.from_name("{data_name}") else return usage()
  way = Way.from_name("{way_name}") else return usage()
  step = step_text.to_int() else return usage()
  if step < 1 { return usage() }

  var column = make(data)
  (peak, start) = (peak_megabytes(), Clock.monotonic())
  match way {
    :lower_case => {
      for position in 0..count by step { column.lower_case(position) }
    }
    :overwrite => {
      for position in 0..count by step { column.set(position, column.at(position).lower_ascii()) }
    }
  }

  (elapsed, dead) = (Clock.monotonic() - start, column.dead_bytes())
  column.repack_all()
  Console.print(
    "{elapsed.ms()} ms, {dead} dead bytes, {peak_megabytes() - peak} MB more with a repack"
  )
  0
}
