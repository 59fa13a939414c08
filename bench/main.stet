// Times the vector on made-up names, or a plain List<Text> on the same ones. The two print the same
// checksum. Each gets a run of its own, so that its peak memory can be seen.
import packedstrings { PackedStrings }
import random { Rng }
import unix

const default_count = 10_000_000

const syllables: List<Text> = [
  "al", "an", "bel", "chri", "da", "el", "fer", "gar", "han", "is", "jo", "ka", "li", "mar", "ni",
  "o", "pe", "ro", "son", "ti", "ul", "ver", "wil", "ya",
]

// Writes a given name and a family name, which come to about 17 bytes.
fn make_name(edit name: Text, edit rng: Rng) {
  name.clear()
  for _ in 0..2 + rng.below(2) { name.add(syllables[rng.below(syllables.size)]) }
  name.push(' ')
  for _ in 0..3 + rng.below(4) { name.add(syllables[rng.below(syllables.size)]) }
}

fn mix(checksum: u64, name: [u8]) -> u64 {
  (checksum +% name.load_le64_padded() +% u64(name.size)) *% 0x9e37_79b9_7f4a_7c15
}

fn timed<E>(label: Str, work: fn() fails E) fails E {
  start = Clock.monotonic()
  work()
  elapsed = Clock.monotonic() - start
  peak = if Process.resource_usage() is :ok(_, _, bytes) {
    "{bytes / 1_000_000} MB"
  } else {
    "unknown"
  }

  Console.print("{label.pad_end(20)}{"{elapsed.ms()}".pad_start(6)} ms   peak {peak}")
}

fn time_packed(count: Size) -> u64 {
  var names = PackedStrings(), rng = random.new(1), name = "", checksum: u64 = 0
  timed("make and push", () => {
    for _ in 0..count {
      make_name(edit name, edit rng)
      names.push(name)
    }
  })

  timed("find, 10 times", () => {
    for _ in 0..10 {
      make_name(edit name, edit rng)
      if names.find(name) is some(position) { checksum += u64(position) }
    }
  })

  timed("overwrite a tenth", () => {
    for _ in 0..count / 10 {
      make_name(edit name, edit rng)
      names.set(rng.below(count), name)
    }
  })

  timed("narrow each", () => {
    for position in 0..count { names.narrow(position, 1, names.size_at(position)) }
  })

  timed("sort", () => names.sort())
  timed("filter out half", () => names.retain(string => string.size % 2 == 0))
  timed("repack", () => { names.repack_all() })
  timed("push substrings", () => {
    for position in 0..names.size() { names.push_substring(position, 1, names.size_at(position)) }
  })

  timed("read each", () => {
    for string in names.iter() { checksum = mix(checksum, string) }
  })

  checksum
}

fn time_plain(count: Size) -> u64 {
  var names = List<Text>(), rng = random.new(1), name = "", checksum: u64 = 0
  timed("make and push", () => {
    for _ in 0..count {
      make_name(edit name, edit rng)
      names.push(name)
    }
  })

  timed("find, 10 times", () => {
    for _ in 0..10 {
      make_name(edit name, edit rng)
      if names.find(name) is some(position) { checksum += u64(position) }
    }
  })

  timed("overwrite a tenth", () => {
    for _ in 0..count / 10 {
      make_name(edit name, edit rng)
      names[rng.below(count)] = name
    }
  })

  timed("narrow each", () => {
    for edit string in names { string = copy string[1..] }
  })

  timed("sort", () => names.sort())
  timed("filter out half", () => names.retain(string => string.size % 2 == 0))
  timed("push substrings", () => {
    for position in 0..names.size { names.push(names[position][1..]) }
  })

  timed("read each", () => {
    for string in names { checksum = mix(checksum, string) }
  })

  checksum
}

fn usage() -> u8 {
  Log.line("usage: bench packed|plain [COUNT]")
  2
}

fn main() -> u8 {
  args = Env.args()
  if not 1 <= args.size <= 2 { return usage() }
  number = if args.size == 2 { args[1].to_int() else return usage() } else { default_count }
  count = Size.of(number) else return usage()
  checksum = match args[0] {
    "packed" => time_packed(count)
    "plain" => time_plain(count)
    else => return usage()
  }

  Console.print("checksum {checksum}")
  0
}
