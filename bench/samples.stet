// Made-up names and web addresses, in which common words are far more frequent than rare ones.
import random { Rng }

pub type Kind = names | addresses

const onsets: List<Text> = [
  "", "b", "br", "c", "ch", "d", "f", "g", "h", "j", "k", "l", "m", "n", "p", "r", "s", "st", "t",
  "v", "w",
]

const rhymes: List<Text> = ["a", "e", "i", "o", "u", "an", "el", "er", "ia", "in", "on", "y"]
const endings: List<Text> = [".com", ".com", ".com", ".org", ".net", ".co.uk"]

// What names or addresses are made from. Each list begins with its commonest words.
pub type Source { kind: Kind, rng: Rng, firsts: List<Text>, seconds: List<Text> }

pub fn Source.new(kind: Kind) -> Source {
  var rng = random.new(1)
  (firsts, seconds) = match kind {
    :names => (
      List.filled_by(5000, _ => capitalized(word(edit rng, 2, 3))),
      List.filled_by(150_000, _ => capitalized(word(edit rng, 2, 5))),
    )
    :addresses => (
      List.filled_by(3000, _ => word(edit rng, 2, 5) + endings[rng.below(endings.size)]),
      List.filled_by(20_000, _ => word(edit rng, 2, 4)),
    )
  }

  Source { kind, rng, firsts, seconds }
}

fn word(edit rng: Rng, min_syllables: Int, max_syllables: Int) -> Text {
  var text = ""
  for _ in 0..min_syllables + rng.below(max_syllables - min_syllables + 1) {
    text.add(onsets[rng.below(onsets.size)])
    text.add(rhymes[rng.below(rhymes.size)])
  }

  text
}

fn capitalized(text: Str) -> Text { text[..1].upper_ascii() + text[1..] }

// Zipf's law, flattened a little at the top: rank r is drawn in proportion to 1 / (r + 4).
fn skewed_below(edit rng: Rng, count: Size) -> Int {
  (4.0 * (F64(count + 4) / 4.0).pow(rng.float()) - 4.0).to_int_clamped(0, count - 1)
}

// Appends the next name, of about 16 bytes, or the next address, of about 45.
pub fn Source.add_next(edit self, edit out: Text) {
  first = @firsts[skewed_below(edit @rng, @firsts.size)]
  second = @seconds[skewed_below(edit @rng, @seconds.size)]
  match @kind {
    :names => out.add("{first} {second}")
    :addresses => {
      page = @seconds[skewed_below(edit @rng, @seconds.size)]
      out.add("https://www.{first}/{second}/{page}")
      if @rng.chance(0.6) { out.add("-{@rng.below(10_000)}") }
    }
  }
}
