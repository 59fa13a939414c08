// A user's program whose own claims rest on the package's. ../importer.sh proves it.
import packedstrings { PackedStrings }

fn tidy(edit vector: PackedStrings) {
  claim if (old vector).is_sound() { vector.strings() == (old vector).strings() }

  vector.repack_all()
}

fn main() {
  var names = PackedStrings.of(["Dr. Margaret Hamilton", "Charles Babbage", "Ada"])
  tidy(edit names)
}
