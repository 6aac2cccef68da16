// Makes the chicks for a large shelf.
import bytes
import ../src/hatchling { Hatchling }
import ../src/shelf { Shelf }
import ./old_shelf

// These differ only in when they hatched. Two calls share the chicks whose numbers overlap.
pub fn chicks(first: Int, count: Size) -> List<Hatchling> {
  sample = bytes.try_decode<Shelf>(old_shelf.contents) else panic("the sample is a shelf")
  pattern = sample.hatchlings[0]
  List.filled_by(count, at => {
    Hatchling { ..pattern, hatched_at: pattern.hatched_at + 1s * (first + at) }
  })
}
