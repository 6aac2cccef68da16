// Merges the chicks that the game shows into those of the shelf's file.
import ./hatchling { Hatchling }

// The earlier chicks keep their places, and are followed by just those of `shown` that they lack,
// each once, and in the order shown.
pub spec fn merges(earlier: [Hatchling], shown: [Hatchling], after: [Hatchling]) -> Bool {
  after.starts_with(earlier)
    and (every hatchling in shown { after.has(hatchling) })
    and every i in earlier.size..after.size {
      not after[..i].has(after[i]) and any at, hatchling in shown {
        hatchling == after[i] and every sooner in shown[..at] { after[..i].has(sooner) }
      }
    }
}

pub fn add_missing(edit chicks: List<Hatchling>, shown: [Hatchling]) {
  claim merges(old chicks, shown, chicks)

  var places = Map<Tag, Size>()
  for at, hatchling in chicks {
    invariant is_index_of(places, chicks[..at])

    places[tag(hatchling)] = at
  }

  for done, hatchling in shown {
    invariant merges(old chicks, shown[..done], chicks)
    invariant is_index_of(places, chicks)

    is_here =
      places.get(tag(hatchling)) is some(at) and (chicks[at] == hatchling or chicks.has(hatchling))
    if not is_here {
      places[tag(hatchling)] = chicks.size
      chicks.push(hatchling)
    }
  }
}

// Two chicks hardly ever share a tag, so it finds one on a large shelf without a search, and is far
// quicker to hash than a shell.
type Tag = (Moment, Int, Duration)

fn tag(hatchling: Hatchling) -> Tag { (hatchling.hatched_at, hatchling.seed, hatchling.time) }

spec fn is_index_of(places: Map<Tag, Size>, hatchlings: [Hatchling]) -> Bool {
  (every _, at in places { at < hatchlings.size })
    and every hatchling in hatchlings { places.has(tag(hatchling)) }
}
