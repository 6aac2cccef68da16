// The medals that a hatching time can earn.
import ./egg { Kind }

// The best is first.
pub type Medal = gold | silver | bronze

pub table limit(kind: Kind, medal: Medal) -> Duration {
  :hen or :duck | :gold   => 18s
  :hen or :duck | :silver => 25s
  :hen or :duck | :bronze => 35s
  :goose        | :gold   => 35s
  :goose        | :silver => 45s
  :goose        | :bronze => 60s
}

// Returns the best medal whose limit this time is strictly under.
pub fn earned(kind: Kind, time: Duration) -> Medal? {
  claim every medal: Medal { is_as_good(result, medal) == (time < limit(kind, medal)) }

  Medal.all.first_where(medal => time < limit(kind, medal))
}

spec fn is_as_good(earned: Medal?, other: Medal) -> Bool {
  earned is some(medal) and Int(medal) <= Int(other)
}

// A quicker chick never gets a worse medal.
claim every kind: Kind, quick: Duration, slow: Duration {
  if quick <= slow and earned(kind, slow) is some(medal) { is_as_good(earned(kind, quick), medal) }
}

// The limit that a chick is shown is one that it missed, and beating it would earn a better medal.
claim every kind: Kind, time: Duration {
  if next_better(earned(kind, time)) is some(next) {
    time >= limit(kind, next)
  } else {
    earned(kind, time) == :gold
  }
}

pub table next_better(medal: Medal?) -> Medal? {
  none          => :bronze
  some(:bronze) => :silver
  some(:silver) => :gold
  some(:gold)   => none
}

test "a time has to be strictly under a limit" {
  (kind, gold, silver, bronze) =
    each((Kind.hen, 18s, 25s, 35s), (Kind.duck, 18s, 25s, 35s), (Kind.goose, 35s, 45s, 60s))
  expect earned(kind, 0s) == :gold
  expect earned(kind, gold - 50ms) == :gold and earned(kind, gold) == :silver
  expect earned(kind, silver - 50ms) == :silver and earned(kind, silver) == :bronze
  expect earned(kind, bronze - 50ms) == :bronze and earned(kind, bronze) is none
  expect earned(kind, 9999h) is none
}
