// The medals that a hatching time can earn.
import ./egg { Kind }

// The best is first.
pub type Medal = gold | silver | bronze

pub table limit(kind: Kind, medal: Medal) -> Duration {
  :hen or :duck | :gold   => 18s
  :hen or :duck | :silver => 25s
  :hen or :duck | :bronze => 35s
  :goose        | :gold   => 35s
  :goose        | :silver => 45s
  :goose        | :bronze => 60s
}

// Returns the best medal whose limit this time is strictly under.
pub fn earned(kind: Kind, time: Duration) -> Medal? {
  Medal.all.first_where(medal => time < limit(kind, medal))
}

pub table next_better(medal: Medal?) -> Medal? {
  none          => :bronze
  some(:bronze) => :silver
  some(:silver) => :gold
  some(:gold)   => none
}

test "a time has to be strictly under a limit" {
  (kind, gold, silver, bronze) =
    each((Kind.hen, 18s, 25s, 35s), (Kind.duck, 18s, 25s, 35s), (Kind.goose, 35s, 45s, 60s))
  expect earned(kind, 0s) == :gold
  expect earned(kind, gold - 50ms) == :gold and earned(kind, gold) == :silver
  expect earned(kind, silver - 50ms) == :silver and earned(kind, silver) == :bronze
  expect earned(kind, bronze - 50ms) == :bronze and earned(kind, bronze) is none
  expect earned(kind, 9999h) is none
}
