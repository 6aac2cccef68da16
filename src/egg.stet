// Which egg is meant. A kind and a number together always give the same shell.

pub table Kind | title: Str {
  hen          | "Hen"
  duck         | "Duck"
  goose        | "Goose"
}

pub data Egg { kind: Kind, seed: Int }

pub fn Egg.title(self) -> Text { "{@kind.title} egg {@seed}" }
