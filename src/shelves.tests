// Makes shelves for tests, and reads saved ones back.
import ./hatchling { Hatchling }
import ./shelf { Shelf }
import ./shelf_file

pub fn shelf_of(hatchlings: [Hatchling]) -> Shelf {
  var made = Shelf.new()
  for hatchling in hatchlings { made.add(hatchling) }
  made
}

pub fn saved_chicks(path: Path = "shelf") -> List<Hatchling> { shelf_file.load(path).hatchlings }

pub fn saved_times(path: Path = "shelf") -> List<Duration> {
  saved_chicks(path).map(hatchling => hatchling.time)
}
