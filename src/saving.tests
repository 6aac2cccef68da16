// Saving and quitting are also tested in whole runs, in runs/.
import io
import system { FakeDisk, FakeLog }
import ./grid
import ./hatchling { Hatchling }
import ./players { hen }
import ./shelves { saved_chicks, shelf_of }

with Fs, Disk, FileInfo, FileControl = FakeDisk.new(), Log = FakeLog.new()

// These differ from the first in just one thing, so a shortcut in telling chicks apart loses one.
fn similar_chicks() -> List<Hatchling> {
  plain = players.hatchling(9s)
  var dented = copy plain
  _ = dented.shell.cut(grid.Spot { column: 35, row: 8 }, 1)
  [
    plain,
    dented,
    players.hatchling(8s),
    players.hatchling(9s, :duck),
    Hatchling { ..plain, seed: 1 },
    Hatchling { ..plain, hatched_at: plain.hatched_at + 1ms },
  ]
}

test "whatever shelf the file has become, a save adds just the chicks that it lacks, in order" {
  set_time_limit(120s)
  run_as_written()
  chicks = similar_chicks()
  earlier: List<Int> = each([], [4, 0, 2], [5, 3, 1, 0])
  var hatched = players.app_in(hen(1), earlier.map(at => chicks[at]))
  players.hatch_in(edit hatched)

  // The file has up to three chicks, in every order. They may include the new one, since a save
  // that seemed to fail may have worked.
  choices = chicks + hatched.shelf.hatchlings.last_items(1)
  for picks in 0..8 * 8 * 8 {
    in_file = shelf_of([picks / 64, picks / 8 % 8, picks % 8].filter_map(at => choices.get(at)))
    io.save("shelf", bytes.encode(in_file))
    var app = copy hatched, expected = copy in_file.hatchlings
    save("shelf", edit app)
    for hatchling in hatched.shelf.hatchlings { expected.push_unique(hatchling) }
    expect saved_chicks() == expected
  }
}
