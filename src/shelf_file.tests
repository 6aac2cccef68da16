import system { FakeDisk, FakeLog }
import tasks
import ./egg { Egg, Kind }
import ./game { Game }
import ./grid { Row, columns }
import ./players { Habits, hatchling }
import ./shell
import ./shelves { saved_chicks, saved_times, shelf_of }

with Fs, Disk, FileInfo, FileControl = FakeDisk.new(), Log = FakeLog.new()

test "a shell breaks along its weakest ring, and is the same when it's read back" {
  var game = Game.new(Egg { kind: each(Kind.all), seed: each(3, 10) })
  players.play(edit game, Habits {})
  hatched = Hatchling.of(game, Moment.epoch())
  for column, row in hatched.rim { expect game.weakest.spots.has(grid.Spot { column, row }) }
  expect game.weakest.spots.all(spot => spot.row <= hatched.rim[spot.column])

  save("shelf", [hatched])
  expect saved_chicks() == [hatched]
}

test "a chick that's saved twice is on the shelf once" {
  expect open("shelf").hatchlings.is_empty()
  for time in [30s, 20s, 30s] { save("shelf", [hatchling(time)]) }
  expect saved_times() == [30s, 20s]
}

test "a file that isn't a shelf is left alone" {
  Fs.files["shelf"] = copy "shopping list".bytes
  expect open("shelf") fails Refusal { problem: :cannot_read(:damaged), .. }
  expect save("shelf", [hatchling(9s)]) fails FileProblem.damaged
  expect Fs.files["shelf"] == "shopping list"
}

test "a file that's cut short isn't taken for a shelf with fewer chicks" {
  for time in [30s, 20s] { save("shelf", [hatchling(time)]) }
  whole = io.read("shelf")
  for size in 0..whole.size { expect decode(whole[..size]) fails FileProblem.damaged }
}

// These are saved as a Shelf is, but none of its rules hold for them.
data LooseShell { cells: [[shell.Cell; grid.rows]; columns], pores: List<grid.Spot> }

data LooseHatchling {
  kind: Kind,
  seed: Int,
  time: Duration,
  hatched_at: Moment,
  shell: LooseShell,
  rim: [Row; columns],
}

data LooseShelf { hatchlings: List<LooseHatchling> }
LooseShelf is bytes.Bytes

test "a file is refused if a goose has a hole that's in no pore, or another kind has pores" {
  goose_shelf = shelf_of([hatchling(9s, :goose)])
  var loose = bytes.try_decode<LooseShelf>(bytes.encode(goose_shelf)) else panic("it's a shelf")
  edit chick = loose.hatchlings[0]
  pore = chick.shell.pores[0]
  hole = shell.Cell { thickness: 4, uncut: 0, has_hole: true }
  chick.shell.cells[pore.column][pore.row] = hole
  expect decode(bytes.encode(loose)).hatchlings[0].shell.holes() == [pore]

  edit damaged = loose.hatchlings[0]
  match each(0..3) {
    0 => damaged.shell.cells[pore.column][4] = hole
    1 => damaged.shell.pores.clear()
    else => damaged.kind = :hen
  }

  expect decode(bytes.encode(loose)) fails FileProblem.damaged
}

test "a save keeps both copies of a chick that's in the file twice" {
  var loose =
    bytes.try_decode<LooseShelf>(bytes.encode(shelf_of([hatchling(9s)]))) else panic("it's a shelf")
  loose.hatchlings += copy loose.hatchlings
  io.save("shelf", bytes.encode(loose))
  save("shelf", [hatchling(9s), hatchling(8s)])
  expect saved_times() == [9s, 9s, 8s]
}

test "a shelf that can't be opened isn't taken for an empty one" {
  save("shelf", [hatchling(30s)])
  Fs.denied = ["shelf"]
  expect open("shelf") fails Refusal { problem: :cannot_read(:io_error(:denied)), .. }
}

test "whichever call fails, a save loses no chick, and it succeeds only if the new one is safe" {
  save("shelf", [hatchling(30s)])
  Fs.failing_calls = [each(0..40)]
  var is_saved = true
  save("shelf", [hatchling(20s)]) catch _ { is_saved = false }
  Fs.failing_calls = []
  if not is_saved { save("shelf", [hatchling(20s)]) }
  Disk.restart(each(0..3))
  expect saved_times() == [30s, 20s]
}

test "games that save at the same time all keep their chicks" {
  run_as_written()
  _ = tasks.map([10s, 20s, 30s], time => save("shelf", [hatchling(time)]))
  expect saved_times().sorted() == [10s, 20s, 30s]
}

test "a power cut during a save loses no earlier chick" {
  save("shelf", [hatchling(30s)])
  Disk.power_loss_after = each(0..10)
  save("shelf", [hatchling(20s)]) catch _ {}
  Disk.restart(each(0..10))
  expect saved_times() == [30s] or saved_times() == [30s, 20s]
}

test "games that start while another saves on a new shelf all start, and its chick is kept" {
  simulate(only: [], () => {
    _ = tasks.all(() => open("shelf"), () => save("shelf", [hatchling(9s)]), () => open("shelf"))
  })

  expect saved_times() == [9s]
}

test "whichever call fails, opening loses no chick, and succeeds only with what the file holds" {
  times: List<Duration> = each([], [30s])
  for time in times { save("shelf", [hatchling(time)]) }
  Fs.failing_calls = [each(0..40)]
  opened: Shelf? = open("shelf") catch _ { none }
  Fs.failing_calls = []
  if opened is some(shelf) { expect shelf == load("shelf") }
  _ = open("shelf")
  expect saved_times() == times
}

test "a power cut while a new shelf is made doesn't leave a damaged one" {
  Disk.power_loss_after = each(0..10)
  _ = open("shelf") catch _ { Shelf.new() }
  Disk.restart(each(0..10))
  expect open("shelf").hatchlings.is_empty()
}

test "a shelf on a read-only disk is read-only, but not one on a disk that's full or failing" {
  save("shelf", [hatchling(30s)])
  reason = each(system.FsError.all)
  Disk.draft.answer_next(:failed(reason))
  expect is_read_only("shelf") == (reason is :denied | :read_only)
}

test "looking to see if a shelf is read-only doesn't get in the way of another copy's save" {
  save("shelf", [hatchling(30s)])
  simulate(only: [], () => {
    (first, _, second) = tasks.all(
      () => is_read_only("shelf"),
      () => save("shelf", [hatchling(9s)]),
      () => is_read_only("shelf"),
    )
    expect not first and not second
  })

  expect saved_times() == [30s, 9s] and io.list_names(".") == ["shelf"]
}

test "a power cut while a shelf is looked at loses no chick" {
  save("shelf", [hatchling(30s)])
  Disk.power_loss_after = each(0..4)
  _ = is_read_only("shelf")
  Disk.restart(each(0..10))
  expect saved_times() == [30s]
}
