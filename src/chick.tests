fn rested(take chick: Chick, ticks: Int, air: Size = 0) -> Chick {
  for _ in 0..ticks { chick.tick(air) }
  chick
}

test "a peck is hardest on the crest, and at full strength" {
  expect Chick { phase: crest_start }.force(:peck) == 16
  expect Chick { phase: crest_start, strength: 500 }.force(:peck) == 8
  expect Chick { phase: 0 }.force(:peck) == 4
}

test "strength returns as the crest begins, and more of it with more breath" {
  tired = Chick { strength: 100, phase: crest_start - 2 }
  expect rested(tired, 1, air: 9).strength == 100
  expect rested(tired, 2, air: 9).strength == 320
  expect rested(Chick { ..tired, breath: 104 }, 2).strength == 149
}

test "an effort needs its strength, and costs breath too" {
  var chick = Chick { strength: 450 }
  expect chick.can(:push)
  chick.spend(:push)
  expect chick.strength == 0 and chick.breath == 800 and not chick.can(:turn)
}

test "with no air a chick dozes, and wakes with some breath" {
  expect not rested(Chick.new(), 250).is_dozing()
  expect not rested(Chick.new(), 251).can(:peck)

  awake = rested(Chick.new(), 251 + doze_ticks)
  expect awake.can(:peck) and awake.breath == 210
}

test "fresh air keeps a chick awake" { expect rested(Chick.new(), 9999, air: 4).breath == full }
