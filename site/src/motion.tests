import ./picture

test "puffs swell in turn, and are sewn only once they're full" {
  (still, first, second) = (Puff(0, 0, 50), Puff(500, 0, 161), Puff(700, 0, 100))
  var playing = swelling([still], [first, second], [])
  expect playing.puffs() == [still, Puff(500, 0, 1)]

  // Halfway through its time, a puff is seven eighths grown.
  playing.advance(210.0)
  expect playing.moving()[0] == Puff(500, 0, 141)
  playing.advance(400.0)
  expect playing.puffs() == [still, first, second] and playing.sewn_share() == 0.0
  playing.advance(500.0)
  expect playing.sewn_share() == 0.5
}

test "a drift starts from the old picture, keeps every puff, and ends at the new one" {
  var work = picture.first_visit()
  before = copy work.puffs
  parting = work.unravel(before[0]) else panic("there's room")
  var playing = drifting(parting.others, parting.pieces)
  expect Set.of(playing.puffs()) == Set.of(before)
  for _ in 0..17 {
    playing.advance(100.0)
    expect playing.puffs().size == before.size
  }

  expect playing.puffs() == work.puffs
}
