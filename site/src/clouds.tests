fn sizes(puffs: [Puff]) -> List<Int> { gather(puffs).map(cloud => cloud.puffs.size) }

test "an empty sky has no clouds" { expect gather([]).is_empty() }

test "puffs that only touch stay separate, and one unit closer they merge" {
  expect sizes([Puff(0, 0, 200), Puff(300, 400, 300)]) == [1, 1]
  expect sizes([Puff(0, 0, 200), Puff(300, 399, 300)]) == [2]
}

test "a later puff joins the two clouds that it bridges" {
  apart: List<Puff> = [Puff(0, 0, 100), Puff(900, 0, 100), Puff(300, 0, 100)]
  expect sizes(apart) == [1, 1, 1]
  expect sizes(apart + [Puff(150, 0, 100)]) == [3, 1]
}

test "twin puffs, and a puff inside another, share a cloud" {
  expect sizes([Puff(0, 0, 100), Puff(0, 0, 100), Puff(10, 0, 5)]) == [3]
}
