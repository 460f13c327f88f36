import ./clouds

test "a column of puffs is heaped into one cloud that's wider than it's tall" {
  column = List.filled_by(each(2, 3, 7, 20), i => Puff(2000, 600 + 60 * i, 100 + 10 * (i % 5)))
  cloud = heaped(column, 0.5, :hills)
  expect cloud.map(it => it.radius * 2) == column.map(it => it.radius)
  expect clouds.gather(cloud).size == 1
  expect spread(cloud.map(it => Int(it.center.x))) > spread(cloud.map(it => Int(it.center.y)))
}

fn spread(numbers: [Int]) -> Int { (numbers.max() else 0) - (numbers.min() else 0) }

test "shrinking never makes a speck" {
  expect heaped([Puff(900, 900, 60), Puff(900, 900, 30)], 0.5, :hills).map(it => it.radius)
    == [45, 30]
}
