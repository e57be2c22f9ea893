test "the least and the most come from different mixes" {
  least = Table([2, 5], [1, 3], :least, 10)
  most = Table([2, 5], [1, 3], :most, 10)
  expect least.gain(10) == 5 and least.mix(10) == [0, 0, 0, 0, 0]
  expect most.gain(10) == 6 and most.mix(10) == [1, 1]
}

test "a cost that no mix has gains nothing, and the empty mix gains 0" {
  table = Table([2, 5], [1, 3], each(Goal.all), 10)
  expect table.gain(3) is none
  expect table.gain(0) == 0 and table.mix(0) == []
}

test "a mix is found where taking the costliest item first would fail" {
  expect Table([2, 5], [2, 5], :most, 6).mix(6) == [0, 0, 0]
}

test "a tie goes to the costlier items" {
  expect Table([1, 4], [1, 4], each(Goal.all), 9).mix(9) == [1, 1, 0]
}
