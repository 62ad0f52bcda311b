fn at(boundary: Boundary, remainder: Size) -> Alignment { Alignment { boundary, remainder } }

test "a header that's added or stripped moves the alignment" {
  expect at(4, 0).before(14) == at(4, 2)
  expect at(8, 0).before(-14) == at(8, 2)
  expect anywhere.before(3) == anywhere
}

test "the stricter of two alignments wins, unless they conflict" {
  expect at(4, 2).both(at(16, 6)) == at(16, 6)
  expect at(16, 6).both(at(4, 2)) == at(16, 6)
  expect at(16, 6).both(at(4, 0)) is none
  expect at(4, 1).both(at(4, 3)) is none
}

test "the first offset leaves the headroom free, and no more than it has to" {
  expect at(8, 2).first_from(0) == 2
  expect at(8, 2).first_from(10) == 10
  expect at(8, 2).first_from(11) == 18
}

test "an alignment is met at each offset that's its remainder past a boundary" {
  expect at(8, 2).is_met_at(2) and at(8, 2).is_met_at(18) and anywhere.is_met_at(7)
  expect not at(8, 2).is_met_at(0) and not at(8, 2).is_met_at(6)
}
