fn open(outings: Int, found: Int, once: Int) -> Candidate {
  Candidate { counts: Counts { outings, found, once, twice: 0 } }
}

test "the most left to find wins, and not the most species or the fewest outings" {
  expect choose([open(9, 90, 3), open(8, 10, 5), open(2, 4, 2)]) == 1
}

test "a habitat with too few outings for an estimate comes first" {
  expect choose([open(8, 40, 30), open(1, 3, 3)]) == 1
  expect choose([open(1, 3, 3), open(8, 40, 30), open(0, 0, 0)]) == 2
}

test "a tie goes to the one with fewer outings, and then to the first" {
  expect choose([open(6, 9, 0), open(4, 9, 1), open(4, 7, 0)]) == 1
}

test "a closed habitat is passed over" {
  closed = Candidate { ..open(each(0, 8), 40, 30), is_closed: true }
  expect choose([closed, open(8, 10, 0)]) == 1
  expect choose([closed]) is none and choose([]) is none
}
