// 4/5 × (6 × 5) / (2 × 3) = 4
expect Counts { outings: 5, found: 20, once: 6, twice: 2 }.total() == 240
expect Counts { outings: 5, found: 20, once: 6, twice: 2 }.percent_found() == 83

// The plain Chao2 would divide by zero here. 2/3 × (5 × 4) / 2 = 6.67
expect decimal(Counts { outings: 3, found: 5, once: 5, twice: 0 }.unseen()) == "6.7"

// 1/2 × (2 × 1) / (2 × 2) = 0.25
expect decimal(Counts { outings: 2, found: 3, once: 2, twice: 1 }.unseen()) == "0.3"

expect Counts { outings: 0, found: 0, once: 0, twice: 0 }.total() == 0
expect Counts { outings: 1, found: 9, once: 9, twice: 0 }.total() == 90
expect Counts { outings: 7, found: 9, once: 1, twice: 3 }.percent_found() == 100
expect Counts { outings: 9, found: 400, once: 2, twice: 3 }.percent_found() == 99

test "an estimate is rough from the second outing to the fourth" {
  outings = each(0..8)
  expect Counts { outings, found: 0, once: 0, twice: 0 }.is_rough() == [2, 3, 4].has(outings)
}

test "it agrees with the formula in floating point" (outings: u8, once: u8, twice: u8) {
  if outings == 0 { return }
  (m, q1, q2) = (F64(outings), F64(once), F64(twice))
  exact = (m - 1.0) / m * q1 * (q1 - 1.0) / (2.0 * (q2 + 1.0))
  counts = Counts { outings, found: Int(once) + twice, once, twice }
  expect (F64(counts.unseen()) / 10.0 - exact).abs() <= 0.050_001
}
