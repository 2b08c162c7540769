// The bias-corrected Chao2 estimate of how many species a place has. If many have turned up on just
// one outing, then many more are probably still being missed.

pub type Count = Int where it >= 0

// `once` and `twice` are how many of the species `found` were seen on just one outing, or just two.
pub data Counts { outings: Count, found: Count, once: Count, twice: Count }

// Estimates are whole numbers of tenths of a species, so that they can be compared exactly.
pub type Tenths = Int

// This is (m - 1)/m × Q1(Q1 - 1) / (2(Q2 + 1)), where m is `outings`, Q1 `once` and Q2 `twice`.
pub fn Counts.unseen(self) -> Tenths {
  // It's the nearest tenth to the formula's value, and a half goes up.
  spec above = (@outings - 1) * @once * (@once - 1)
  spec below = @outings * 2 * (@twice + 1)
  claim if @outings > 0 {
    (2 * result - 1) * below <= 20 * above < (2 * result + 1) * below
  } else {
    result == 0
  }

  claim result >= 0

  if @outings == 0 or @once == 0 { return 0 }
  numerator = (@outings - 1) * @once * (@once - 1)
  half_denominator = @outings * (@twice + 1)
  (10 * numerator + half_denominator) / (2 * half_denominator)
}

pub fn Counts.total(self) -> Tenths {
  claim result == 10 * @found + @unseen()

  // The estimated total is never below the number already found.
  claim result >= 10 * @found

  10 * @found + @unseen()
}

// With one outing the formula gives 0, however much is left to find.
pub fn Counts.has_estimate(self) -> Bool { @outings >= 2 }

pub fn Counts.is_rough(self) -> Bool { @has_estimate() and @outings < 5 }

// This rounds down, so that it only says 100 if nothing is thought to be left.
pub fn Counts.percent_found(self) -> Int {
  claim if @found == 0 {
    result == 0
  } else {
    result * @total() <= 1_000 * @found < (result + 1) * @total()
  }

  claim 0 <= result < 100 or (result == 100 and @unseen() == 0)

  if @found == 0 { 0 } else { 1_000 * @found / @total() }
}

pub fn decimal(tenths: Tenths) -> Text { "{tenths / 10}.{tenths % 10}" }
