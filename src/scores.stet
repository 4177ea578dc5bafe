// Shards send scores as floats. The ranking only compares them, so it works on Ints that are in the
// same order, and has no NaN or negative zero to think about.

pub fn to_key(score: F64) -> Int {
  require score.is_finite()

  // The bits of a float that isn't negative rise with its value.
  magnitude = Int(score.abs().bits())
  if score < 0.0 { -magnitude } else { magnitude }
}

pub fn from_key(key: Int) -> F64 {
  magnitude = F64.from_bits(u64(key.abs()))
  if key < 0 { -magnitude } else { magnitude }
}

pub type Boost = F64 where -1_000_000.0 <= it <= 1_000_000.0

const largest_key = to_key(F64.max_value())

// Adds them as floats. A key that's beyond every finite score stays as it is, as infinity would.
pub fn add(key: Int, boost: Boost) -> Int {
  claim never panics
  claim if boost == 0.0 { result == key }
  claim if -largest_key <= key <= largest_key {
    -largest_key <= result <= largest_key
  } else {
    result == key
  }

  if key < -largest_key or key > largest_key { return key }
  proof sum_is_finite(from_key(key), boost)
  to_key(from_key(key) + boost)
}

// No boost is large enough to round the largest float up to infinity.
proof fn sum_is_finite(score: F64, boost: Boost) {
  require score.is_finite()
  claim (score + boost).is_finite()

  sums_keep_order(score, boost, F64.max_value(), 1_000_000.0)
  sums_keep_order(-F64.max_value(), -1_000_000.0, score, boost)
}

proof fn sums_keep_order(score: F64, boost: Boost, higher_score: F64, larger_boost: Boost) {
  require score.is_finite(), higher_score.is_finite(), score <= higher_score, boost <= larger_boost
  claim score + boost <= higher_score + larger_boost

  prove score + boost <= higher_score + boost
}

pub proof fn keys_keep_order(a: F64, b: F64) {
  require a.is_finite(), b.is_finite()
  claim (to_key(a) < to_key(b)) == (a < b)
  claim from_key(to_key(a)) == a
}

pub proof fn adding_is_float_addition(score: F64, boost: Boost) {
  require score.is_finite()
  claim from_key(add(to_key(score), boost)) == score + boost
}

// Rounding can make two sums equal, but can't swap them.
pub proof fn adding_keeps_order(key: Int, boost: Boost, higher_key: Int, larger_boost: Boost) {
  require key <= higher_key, boost <= larger_boost
  claim add(key, boost) <= add(higher_key, larger_boost)

  if -largest_key <= key and higher_key <= largest_key {
    sums_keep_order(from_key(key), boost, from_key(higher_key), larger_boost)
  }
}

expect to_key(-0.0) == to_key(0.0)
expect to_key(-2.5) < to_key(-0.5) < to_key(0.0) < to_key(5e-324) < to_key(F64.max_value())
expect from_key(add(to_key(0.1), 0.2)) == 0.30000000000000004
expect add(largest_key, 1_000_000.0) == largest_key
expect add(-largest_key, -1_000_000.0) == -largest_key
