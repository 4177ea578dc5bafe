// Shards send scores as floats. The ranking only compares them, so it works on Ints that are in the
// same order, and has no NaN or negative zero to think about.

pub fn to_key(score: F64) -> Int {
  require score.is_finite()

  // The bits of a float that isn't negative rise with its value.
  magnitude = Int(score.abs().bits())
  if score < 0.0 { -magnitude } else { magnitude }
}

pub fn from_key(key: Int) -> F64 {
  magnitude = F64.from_bits(u64(key.abs()))
  if key < 0 { -magnitude } else { magnitude }
}

pub type Boost = F64 where -1_000_000.0 <= it <= 1_000_000.0

const largest_key = to_key(F64.max_value())

// Adds them as floats. A key that's beyond every finite score stays as it is, as infinity would.
pub fn add(key: Int, boost: Boost) -> Int {
  if key < -largest_key or key > largest_key { return key }
  to_key(from_key(key) + boost)
}

pub proof fn keys_keep_order(a: F64, b: F64) {
  require a.is_finite(), b.is_finite()
  claim (to_key(a) < to_key(b)) == (a < b)
  claim from_key(to_key(a)) == a
}

expect to_key(-0.0) == to_key(0.0)
expect to_key(-2.5) < to_key(-0.5) < to_key(0.0) < to_key(5e-324) < to_key(F64.max_value())
expect from_key(add(to_key(0.1), 0.2)) == 0.30000000000000004
expect add(largest_key, 1_000_000.0) == largest_key
expect add(-largest_key, -1_000_000.0) == -largest_key
