// Turns a seed into each generation's random numbers.
import random { Rng }
import sha256

// Returns the numbers for one generation, which are unrelated to any other seed's or generation's.
pub fn numbers_for(seed: u64, generation: Size) -> Rng {
  claim never panics

  // All seeds' streams are cut from one sequence, so two seeds can land on the same part of it.
  // These would need 700 million generations for that, and laboratories have recorded their runs.
  if seed < 1 << 32 { return random.stream(seed, generation) }

  // A hash of 64 bits would only move the clashes to other seeds, so this fills the whole state.
  // That can't be all zeros, and so one bit is set.
  hash = sha256.sha256(concat([seed.le_bytes(), u64(generation).le_bytes()]))
  state = (hash.load_le64(0) | 1, hash.load_le64(8), hash.load_le64(16), hash.load_le64(24))
  Rng.from_stand_in(state) else panic("only a state of all zeros is refused")
}
