// Draws the parents whom orders leave open.
import random { Rng }
import ./pairing { Single }

// Removes a random one of the pool who has none of these ancestors, and returns their id. Each is
// as likely. Trying them in turn from a random start, as pairing does, would favor whoever comes
// after a run of relatives.
fn draw_unrelated(edit pool: List<Single>, ancestors: Set<Size>, edit rng: Rng) -> Size? {
  // The relatives who have been tried gather at the end, and stay for later draws.
  for last in reverse 0..pool.size {
    at = rng.below(last + 1)
    if not ancestors.has_any(pool[at].lineage) { return pool.swap_remove(at).id }
    pool.swap(at, last)
  }

  none
}
