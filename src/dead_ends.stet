// Pairing's shortcut for large families. After a bottleneck, nearly every woman is related to every
// free man, and each would try them all. So a search that fails is remembered, by the ancestors who
// were to blame, and a woman who has all of those needn't search. That only saves time, and never
// changes who pairs with whom.
import ./singles { Single }

pub type DeadEnds {
  // For each search that failed, some ancestors of whom every free man has at least one.
  lists: List<List<Size>> = [],
  // How many men had each ancestor when the first search failed. Until then it's none, since most
  // pairings have no such search, and counting would only slow them.
  descendants: Map<Size, Int>? = none,
}

pub fn DeadEnds.new() -> DeadEnds { DeadEnds {} }

// Each list is a dead end among these men. It stays one as men are taken.
pub spec fn DeadEnds.hold_for(self, men: [Single]) -> Bool {
  every ancestors in @lists { each_has_one_of(men, ancestors) }
}

// Each of the men has at least one of these ancestors.
pub spec fn each_has_one_of(men: [Single], ancestors: [Size]) -> Bool {
  every man in men {
    any id in ancestors { man.lineage.has(id) }
  }
}

// Returns whether an earlier search shows that this woman is related to every free man.
pub fn DeadEnds.rule_out(self, woman: Single) -> Bool {
  @lists.any(ancestors => ancestors.all(id => woman.lineage.has(id)))
}

// Remembers a search that failed, since each of the men has one of these ancestors.
pub fn DeadEnds.add(edit self, take ancestors: List<Size>, men: [Single]) {
  if @descendants is none { @descendants = count_descendants(men) }
  @lists.push(ancestors)
}

// Returns how many of the men have each ancestor.
fn count_descendants(men: [Single]) -> Map<Size, Int> {
  var counts = Map<Size, Int>()
  for man in men {
    for id in man.lineage { counts.increment(id) }
  }

  counts
}

// Returns a woman's ancestors in the order in which a search should blame them. Those with the most
// descendants come first, so that a list has few and other women have them too. A list that names
// her own mother ahead of the father of the whole family would spare none of her half sisters.
// Until the descendants have been counted, the oldest ancestors are the best guess.
pub fn DeadEnds.commonest_first(self, ancestors: Set<Size>) -> List<Size> {
  claim every id: Size { result.has(id) == ancestors.has(id) }

  var ids = ancestors.keys().sorted()
  if @descendants is some(counts) { ids.sort_by(id => -i128(counts.get(id) else 0)) }
  ids
}
