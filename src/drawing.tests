import random
import ./pedigree { founders_of }

// Everyone who is marked descends from person 100.
fn pool_of(is_related: [Bool]) -> List<Single> {
  List.filled_by(is_related.size, id => Single {
    id,
    lineage: Set.of([Size(id), if is_related[id] { 100 } else { 101 }]),
  })
}

test "everyone who is unrelated is drawn once, and the relatives are left" (
  seed: u64,
  is_related: [Bool; 8],
) {
  var pool = pool_of(is_related), rng = random.new(seed), drawn = List<Size>()
  while draw_unrelated(edit pool, Set.of([100]), edit rng) is some(id) { drawn.push(id) }

  everyone = List.filled_by(is_related.size, id => Size(id))
  expect drawn.sorted() == everyone.filter(id => not is_related[id])
  expect pool.map(single => single.id).sorted() == everyone.filter(id => is_related[id])
}

test "coming after a run of relatives makes nobody likelier" {
  var rng = random.new(1), counts = List.filled(8, 0)
  for _ in 0..3000 {
    var pool = pool_of([false, true, true, true, true, true, false, false])
    id = draw_unrelated(edit pool, Set.of([100]), edit rng) else panic("three are unrelated")
    counts[id] += 1
  }

  // That's four standard deviations on each side.
  expect [0, 6, 7].all(id => 897 <= counts[id] <= 1103)
}

// Laboratories keep their seeds, and the rest of the generation comes from the same numbers.
test "orders that name both parents use no random numbers" (seed: u64) {
  orders = [Order { mother: :named(0), father: :named(3), group: 0, children: 2 }]
  var used = random.new(seed), fresh = random.new(seed)
  expect choose_parents(orders, founders_of([4]), 0, 1, edit used)
    == [Parents { mother: 0, father: 3 }]
  expect used.next() == fresh.next()
}
