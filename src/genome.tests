import random
import ./plain { spell_out }

type Small = Int where 1 <= it <= 30

test "a founder's copies are whole, and labeled apart" {
  expect founder_genome(7, [5]) == [
    ChromosomePair {
      maternal: [Segment { start: 0, end: 5, origin: Origin { founder: 7, side: :maternal } }],
      paternal: [Segment { start: 0, end: 5, origin: Origin { founder: 7, side: :paternal } }],
    },
  ]
}

test "a child has one copy from each parent" (seed: u64, length: Small, spacing: Small) {
  var rng = random.new(seed)
  lengths: List<Length> = [length, 3]
  child =
    conceive(founder_genome(1, lengths), founder_genome(2, lengths), lengths, spacing, edit rng)

  expect child.size == 2
  for i, pair in child {
    expect spell_out(pair.maternal).map(origin => origin.founder) == List.filled(lengths[i], 1)
    expect spell_out(pair.paternal).map(origin => origin.founder) == List.filled(lengths[i], 2)
  }
}

test "a spacing of 1 puts a crossover between every two positions" (seed: u64) {
  var rng = random.new(seed)
  expect draw_crossovers(5, 1, edit rng) == [1, 2, 3, 4]
  expect draw_crossovers(1, 1, edit rng) == []
}

// The bounds in the next tests are about four standard deviations wide.
test "each place is as likely to get a crossover" {
  var rng = random.new(1), counts = List.filled(6, 0)
  for _ in 0..4000 {
    for crossover in draw_crossovers(6, 4, edit rng) { counts[crossover] += 1 }
  }

  expect counts[0] == 0 and counts[1..].all(count => 890 <= count <= 1110)
}

test "crossovers keep their mean spacing at any scale" {
  spacing = each(100_000_000, 1 << 54)
  var rng = random.new(2), count = 0
  for _ in 0..4000 {
    count += draw_crossovers(spacing * 5 / 2, spacing, edit rng).size
  }

  expect 9600 <= count <= 10_400
}

test "a parent passes on each copy half of the time, and each chromosome on its own" {
  var rng = random.new(3), counts = Map<(Side, Side), Int>()
  parent = founder_genome(0, [1, 1])
  for _ in 0..4000 {
    child = conceive(parent, parent, [1, 1], 1, edit rng)
    counts.increment((child[0].maternal[0].origin.side, child[1].maternal[0].origin.side))
  }

  expect counts.size == 4 and counts.all((_, count) => 890 <= count <= 1110)
}

test "a chromosome far shorter than the spacing gets no crossover" {
  var rng = random.new(4)
  for _ in 0..1000 { expect draw_crossovers(1000, 1 << 56, edit rng) == [] }
}
