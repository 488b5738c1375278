// Tests what's left to chance, through the calls that a laboratory makes. The modules' own tests
// can't tell whether `breed` gives them the right settings and random numbers. Each bound is about
// four standard deviations from the mean.
import ./ancestors { Population }
import ./helpers { named_order, parents_of }
import ./src/genome { ChromosomePair, Length }
import ./src/mixing { MixingRate }
import ./src/plain { spell_out }
import ./src/segments { Segment, Side }
import ./src/setup { Setup }

// Nobody pairs with a relative in the first three generations. So each parent's two copies differ
// at every position, and every crossover shows.
fn outbred(chromosome_lengths: [Length], crossover_spacing: Length, seed: u64 = 1) -> Population {
  Population.new(Setup {
    founders: [60],
    chromosome_lengths,
    cousin_limit: 2,
    seed,
    crossover_spacing,
  })
}

// Anyone may pair, and there's next to nothing to inherit.
fn unrestricted(founders: [Size], seed: u64 = 1) -> Population {
  Population.new(Setup { founders, chromosome_lengths: [1], cousin_limit: 0, seed })
}

// Returns which of the parent's copies each position came from.
fn sources(passed_on: [Segment], parent: ChromosomePair) -> List<Side> {
  origins = spell_out(passed_on)
  maternal = spell_out(parent.maternal)
  List.filled_by(origins.size, at => if origins[at] == maternal[at] {
    :maternal
  } else {
    :paternal
  })
}

// Returns the sources of the copy from each child's mother, and then of the one from their father.
fn shuffles(population: Population, children: [Size], chromosome: Size) -> List<List<Side>> {
  var found = List<List<Side>>()
  for id in children {
    (mother, father) = parents_of(population, id)
    pair = population.genome(id)[chromosome]
    found.push(sources(pair.maternal, population.genome(mother)[chromosome]))
    found.push(sources(pair.paternal, population.genome(father)[chromosome]))
  }

  found
}

fn crossover_count(shuffle: [Side]) -> Int { shuffle.chunks_by(side => side).size - 1 }

test "with a spacing of 1, every copy changes source at every position" (seed: u64) {
  var population = outbred([6, 3], 1, seed)
  for _ in 0..3 {
    children = population.breed([30], [])
    expect shuffles(population, children, 0).all(shuffle => crossover_count(shuffle) == 5)
    expect shuffles(population, children, 1).all(shuffle => crossover_count(shuffle) == 2)
  }
}

test "crossovers come at the setup's spacing, in every generation and on every chromosome" {
  spacing = each(3, 20)
  var population = outbred([4 * spacing + 1, spacing + 1], spacing)
  for _ in 0..3 {
    // That's 400 copies of each chromosome, with 4 crossovers in the first and 1 in the second.
    children = population.breed([200], [])
    expect 1440 <= shuffles(population, children, 0).sum(crossover_count) <= 1760
    expect 320 <= shuffles(population, children, 1).sum(crossover_count) <= 480
  }
}

test "mothers and fathers both keep to a spacing that's far from the default" {
  spacing = each(1000, 1 << 50)
  var population = outbred([5 * spacing], spacing)
  pairs = population.breed([500], []).map(id => population.genome(id)[0])

  // A founder's copies are whole, so each segment after a child's first follows a crossover.
  expect 2300 <= pairs.sum(pair => pair.maternal.size - 1) <= 2700
  expect 2300 <= pairs.sum(pair => pair.paternal.size - 1) <= 2700
}

test "README.md's spacings give 249 centimorgans their crossovers, in any of its units" {
  (length, crossover_spacing) = each((249, 100), (249_000, 100_000), (249_000_000, 100_000_000))
  var population = Population.new(Setup {
    founders: [10_000],
    chromosome_lengths: [length],
    cousin_limit: 1,
    seed: 1,
    crossover_spacing,
  })

  pairs = population.breed([10_000], []).map(id => population.genome(id)[0])
  expect 48_000 <= pairs.sum(pair => pair.maternal.size + pair.paternal.size - 2) <= 52_000
}

test "crossovers are independent of each other, and of the other parent's" {
  // With a spacing of 2, each position's source is a toss of a coin. A child has 6 of those.
  var population = outbred([3], 2), counts = Map<List<Side>, Int>()
  for id in population.breed([6400], []) {
    counts.increment(shuffles(population, [id], 0).flatten())
  }

  expect counts.size == 64 and counts.all((_, count) => 60 <= count <= 140)
}

// Returns each child's parents, counted from the first adult, so that generations can be compared.
fn family_shape(population: Population, children: [Size], first_adult: Size) -> List<(Int, Int)> {
  children.map(id => {
    (mother, father) = parents_of(population, id)
    (mother - first_adult, father - first_adult)
  })
}

// Laboratories number their runs, so one seed's generation mustn't come again under the next seed.
// The last two seeds differ from the first only in their high bits.
const seeds: List<u64> = [0, 1, 2, 3, 1 << 32, 1 << 63]

test "no two generations pair alike, under one seed or under several" {
  var shapes = Set<List<(Int, Int)>>()
  for seed in seeds {
    // With no limit on relatives and a constant size, only chance makes the generations differ.
    var population = unrestricted([30], seed)
    for generation in 0..20 {
      children = population.breed([30], [])
      shapes.add(family_shape(population, children, 30 * generation))
    }
  }

  expect shapes.size == seeds.size * 20
}

// Steps by which a harness might space its seeds. The last four come from well-known generators.
const strides: List<u64> = [
  1,
  1 << 32,
  1 << 58,
  0x9E3779B97F4A7C15,
  0xBF58476D1CE4E5B9,
  0x94D049BB133111EB,
  6364136223846793005,
]

test "no two generations pair alike, wherever seeds start and however they're spaced" (base: u64) {
  for stride in strides {
    var shapes = Set<List<(Int, Int)>>()
    for run in 0..9 {
      var population = unrestricted([20], base +% stride *% u64(run))
      for generation in 0..3 {
        children = population.breed([20], [])
        shapes.add(family_shape(population, children, 20 * generation))
      }
    }

    expect shapes.size == 9 * 3
  }
}

test "no two copies are shuffled alike, in any child, generation or run" {
  // Each of these is one of 2^64 patterns.
  var patterns = Set<List<Side>>()
  for seed in seeds {
    var population = outbred([64, 64], 2, seed)
    for _ in 0..3 {
      children = population.breed([30], [])
      for chromosome in 0..2 { patterns.extend(shuffles(population, children, chromosome)) }
    }
  }

  // Each generation has 30 children, with 2 copies of 2 chromosomes.
  expect patterns.size == seeds.size * 3 * 30 * 2 * 2
}

test "each ordered child's copies are shuffled afresh, even if an order is repeated" {
  var population = outbred([64], 2)
  orders = [0, 0, 2].map(mother => named_order(mother, 1, 0, 10))
  children = population.breed_with_orders([40], [], orders).all
  expect Set.of(shuffles(population, children, 0)).size == 40 * 2
}

// Returns how many of these children each mother has. Nobody has two partners.
fn family_sizes(population: Population, children: [Size]) -> List<Int> {
  var sizes = Map<Size, Int>()
  for id in children { sizes.increment(parents_of(population, id).0) }
  sizes.values()
}

test "each of a group's couples is as likely to get a child" {
  var population = unrestricted([20, 8])
  children = population.breed([4000, 1600], [])

  // That's 400 children for each couple, on average.
  for (born, couples) in [(children[..4000], 10), (children[4000..], 4)] {
    sizes = family_sizes(population, born)
    expect sizes.size == couples and sizes.all(size => 325 <= size <= 475)
  }
}

test "each child's couple is drawn afresh, so families vary in size" {
  var population = unrestricted([2000])
  children = population.breed([2000], [])
  sizes = family_sizes(population, children)

  // Sizes follow a Poisson distribution with a mean of 2. Of the 1000 couples, about 135 have no
  // children, 271 have one, and 53 have five or more.
  expect 99 <= 1000 - sizes.size <= 171
  expect 216 <= sizes.count(size => size == 1) <= 326
  expect 30 <= sizes.count(size => size >= 5) <= 76
}

test "adults move at the given rate, and other ones move in each generation" {
  var population = unrestricted([800, 0]), movers = List<Set<Int>>()
  for generation in 0..2 {
    // In a trial, a quarter move to the empty group, and have so many children that nearly every
    // couple has one. About 11 of the 200 find no partner.
    var trial = copy population
    children = trial.breed([0, 1000], [MixingRate { from: 0, to: 1, per_million: 250_000 }])
    shape = family_shape(trial, children, 800 * generation)
    movers.push(Set.of(shape.flat_map(((mother, father)) => [mother, father])))
    _ = population.breed([800, 0], [])
  }

  expect movers.all(moved => 130 <= moved.size <= 245)
  expect 18 <= movers[0].intersection(movers[1]).size <= 72
}
