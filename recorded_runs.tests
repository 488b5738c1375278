// Laboratories have recorded their seeds, so these answers must never change. They depend on every
// random number that's drawn, even one whose value goes unused.
import ./ancestors { Population }
import ./helpers { founded, order, parents_of }
import ./src/mixing { MixingRate }
import ./src/setup { Setup }

// Returns the parents of the third generation's first child, and where her copies change origin.
fn recorded_run(seed: u64) -> (Size, Size, List<Size>) {
  var population = Population.new(Setup {
    founders: [60],
    chromosome_lengths: [1_000_000],
    cousin_limit: 2,
    seed,
    crossover_spacing: 1_000_000,
  })

  for _ in 0..3 { _ = population.breed([60], []) }
  (mother, father) = parents_of(population, 180)
  pair = population.genome(180)[0]
  (mother, father, (pair.maternal[1..] + pair.paternal[1..]).map(segment => segment.start))
}

test recorded_run {
  0               => (178, 165, [80625, 100540, 854109, 201138, 484323, 916128])
  1               => (172, 147, [23922, 498060, 522167, 615178])
  42              => (152, 175, [69152, 80313, 215098, 354237, 560688, 159746, 739278, 890873])
  1 << 31         => (156, 129, [225089, 874126, 30955, 127082, 565591, 773973])
  (1 << 32) - 1   => (150, 155, [241800, 240585, 311289, 475667, 905515])
  1 << 32         => (152, 153, [549952, 645933, 137849, 143864, 560980])
  u64.max_value() => (136, 155, [264631, 754650, 978209, 980438, 990379, 230560, 815157])
}

// Returns the parents of three people, after a generation with open orders and one with none.
fn run_with_orders_and_moves(seed: u64) -> List<(Size, Size)> {
  var population = founded([40, 40], seed: seed)
  orders = List.filled(20, order(:drawn_from(0), :named(41), 0, 1))
  _ = population.breed_with_orders(
    [20, 20],
    [MixingRate { from: 0, to: 1, per_million: 200_000 }],
    orders,
  )
  _ = population.breed([10, 10], [MixingRate { from: 1, to: 0, per_million: 100_000 }])
  [80, 119, 139].map(id => parents_of(population, id))
}

test run_with_orders_and_moves {
  1       => [(10, 41), (64, 69), (104, 119)]
  1 << 32 => [(14, 41), (50, 75), (116, 105)]
}
