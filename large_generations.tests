// Tests that large generations are bred or refused in good time. The test's own time limit is the
// stopwatch. hosts/rust/tests has finer timings, of the built library.
import ./ancestors { Population }
import ./helpers { named_order, order }
import ./src/mixing { MixingRate }
import ./src/setup { Setup }

// There's next to nothing to inherit, so the time goes to finding parents.
fn with_one_position(founders: [Size], cousin_limit: Size = 1) -> Population {
  Population.new(Setup { founders, chromosome_lengths: [1], cousin_limit, seed: 1 })
}

// If each woman tried each man, this would take minutes.
test "a large generation of siblings is refused without delay" {
  var population = with_one_position([2])
  _ = population.breed([100_000], [])
  expect population.breed([1], []) fails :no_couple(0, 50_000, 50_000)
}

test "pairing keeps pace with a large generation that came through a bottleneck" {
  // In the end, the bottleneck's descendants are all too closely related for each other. With six
  // founders, that's so although no ancestor is common to them all.
  (founders, cousin_limit) = each((2, 1), (4, 2), (6, 2), (4, 1000))
  var population = with_one_position([founders, 200], cousin_limit)
  for _ in 0..min(cousin_limit, 2) { _ = population.breed([40_000, 200], []) }
  expect population.breed([1, 0], []) fails :no_couple(0, 20_000, 20_000)

  // A few newcomers, who are related to none of them, are enough.
  expect population.breed([1, 0], [MixingRate { from: 1, to: 0, per_million: 100_000 }]) succeeds
}

// If each woman tried each man, this would take minutes.
test "a large generation of half siblings is ordered, and then refused, without delay" {
  var population = with_one_position([100_000])
  orders = List.filled_by(50_000, woman => named_order(2 * woman, 1, 0, 2))
  expect population.breed_with_orders([100_000], [], orders).by_order[49_999] == [199_998, 199_999]
  expect population.possible_partners(100_000) == []
  expect population.breed([1], []) fails :no_couple(0, 50_000, 50_000)
}

// If each order looked at each man, this would take minutes.
test "a large generation of open orders is bred without delay" {
  var population = with_one_position([100_000])
  orders = List.filled_by(50_000, woman => order(:named(2 * woman), :drawn_from(0), 0, 1))
  _ = population.breed_with_orders([50_000], [], orders)
  expect Set.of(population.people()[100_000..].map(child => child.parents?.father)).size == 50_000
}
