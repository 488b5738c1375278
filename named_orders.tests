// Tests how orders that name both parents are filled. Refused ones are in bad_orders.tests.
import ./ancestors { Newborns }
import ./helpers { everyone_moves, named_order, parents_of, two_groups }
import ./src/mixing { MixingRate }

test "ordered children come first in their groups, and random couples have the rest" (seed: u64) {
  var population = two_groups(seed)
  expect population.breed_with_orders(
    [3, 3],
    [],
    [named_order(0, 5, 1, 2), named_order(0, 1, 0, 1)],
  ) == Newborns { all: [8, 9, 10, 11, 12, 13], by_order: [[11, 12], [8]] }
  expect [8, 9, 10, 11, 12].map(id => parents_of(population, id))
    == [(0, 1), (2, 3), (2, 3), (0, 5), (0, 5)]
  expect parents_of(population, 13) is (4 | 6, 7)

  for id in 11..=12 {
    expect population.people()[id].group == 1
    expect population.ancestry(id).map(share => share.positions) == [1000, 1000]
  }
}

test "a group that orders fill needs no random couple, whatever the rates" (seed: u64) {
  var population = two_groups(seed)
  orders = [named_order(0, 1, 0, 1), named_order(2, 1, 0, 1)]
  expect population.breed_with_orders([2, 0], [everyone_moves(0, 1)], orders).all == [8, 9]
  expect parents_of(population, 8) == (0, 1) and parents_of(population, 9) == (2, 1)
  expect population.people()[8..].all(child => child.group == 0)
}

test "adults whom an order names don't pair at random" (seed: u64) {
  var population = two_groups(seed)
  orders = [named_order(0, 1, 0, 1), named_order(2, 1, 0, 1)]
  expect population.breed_with_orders([3, 0], [], orders) fails :no_couple(0, 0, 1)
  expect population.breed_with_orders([3, 0], [everyone_moves(1, 0)], orders) succeeds
  expect parents_of(population, 10) is (4 | 6, 3 | 5 | 7)
}

test "with no orders, a seed gives what breed gives" (seed: u64) {
  var with_none = two_groups(seed, 0), plain = two_groups(seed, 0)
  mixing = [MixingRate { from: 0, to: 1, per_million: 200_000 }]
  for _ in 0..3 {
    ids = plain.breed([9, 6], mixing) catch :no_couple(_, women, men) {
      expect with_none.breed_with_orders([9, 6], mixing, []) fails :no_couple(0, women, men)
      break
    }

    expect with_none.breed_with_orders([9, 6], mixing, []) == Newborns { all: ids, by_order: [] }
  }

  expect with_none == plain
}
