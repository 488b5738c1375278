// Tests families to order, through the calls that a laboratory makes.
import ./ancestors { Newborns, NotNewest, Population, UnknownPerson }
import ./helpers { everyone_moves, named_order, parents_of, two_groups }
import ./src/mixing { MixingRate }
import ./src/orders { BadOrder, Order, OrderProblem }
import ./src/setup { Setup }

// 8 is a half sister of the siblings 11 and 12. 9 and 10 are siblings, and 13 is an only child.
fn with_half_siblings(seed: u64) -> Population {
  var population = two_groups(seed)
  _ = population.breed_with_orders([3, 3], [], [named_order(0, 5, 1, 2), named_order(0, 1, 0, 1)])
  population
}

test "ordered children come first in their groups, and random couples have the rest" (seed: u64) {
  var population = two_groups(seed)
  expect population.breed_with_orders(
    [3, 3],
    [],
    [named_order(0, 5, 1, 2), named_order(0, 1, 0, 1)],
  ) == Newborns { all: [8, 9, 10, 11, 12, 13], by_order: [[11, 12], [8]] }
  expect [8, 9, 10, 11, 12].map(id => parents_of(population, id))
    == [(0, 1), (2, 3), (2, 3), (0, 5), (0, 5)]
  expect parents_of(population, 13) is (4 | 6, 7)

  for id in 11..=12 {
    expect population.people()[id].group == 1
    expect population.ancestry(id).map(share => share.positions) == [1000, 1000]
  }
}

test "a bad order is refused with its place and its reason, and changes nothing" (seed: u64) {
  refusals: List<(Order, OrderProblem)> = [
    (named_order(0, 15, 0, 1), :unknown_person(15)),
    (named_order(0, 9, 0, 1), :not_newest(0)),
    (named_order(9, 10, 0, 1), :wrong_sex(9)),
    (named_order(8, 9, 2, 1), :unknown_group(2)),
    (named_order(8, 9, 0, 0), :no_children),
    (named_order(8, 11, 0, 1), :too_close(0)),
    (named_order(12, 11, 0, 5), :too_close(5)),
    (named_order(8, 9, 0, 2), :too_many(0)),
  ]

  var refused = with_half_siblings(seed), direct = with_half_siblings(seed)
  for (bad, reason) in refusals {
    expect refused.breed_with_orders([2, 0], [], [named_order(10, 11, 0, 1), bad]) fails BadOrder {
      place: 1,
      reason,
    }
  }

  good = [named_order(10, 11, 0, 1), named_order(12, 9, 0, 1)]
  expect refused.breed_with_orders([2, 0], [], good) == direct.breed_with_orders([2, 0], [], good)
  expect refused == direct
}

test "groups and rates are refused before a bad order, and a missing couple after it" {
  var population = two_groups(1)
  bad = [named_order(0, 1, 0, 1), named_order(2, 1, 0, 0)]
  too_high = [everyone_moves(0, 1), everyone_moves(0, 0)]
  expect population.breed_with_orders([3], too_high, bad) fails :wrong_group_count(2, 1)
  expect population.breed_with_orders([3, 0], too_high, bad) fails :rates_too_high(0)
  expect population.breed_with_orders([3, 0], [everyone_moves(0, 1)], bad) fails BadOrder {
    place: 1,
    reason: :no_children,
  }

  expect population.breed_with_orders([3, 0], [everyone_moves(0, 1)], bad[..1]) fails :no_couple(
    0,
    0,
    0,
  )
}

test "a group that orders fill needs no random couple, whatever the rates" (seed: u64) {
  var population = two_groups(seed)
  orders = [named_order(0, 1, 0, 1), named_order(2, 1, 0, 1)]
  expect population.breed_with_orders([2, 0], [everyone_moves(0, 1)], orders).all == [8, 9]
  expect parents_of(population, 8) == (0, 1) and parents_of(population, 9) == (2, 1)
  expect population.people()[8..].all(child => child.group == 0)
}

test "adults whom an order names don't pair at random" (seed: u64) {
  var population = two_groups(seed)
  orders = [named_order(0, 1, 0, 1), named_order(2, 1, 0, 1)]
  expect population.breed_with_orders([3, 0], [], orders) fails :no_couple(0, 0, 1)
  expect population.breed_with_orders([3, 0], [everyone_moves(1, 0)], orders) succeeds
  expect parents_of(population, 10) is (4 | 6, 3 | 5 | 7)
}

test "with no orders, a seed gives what breed gives" (seed: u64) {
  var with_none = two_groups(seed, 0), plain = two_groups(seed, 0)
  mixing = [MixingRate { from: 0, to: 1, per_million: 200_000 }]
  for _ in 0..3 {
    ids = plain.breed([9, 6], mixing) catch :no_couple(_, women, men) {
      expect with_none.breed_with_orders([9, 6], mixing, []) fails :no_couple(0, women, men)
      break
    }

    expect with_none.breed_with_orders([9, 6], mixing, []) == Newborns { all: ids, by_order: [] }
  }

  expect with_none == plain
}

// If each woman tried each man, this would take minutes.
test "a large generation of half siblings is ordered, and then refused, without delay" {
  var population =
    Population.new(Setup { founders: [100_000], chromosome_lengths: [1], cousin_limit: 1, seed: 1 })
  orders = List.filled_by(50_000, woman => named_order(2 * woman, 1, 0, 2))
  expect population.breed_with_orders([100_000], [], orders).by_order[49_999] == [199_998, 199_999]
  expect population.possible_partners(100_000) == []
  expect population.breed([1], []) fails :no_couple(0, 50_000, 50_000)
}

test "possible partners are of the other sex and unrelated, in any group" (seed: u64) {
  population = with_half_siblings(seed)
  expect population.possible_partners(8) == [9, 13]
  expect population.possible_partners(11) == [10]
  expect population.possible_partners(0) fails NotNewest { id: 0 }
  expect population.possible_partners(7) fails NotNewest { id: 7 }
  expect population.possible_partners(14) fails UnknownPerson { id: 14 }
}

test "after a generation with no children, nobody is of the newest one" {
  var population = two_groups(1)
  expect population.possible_partners(7) == [0, 2, 4, 6]
  _ = population.breed([0, 0], [])
  expect population.possible_partners(7) fails NotNewest { id: 7 }
  expect population.breed_with_orders([1, 0], [], [named_order(6, 7, 0, 1)]) fails BadOrder {
    place: 0,
    reason: :not_newest(6),
  }
}

// Returns each ancestor as (id, generations above the first, generations above the second).
fn nearest(
  population: Population,
  first: Size,
  second: Size,
  depth: Size,
) -> List<(Size, Size, Size)> {
  ancestors = population.nearest_shared_ancestors(first, second, depth)
  ancestors.map(ancestor => (ancestor.id, ancestor.above_first, ancestor.above_second))
}

test "half siblings have one nearest shared ancestor, and siblings have two" (seed: u64) {
  population = with_half_siblings(seed)
  expect nearest(population, 8, 11, 2) == [(0, 1, 1)]
  expect nearest(population, 11, 12, 2) == [(0, 1, 1), (5, 1, 1)]
  expect nearest(population, 0, 11, 2) == [(0, 0, 1)]
  expect nearest(population, 11, 11, 2) == [(11, 0, 0)]
  expect nearest(population, 8, 9, 2) == []
  expect nearest(population, 8, 11, 0) == []
  expect nearest(population, 8, 11, 1 << 56) == [(0, 1, 1)]
}

test "double first cousins can be ordered, and share all four grandparents" (seed: u64) {
  var population = with_half_siblings(seed)
  orders = [named_order(10, 11, 0, 1), named_order(12, 9, 0, 1)]
  expect population.breed_with_orders([2, 0], [], orders).by_order == [[14], [15]]
  expect nearest(population, 14, 15, 2) == [(0, 2, 2), (2, 2, 2), (3, 2, 2), (5, 2, 2)]
  expect nearest(population, 14, 12, 2) == [(0, 2, 1), (5, 2, 1)]
  expect nearest(population, 14, 12, 1) == []
  expect nearest(population, 14, 8, 2) == [(0, 2, 1)]
}

test "a shared ancestor whose child is shared too isn't listed, even with another line to both" {
  // 12 and 13 are half siblings through 8. Their fathers are her brothers, so all descend from 0
  // and 1.
  var population = two_groups(1, cousin_limit: 0)
  _ = population.breed_with_orders([4, 0], [], [named_order(0, 1, 0, 4)])
  _ = population.breed_with_orders([2, 0], [], [named_order(8, 9, 0, 1), named_order(8, 11, 0, 1)])
  expect nearest(population, 12, 13, 2) == [(8, 1, 1)]
}
