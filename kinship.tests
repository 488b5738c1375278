// Tests the calls that say how people are related: possible partners and nearest shared ancestors.
import ./ancestors { NotNewest, Population, UnknownPerson }
import ./helpers { founded, named_order, order, parents_of, two_groups, with_half_siblings }
import ./src/orders { BadOrder }

test "possible partners are of the other sex and unrelated, in any group" (seed: u64) {
  population = with_half_siblings(seed)
  expect population.possible_partners(8) == [9, 13]
  expect population.possible_partners(11) == [10]
  expect population.possible_partners(0) fails NotNewest { id: 0 }
  expect population.possible_partners(7) fails NotNewest { id: 7 }
  expect population.possible_partners(14) fails UnknownPerson { id: 14 }
}

test "after a generation with no children, nobody is of the newest one" {
  var population = two_groups(1)
  expect population.possible_partners(7) == [0, 2, 4, 6]
  _ = population.breed([0, 0], [])
  expect population.possible_partners(7) fails NotNewest { id: 7 }
  expect population.breed_with_orders([1, 0], [], [named_order(6, 7, 0, 1)]) fails BadOrder {
    place: 0,
    reason: :not_newest(6),
  }
}

// Returns each ancestor as (id, generations above the first, generations above the second).
fn nearest(
  population: Population,
  first: Size,
  second: Size,
  depth: Size,
) -> List<(Size, Size, Size)> {
  ancestors = population.nearest_shared_ancestors(first, second, depth)
  ancestors.map(ancestor => (ancestor.id, ancestor.above_first, ancestor.above_second))
}

test "half siblings have one nearest shared ancestor, and siblings have two" (seed: u64) {
  population = with_half_siblings(seed)
  expect nearest(population, 8, 11, 2) == [(0, 1, 1)]
  expect nearest(population, 11, 12, 2) == [(0, 1, 1), (5, 1, 1)]
  expect nearest(population, 0, 11, 2) == [(0, 0, 1)]
  expect nearest(population, 11, 11, 2) == [(11, 0, 0)]
  expect nearest(population, 8, 9, 2) == []
  expect nearest(population, 8, 11, 0) == []
  expect nearest(population, 8, 11, 1 << 56) == [(0, 1, 1)]
}

test "double first cousins can be ordered, and share all four grandparents" (seed: u64) {
  var population = with_half_siblings(seed)
  orders = [named_order(10, 11, 0, 1), named_order(12, 9, 0, 1)]
  expect population.breed_with_orders([2, 0], [], orders).by_order == [[14], [15]]
  expect nearest(population, 14, 15, 2) == [(0, 2, 2), (2, 2, 2), (3, 2, 2), (5, 2, 2)]
  expect nearest(population, 14, 12, 2) == [(0, 2, 1), (5, 2, 1)]
  expect nearest(population, 14, 12, 1) == []
  expect nearest(population, 14, 8, 2) == [(0, 2, 1)]
}

test "a shared ancestor whose child is shared too isn't listed, even with another line to both" {
  // 12 and 13 are half siblings through 8. Their fathers are her brothers, so all descend from 0
  // and 1.
  var population = two_groups(1, cousin_limit: 0)
  _ = population.breed_with_orders([4, 0], [], [named_order(0, 1, 0, 4)])
  _ = population.breed_with_orders([2, 0], [], [named_order(8, 9, 0, 1), named_order(8, 11, 0, 1)])
  expect nearest(population, 12, 13, 2) == [(8, 1, 1)]
}

// The newest generation is 12 and 13, whose parents 8 and 9 are half siblings through 1.
fn half_first_cousins(cousin_limit: Size) -> Population {
  var population = founded([8], cousin_limit)
  generations: List<List<(Size, Size)>> = [[(0, 1), (2, 1), (4, 5), (6, 7)], [(8, 11), (10, 9)]]
  for couples in generations {
    orders = couples.map(((mother, father)) => named_order(mother, father, 0, 1))
    _ = population.breed_with_orders([orders.size], [], orders)
  }

  population
}

test "a limit of 2 keeps half first cousins apart, whether they're named, drawn or left to pair" {
  var population = half_first_cousins(2)
  expect nearest(population, 12, 13, 2) == [(1, 2, 2)]
  expect population.possible_partners(12) == []

  (named, open) = (named_order(12, 13, 0, 1), order(:named(12), :drawn_from(0), 0, 1))
  expect population.breed_with_orders([1], [], [named]) fails BadOrder {
    place: 0,
    reason: :too_close(1),
  }

  expect population.breed_with_orders([1], [], [open]) fails BadOrder {
    place: 0,
    reason: :nobody_to_draw(0),
  }

  expect population.breed([1], []) fails :no_couple(0, 1, 1)
}

test "a limit of 1 lets half first cousins pair" {
  var population = half_first_cousins(1)
  expect population.possible_partners(12) == [13]
  expect population.breed_with_orders([1], [], [order(:named(12), :drawn_from(0), 0, 1)]).all
    == [14]
  expect parents_of(population, 14) == (12, 13)
}
