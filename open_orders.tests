// Tests orders that leave a parent open, through the calls that a laboratory makes.
import ./ancestors { Population }
import ./src/mixing { MixingRate }
import ./src/orders { BadOrder, Order, Parent }
import ./src/pedigree { Parents }
import ./src/setup { Setup }

fn order(mother: Parent, father: Parent, group: Size, children: Size) -> Order {
  Order { mother, father, group, children }
}

fn parents_of(population: Population, id: Size) -> (Size, Size) {
  Parents { mother, father } = population.people()[id].parents else panic("a child has parents")
  (mother, father)
}

// The groups are 0 to 3 and 4 to 7, and the even ids are women.
fn founders(seed: u64) -> Population {
  Population.new(Setup { founders: [4, 4], chromosome_lengths: [1000], cousin_limit: 1, seed })
}

const father_from_abroad: List<Order> = [order(:named(0), :drawn_from(1), 0, 2)]

test "all of an open order's children have one parent from the group that it gives" (seed: u64) {
  var population = founders(seed)
  expect population.breed_with_orders([2, 0], [], father_from_abroad).by_order == [[8, 9]]
  expect parents_of(population, 8) is (0, 5 | 7)
  expect parents_of(population, 9) == parents_of(population, 8)

  for id in 8..=9 {
    expect population.people()[id].group == 0
    expect population.ancestry(id).map(share => share.positions) == [1000, 1000]
  }
}

test "nobody is drawn twice, and the rates don't matter" (seed: u64) {
  var population = founders(seed)
  mixing = [MixingRate { from: 1, to: 0, per_million: each(0, 1_000_000) }]
  orders = List.filled(2, order(:drawn_from(1), :named(1), 0, 1))
  expect population.breed_with_orders([2, 0], mixing, orders).by_order == [[8], [9]]
  expect [parents_of(population, 8), parents_of(population, 9)].sorted() == [(4, 1), (6, 1)]
}

test "someone whom a later order names isn't drawn" (seed: u64) {
  var population = founders(seed)
  orders = [order(:named(0), :drawn_from(1), 1, 1), order(:named(2), :named(5), 0, 1)]
  expect population.breed_with_orders([1, 1], [], orders).by_order == [[9], [8]]
  expect parents_of(population, 9) == (0, 7) and parents_of(population, 8) == (2, 5)
}

test "an order with nobody to draw is refused after the checks, and changes nothing" (seed: u64) {
  var refused = founders(seed), direct = founders(seed)
  var orders = List.filled(3, order(:drawn_from(1), :named(1), 0, 1))
  expect refused.breed_with_orders([4, 0], [], orders) fails BadOrder {
    place: 2,
    reason: :nobody_to_draw(1),
  }

  orders.push(order(:named(0), :named(9), 0, 1))
  expect refused.breed_with_orders([4, 0], [], orders) fails BadOrder {
    place: 3,
    reason: :unknown_person(9),
  }

  expect refused.breed_with_orders([2, 0], [], father_from_abroad)
    == direct.breed_with_orders([2, 0], [], father_from_abroad)
  expect refused == direct
}
