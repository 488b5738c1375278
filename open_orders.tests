// Tests who can be drawn for an order that leaves a parent open, and how likely each is. Which
// refusal an order gets is tested in bad_orders.tests.
import ./ancestors { Population }
import ./helpers { everyone_moves, named_order, order, parents_of, two_groups }
import ./src/mixing { MixingRate }
import ./src/orders { BadOrder, Order }
import ./src/setup { Setup }

const father_from_abroad: List<Order> = [order(:named(0), :drawn_from(1), 0, 2)]

test "all of an open order's children have one parent from the group that it gives" (seed: u64) {
  var population = two_groups(seed)
  expect population.breed_with_orders([2, 0], [], father_from_abroad).by_order == [[8, 9]]
  expect parents_of(population, 8) is (0, 5 | 7)
  expect parents_of(population, 9) == parents_of(population, 8)

  for id in 8..=9 {
    expect population.people()[id].group == 0
    expect population.ancestry(id).map(share => share.positions) == [1000, 1000]
  }
}

test "nobody is drawn twice, and the rates don't matter" (seed: u64) {
  var population = two_groups(seed)
  mixing = [MixingRate { from: 1, to: 0, per_million: each(0, 1_000_000) }]
  orders = List.filled(2, order(:drawn_from(1), :named(1), 0, 1))
  expect population.breed_with_orders([2, 0], mixing, orders).by_order == [[8], [9]]
  expect [parents_of(population, 8), parents_of(population, 9)].sorted() == [(4, 1), (6, 1)]
}

test "someone whom a later order names isn't drawn" (seed: u64) {
  var population = two_groups(seed)
  orders = [order(:named(0), :drawn_from(1), 1, 1), named_order(2, 5, 0, 1)]
  expect population.breed_with_orders([1, 1], [], orders).by_order == [[9], [8]]
  expect parents_of(population, 9) == (0, 7) and parents_of(population, 8) == (2, 5)
}

test "random couples have the children who weren't ordered" (seed: u64) {
  var population = two_groups(seed)
  _ = population.breed_with_orders([1, 3], [], [order(:named(0), :drawn_from(0), 0, 1)])
  expect parents_of(population, 8) is (0, 1 | 3)
  for id in 9..=11 { expect parents_of(population, id) is (4 | 6, 5 | 7) }
}

test "a drawn parent neither moves nor pairs at random" (seed: u64) {
  var population = two_groups(seed)
  to = each(0, 1)
  children: List<Size> = if to == 0 { [9, 0] } else { [1, 8] }
  moves = [everyone_moves(0, to), everyone_moves(1, 1 - to)]
  _ = population.breed_with_orders(children, moves, [order(:named(0), :drawn_from(0), 0, 1)])
  other_man = if parents_of(population, 8) == (0, 1) { 3 } else { 1 }
  for id in 9..=16 { expect parents_of(population, id) == (2, other_man) }
}

// The women are 8, 10 and 12. 9 is the brother of 8, and 11 is a half brother of both and the
// brother of 10. 12 and 13 are siblings from another family. All were born in group 0.
fn with_relatives(seed: u64) -> Population {
  var population = two_groups(seed)
  couples = [(0, 1), (2, 1), (4, 5)]
  orders = couples.map(((mother, father)) => named_order(mother, father, 0, 2))
  _ = population.breed_with_orders([6, 0], [], orders)
  population
}

test "a relative within the limit is never drawn, and is left for a later order" (seed: u64) {
  var population = with_relatives(seed)
  (of_8, of_12) = (order(:named(8), :drawn_from(0), 0, 1), order(:named(12), :drawn_from(0), 0, 1))
  expect population.breed_with_orders([2, 0], [], [of_8, of_8]) fails BadOrder {
    place: 1,
    reason: :nobody_to_draw(0),
  }

  _ = population.breed_with_orders([3, 0], [], [of_8, of_12, of_12])
  expect parents_of(population, 14) == (8, 13)
  expect [parents_of(population, 15), parents_of(population, 16)].sorted() == [(12, 9), (12, 11)]
}

test "only the newest generation is drawn from, by the group of their birth" (seed: u64) {
  // Group 1 has founders, and two children of theirs who were born in group 0.
  var population = with_relatives(seed)
  open = order(:drawn_from(1), :named(9), 0, 1)
  expect population.breed_with_orders([1, 0], [], [open]) fails BadOrder {
    place: 0,
    reason: :nobody_to_draw(1),
  }
}

test "each of two men is drawn under about half of the seeds" {
  var drawn = Map<Size, Int>()
  for seed in 0..1000 {
    var population = two_groups(u64(seed))
    _ = population.breed_with_orders([2, 0], [], father_from_abroad)
    drawn.increment(parents_of(population, 8).1)
  }

  expect 430 <= drawn[5] <= 570 and 430 <= drawn[7] <= 570
}

test "every way to fill several open orders is as likely" {
  // Two of four women are drawn, in one of 12 ways.
  orders = List.filled(2, order(:drawn_from(0), :named(1), 0, 1))
  var ways = Map<(Size, Size), Int>()
  for seed in 0..2400 {
    var population = Population.new(Setup {
      founders: [8],
      chromosome_lengths: [1],
      cousin_limit: 1,
      seed: u64(seed),
    })

    _ = population.breed_with_orders([2], [], orders)
    ways.increment((parents_of(population, 8).0, parents_of(population, 9).0))
  }

  // That's four standard deviations on each side.
  expect ways.size == 12 and ways.all((_, count) => 146 <= count <= 254)
}
