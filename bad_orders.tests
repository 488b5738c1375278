// Tests the orders that are refused: for which reason, in what words, and ahead of which other
// refusals. Orders that are filled are in named_orders.tests and open_orders.tests.
import ./helpers { everyone_moves, named_order, order, two_groups, with_half_siblings }
import ./src/mixing { BadMixing, MixingRate }
import ./src/orders { BadOrder, Order, OrderProblem, Parent, check_orders }
import ./src/pedigree { Person }
import ./src/samples { child, founder }

test "a bad order is refused with its place and its reason, and changes nothing" (seed: u64) {
  refusals: List<(Order, OrderProblem)> = [
    (named_order(0, 15, 0, 1), :unknown_person(15)),
    (named_order(0, 9, 0, 1), :not_newest(0)),
    (named_order(9, 10, 0, 1), :wrong_sex(9)),
    (named_order(8, 9, 2, 1), :unknown_group(2)),
    (named_order(8, 9, 0, 0), :no_children),
    (named_order(8, 11, 0, 1), :too_close(0)),
    (named_order(12, 11, 0, 5), :too_close(5)),
    (named_order(8, 9, 0, 2), :too_many(0)),
  ]

  var refused = with_half_siblings(seed), direct = with_half_siblings(seed)
  for (bad, reason) in refusals {
    expect refused.breed_with_orders([2, 0], [], [named_order(10, 11, 0, 1), bad]) fails BadOrder {
      place: 1,
      reason,
    }
  }

  good = [named_order(10, 11, 0, 1), named_order(12, 9, 0, 1)]
  expect refused.breed_with_orders([2, 0], [], good) == direct.breed_with_orders([2, 0], [], good)
  expect refused == direct
}

test "groups and rates are refused before a bad order, and a missing couple after it" {
  var population = two_groups(1)
  bad = [named_order(0, 1, 0, 1), named_order(2, 1, 0, 0)]
  too_high = [everyone_moves(0, 1), everyone_moves(0, 0)]
  expect population.breed_with_orders([3], too_high, bad) fails :wrong_group_count(2, 1)
  expect population.breed_with_orders([3, 0], too_high, bad) fails :rates_too_high(0)
  expect population.breed_with_orders([3, 0], [everyone_moves(0, 1)], bad) fails BadOrder {
    place: 1,
    reason: :no_children,
  }

  expect population.breed_with_orders([3, 0], [everyone_moves(0, 1)], bad[..1]) fails :no_couple(
    0,
    0,
    0,
  )
}

test "a bad open order is refused for its first reason" (seed: u64) {
  refusals: List<(Order, OrderProblem)> = [
    (order(:drawn_from(0), :drawn_from(2), 0, 0), :both_open),
    (order(:drawn_from(2), :named(0), 0, 1), :wrong_sex(0)),
    (order(:named(0), :drawn_from(2), 3, 1), :unknown_group(2)),
    (order(:named(0), :drawn_from(1), 0, 0), :no_children),
    (order(:named(0), :drawn_from(1), 0, 2), :too_many(0)),
  ]

  var population = two_groups(seed)
  for (bad, reason) in refusals {
    expect population.breed_with_orders([1, 0], [], [bad]) fails BadOrder { place: 0, reason }
  }
}

test "an order with nobody to draw is refused after the checks, and changes nothing" (seed: u64) {
  var refused = two_groups(seed), direct = two_groups(seed)
  var orders = List.filled(3, order(:drawn_from(1), :named(1), 0, 1))
  expect refused.breed_with_orders([4, 0], [], orders) fails BadOrder {
    place: 2,
    reason: :nobody_to_draw(1),
  }

  orders.push(named_order(0, 9, 0, 1))
  expect refused.breed_with_orders([4, 0], [], orders) fails BadOrder {
    place: 3,
    reason: :unknown_person(9),
  }

  good = [order(:named(0), :drawn_from(1), 0, 2)]
  expect refused.breed_with_orders([2, 0], [], good) == direct.breed_with_orders([2, 0], [], good)
  expect refused == direct
}

test "rates are refused before an order with nobody to draw, and a missing couple after it" {
  var population = two_groups(1)
  orders = List.filled(3, order(:named(4), :drawn_from(0), 1, 1))
  unknown = [MixingRate { from: 0, to: 2, per_million: 1 }]
  expect population.breed_with_orders([1, 3], unknown, orders) fails BadMixing
  expect population.breed_with_orders([1, 3], [], orders) fails BadOrder {
    place: 2,
    reason: :nobody_to_draw(0),
  }

  // Both of group 0's men are drawn.
  expect population.breed_with_orders([1, 3], [], orders[..2]) fails :no_couple(0, 2, 0)
}

// The tests below give `check_orders` this pedigree, which is written by hand.
const family: List<Person> = [
  founder(:female),
  founder(:male),
  founder(:female),
  founder(:male),
  child(1, :female, 2, 1),
  child(1, :male, 2, 1),  // 5 is the brother of 4.
  child(1, :male, 0, 1),  // 6 is her half brother.
  child(1, :male, 0, 3),  // 7 is no relative of hers.
]

const first_adult = 4

// Checks one order for two groups, which are to have 3 children and none.
fn problem(mother: Parent, father: Parent, group: Size, children: Size) -> OrderProblem? {
  check_orders([order(mother, father, group, children)], family, first_adult, [3, 0], 1) catch e {
    return e.reason
  }

  none
}

// Each row mends what the one before it was refused for, and is wrong in every later way it can be.
test problem {
  :named(9), :named(8), 2, 0 => :unknown_person(9)
  :named(1), :named(8), 2, 0 => :unknown_person(8)
  :named(1), :named(0), 2, 0 => :not_newest(1)
  :named(5), :named(0), 2, 0 => :not_newest(0)
  :named(5), :named(4), 2, 0 => :wrong_sex(5)
  :named(4), :named(4), 2, 0 => :wrong_sex(4)
  :named(4), :named(5), 2, 0 => :unknown_group(2)
  :named(4), :named(5), 1, 0 => :no_children
  :named(4), :named(5), 1, 4 => :too_close(2)
  :named(4), :named(6), 1, 4 => :too_close(1)
  :named(4), :named(7), 1, 4 => :too_many(1)
  :named(4), :named(7), 0, 4 => :too_many(0)
  :named(4), :named(7), 0, 3 => none
}

// The same, with a parent left open.
test problem {
  :drawn_from(2), :drawn_from(2), 3, 0 => :both_open
  :named(9), :drawn_from(2), 3, 0      => :unknown_person(9)
  :named(1), :drawn_from(2), 3, 0      => :not_newest(1)
  :named(5), :drawn_from(2), 3, 0      => :wrong_sex(5)
  :named(4), :drawn_from(2), 3, 0      => :unknown_group(2)
  :named(4), :drawn_from(0), 3, 0      => :unknown_group(3)
  :named(4), :drawn_from(0), 1, 0      => :no_children
  :named(4), :drawn_from(0), 1, 4      => :too_many(1)
  :named(4), :drawn_from(0), 0, 3      => none
  :drawn_from(2), :named(8), 3, 0      => :unknown_person(8)
  :drawn_from(2), :named(0), 3, 0      => :not_newest(0)
  :drawn_from(2), :named(4), 3, 0      => :wrong_sex(4)
  :drawn_from(2), :named(5), 3, 0      => :unknown_group(2)
  :drawn_from(1), :named(5), 3, 0      => :unknown_group(3)
  :drawn_from(1), :named(5), 1, 0      => :no_children
  :drawn_from(1), :named(5), 1, 4      => :too_many(1)
  :drawn_from(1), :named(5), 0, 3      => none
}

test "a limit of 0 lets siblings be ordered a child" {
  expect check_orders([named_order(4, 5, 0, 1)], family, first_adult, [1], 0) succeeds
}

// Checks orders for one couple, which are written as (group, children).
fn check_sizes(sizes: [(Size, Size)], numbers: [Size]) {
  orders = sizes.map(((group, children)) => named_order(4, 7, group, children))
  check_orders(orders, family, first_adult, numbers, 1)
}

test "each group's orders add up, and the first one past its number is refused" {
  expect check_sizes([(0, 2), (1, 2), (0, 1)], [3, 2]) succeeds
  expect check_sizes([(0, 2), (1, 2), (0, 2), (2, 0)], [3, 2]) fails BadOrder {
    place: 2,
    reason: :too_many(0),
  }
}

test "the largest orders don't overflow" {
  most: Size = 1 << 56
  expect check_sizes(List.filled(300, (Size(0), most)), [most]) fails BadOrder {
    place: 1,
    reason: :too_many(0),
  }
}

fn message(reason: OrderProblem) -> Text { "{BadOrder { place: 3, reason }}" }

test message {
  :both_open         => "order 3 can't be filled: it leaves both parents open"
  :nobody_to_draw(1) => "order 3 can't be filled: nobody can be drawn from group 1"
  :unknown_person(9) => "order 3 can't be filled: there's no person 9"
  :not_newest(1)     => "order 3 can't be filled: person 1 isn't of the newest generation"
  :wrong_sex(5)      => "order 3 can't be filled: person 5 is of the wrong sex"
  :unknown_group(2)  => "order 3 can't be filled: there's no group 2"
  :no_children       => "order 3 can't be filled: it has no children"
  :too_close(2)      => "order 3 can't be filled: its parents are too closely related, through person 2"
  :too_many(1)       => "order 3 can't be filled: it takes group 1 past its number of children"
}
