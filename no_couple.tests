// Tests that a refusal for want of a couple gives a reason that's true.
import ./ancestors { Population }
import ./src/births { CannotBreed }
import ./src/mixing { MixingRate }
import ./src/orders { Order, Parent }
import ./src/setup { Setup }

fn founded(founders: [Size], seed: u64 = 1) -> Population {
  Population.new(Setup { founders, chromosome_lengths: [1000], cousin_limit: 1, seed })
}

fn one_child(mother: Size, father: Parent) -> Order {
  Order { mother: :named(mother), father, group: 0, children: 1 }
}

fn everyone_moves(from: Size, to: Size) -> MixingRate {
  MixingRate { from, to, per_million: 1_000_000 }
}

fn refusal(
  take population: Population,
  children: [Size],
  mixing: [MixingRate],
  orders: [Order],
) -> CannotBreed? {
  _ = population.breed_with_orders(children, mixing, orders) catch CannotBreed(why) { return why }
  none
}

fn message(why: CannotBreed?) -> Text { "{why else panic("it wasn't refused")}" }

test "orders can take all of a group's women" {
  why = refusal(founded([4, 4]), [3, 0], [], [one_child(0, :named(1)), one_child(2, :named(1))])
  expect message(why) == "group 0 has no woman left to pair at random (0 women and 1 man)"
}

test "draws can take all of a group's men" {
  why = refusal(founded([4, 4]), [3, 0], [], List.filled(2, one_child(0, :drawn_from(0))))
  expect message(why) == "group 0 has no man left to pair at random (1 woman and 0 men)"
}

test "a draw can take another group's only man" {
  why = refusal(founded([2, 2]), [1, 1], [], [one_child(0, :drawn_from(1))])
  expect message(why) == "group 1 has no man left to pair at random (1 woman and 0 men)"
}

test "moves can take everyone" {
  why = refusal(founded([4, 4]), [3, 0], [everyone_moves(0, 1)], [])
  expect message(why)
    == "group 0 has no woman and no man left to pair at random (0 women and 0 men)"
}

test "a group may have had nobody" {
  why = refusal(founded([4, 0]), [0, 1], [], [])
  expect message(why)
    == "group 1 has no woman and no man left to pair at random (0 women and 0 men)"
}

test "siblings are too closely related" {
  var population = founded([2])
  _ = population.breed([4], [])
  why = refusal(population, [1], [], [])
  expect message(why)
    == "group 0 has 2 women and 2 men left to pair at random, but they're too closely related"
}
