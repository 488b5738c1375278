// Tests refusals for want of a couple: when they come, and that their reasons are true.
import ./ancestors { Population }
import ./helpers { everyone_moves, founded, named_order, order, parents_of, tiny }
import ./src/births { CannotBreed }
import ./src/mixing { MixingRate }
import ./src/orders { Order }

fn refusal(
  take population: Population,
  children: [Size],
  mixing: [MixingRate],
  orders: [Order],
) -> CannotBreed? {
  _ = population.breed_with_orders(children, mixing, orders) catch CannotBreed(why) { return why }
  none
}

fn message(why: CannotBreed?) -> Text { "{why else panic("it wasn't refused")}" }

test "orders can take all of a group's women" {
  why = refusal(founded([4, 4]), [3, 0], [], [named_order(0, 1, 0, 1), named_order(2, 1, 0, 1)])
  expect why == :no_couple(0, 0, 1)
  expect message(why) == "group 0 has no woman left to pair at random (0 women and 1 man)"
}

test "draws can take all of a group's men" {
  why = refusal(founded([4, 4]), [3, 0], [], List.filled(2, order(:named(0), :drawn_from(0), 0, 1)))
  expect why == :no_couple(0, 1, 0)
  expect message(why) == "group 0 has no man left to pair at random (1 woman and 0 men)"
}

test "a draw can take another group's only man" {
  why = refusal(founded([2, 2]), [1, 1], [], [order(:named(0), :drawn_from(1), 0, 1)])
  expect why == :no_couple(1, 1, 0)
  expect message(why) == "group 1 has no man left to pair at random (1 woman and 0 men)"
}

test "moves can take everyone" {
  why = refusal(founded([4, 4]), [3, 0], [everyone_moves(0, 1)], [])
  expect why == :no_couple(0, 0, 0)
  expect message(why)
    == "group 0 has no woman and no man left to pair at random (0 women and 0 men)"
}

test "a group may have had nobody" {
  why = refusal(founded([4, 0]), [0, 1], [], [])
  expect why == :no_couple(1, 0, 0)
  expect message(why)
    == "group 1 has no woman and no man left to pair at random (0 women and 0 men)"
}

test "of several groups with no couple, the first is named" {
  var population = founded([1, 1, 2])
  expect population.breed([1, 1, 1], []) fails :no_couple(0, 1, 0)
  expect population.breed([0, 1, 1], []) fails :no_couple(1, 0, 1)
  expect population.breed([0, 0, 1], []) == [4]
  expect parents_of(population, 4) == (2, 3)
}

test "siblings are too closely related" {
  var population = founded([2])
  _ = population.breed([4], [])
  why = refusal(population, [1], [], [])
  expect why == :no_couple(0, 2, 2)
  expect message(why)
    == "group 0 has 2 women and 2 men left to pair at random, but they're too closely related"
}

test "the message gives large numbers in full" {
  expect "{CannotBreed.no_couple(1, 1, 3000)}"
    == "group 1 has 1 woman and 3000 men left to pair at random, but they're too closely related"
}

test "a group of siblings can only breed if the limit allows it" {
  var strict = tiny([2], 1), lax = tiny([2], 0)
  expect strict.breed([6], []) succeeds and lax.breed([6], []) succeeds
  expect strict.breed([6], []) fails :no_couple(0, 3, 3)
  expect lax.breed([6], []) succeeds
}

test "a generation with no children ends the line" {
  var population = tiny([4])
  expect population.breed([0], []) == []
  expect population.breed([1], []) fails :no_couple(0, 0, 0)
}

test "a refused generation has no effect on the next attempt" {
  var refused = tiny([6, 1]), direct = tiny([6, 1])
  expect refused.breed([5, 5], []) fails :no_couple(1, 1, 0)
  expect refused.breed([5, 0], []) == direct.breed([5, 0], [])
  expect refused == direct
}

type FamilySize = Int where 0 <= it <= 5

// Each of the first two groups is one family of this many siblings, and the third has nobody.
fn families(sizes: [FamilySize; 2], cousin_limit: Size, seed: u64) -> Population {
  var population = founded([2, 2, 0], cousin_limit, seed)
  _ = population.breed([sizes[0], sizes[1], 0], [])
  population
}

test "a refusal counts who is left, and blames relatives just if a lower limit would help" (
  seed: u64,
  sizes: [FamilySize; 2],
) {
  set_time_limit(120s)
  (strict, lax) = (families(sizes, 1, seed), families(sizes, 0, seed))

  // The first woman may be named in orders that draw men from the second family.
  draws = each(0..3)
  orders = List.filled(draws, order(:named(4), :drawn_from(1), 0, 1))
  men_abroad = strict.people()[4..].count(adult => adult.group == 1 and adult.sex == :male)
  if draws > 0 and (sizes[0] == 0 or men_abroad < draws) { return }

  // Each family settles in one group, and one group is to have a child who wasn't ordered.
  homes: [Size; 2] = [each(0..3), each(0..3)]
  group = each(0..3)
  mixing = [everyone_moves(0, homes[0]), everyone_moves(1, homes[1])]
  var children: List<Size> = [draws, 0, 0]
  children[group] += 1

  settled = strict.people()[4..].filter(adult => homes[adult.group] == group)
  women = settled.count(adult => adult.sex == :female) - Int(draws > 0 and homes[0] == group)
  men = settled.count(adult => adult.sex == :male) - (if homes[1] == group { draws } else { 0 })

  why = refusal(strict, children, mixing, orders) else {
    expect women > 0 and men > 0
    return
  }

  expect why == :no_couple(group, women, men)

  text = "{why}"
  expect text.starts_with("group {group} ")
  expect text.contains("{women.with_noun("woman", "women")} and {men.with_noun("man", "men")}")
  expect text.contains("no woman") == (women == 0) and text.contains("no man") == (men == 0)
  expect text.contains("relat") == (refusal(lax, children, mixing, orders) is none)
}
