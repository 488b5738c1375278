// Tests generated histories, with orders, against slow and plain forms of the rules.
import random { Rng }
import ./ancestors { Newborns, Population }
import ./helpers { named_order }
import ./src/kinship { SharedAncestor }
import ./src/mixing { MixingRate }
import ./src/orders { BadOrder, Order, OrderProblem, Parent }
import ./src/pedigree { Parents, Person, Sex }
import ./src/plain { all_lines, share_ancestor }
import ./src/samples { Few }
import ./src/setup { Setup }

const sizes: List<Size> = [7, 6]
const generation_size = 13
const rates: List<MixingRate> = [MixingRate { from: 0, to: 1, per_million: 200_000 }]

fn in_both_trees(people: [Person], a: Size, b: Size, depth: Int) -> List<Size> {
  (of_a, of_b) = (all_lines(people, a, depth), all_lines(people, b, depth))
  List.filled_by(people.size, id => Size(id)).filter(id => of_a.has(id) and of_b.has(id))
}

fn named_in(order: Order) -> List<Size> {
  [order.mother, order.father].filter_map(parent => if parent is :named(id) { id } else { none })
}

fn groups_to_draw_from(order: Order) -> List<Size> {
  parents = [order.mother, order.father]
  parents.filter_map(parent => if parent is :drawn_from(group) { group } else { none })
}

// Returns every reason to refuse the last of these orders, in the order in which they count.
fn plain_problems(people: [Person], orders: [Order], cousin_limit: Few) -> List<OrderProblem> {
  last = orders[orders.size - 1]
  Order { mother, father, group, children } = last
  named = named_in(last)
  var found = List<OrderProblem>()
  if named.is_empty() { found.push(:both_open) }
  for id in named {
    if id >= people.size { found.push(:unknown_person(id)) }
  }

  if not found.is_empty() { return found }

  for id in named {
    if id < people.size - generation_size { found.push(:not_newest(id)) }
  }

  if mother is :named(id) and people[id].sex == :male { found.push(:wrong_sex(id)) }
  if father is :named(id) and people[id].sex == :female { found.push(:wrong_sex(id)) }
  for given in groups_to_draw_from(last) + [group] {
    if given >= sizes.size { found.push(:unknown_group(given)) }
  }

  if children == 0 { found.push(:no_children) }
  if named is [a, b] and in_both_trees(people, a, b, cousin_limit).last() is some(id) {
    found.push(:too_close(id))
  }

  total = orders.filter(order => order.group == group).sum(order => order.children)
  if group < sizes.size and total > sizes[group] { found.push(:too_many(group)) }
  found
}

// Returns every couple that the next order could have, after the first ones had these.
fn plain_couples(
  people: [Person],
  orders: [Order],
  earlier: [Parents],
  cousin_limit: Few,
) -> List<Parents> {
  taken = orders.flat_map(named_in) + earlier.flat_map(couple => [couple.mother, couple.father])
  order = orders[earlier.size]
  var couples = List<Parents>()
  for mother in candidates(people, order.mother, :female, taken) {
    for father in candidates(people, order.father, :male, taken) {
      if not share_ancestor(people, mother, father, cousin_limit) {
        couples.push(Parents { mother, father })
      }
    }
  }

  couples
}

fn candidates(people: [Person], parent: Parent, sex: Sex, taken: [Size]) -> List<Size> {
  adults = List.filled_by(generation_size, index => Size(people.size - 1 - index))
  match parent {
    :named(id) => [id]
    :drawn_from(group) =>
      adults.filter(id => people[id].group == group and people[id].sex == sex and not taken.has(id))
  }
}

// Tries every way to go on from the `earlier` couples, for one that leaves none at this place.
fn may_run_out(
  people: [Person],
  orders: [Order],
  earlier: [Parents],
  place: Size,
  cousin_limit: Few,
) -> Bool {
  couples = plain_couples(people, orders, earlier, cousin_limit)
  if earlier.size == place { return couples.is_empty() }
  couples.any(couple => may_run_out(people, orders, earlier + [couple], place, cousin_limit))
}

// Most are named adults, though not always of the right sex.
fn random_parent(people: [Person], edit rng: Rng) -> Parent {
  if rng.below(8) == 0 { return :drawn_from(rng.below(9) / 4) }
  :named(max(people.size - generation_size - 1, 0) + rng.below(generation_size + 2))
}

fn random_order(people: [Person], edit rng: Rng) -> Order {
  Order {
    mother: random_parent(people, edit rng),
    father: random_parent(people, edit rng),
    group: rng.below(9) / 4,
    children: rng.below(4),
  }
}

// Tries some orders, expects the bad ones to be refused, and returns the rest.
fn good_orders(edit population: Population, cousin_limit: Few, edit rng: Rng) -> List<Order> {
  people = copy population.people()
  var orders = List<Order>()
  for _ in 0..rng.below(60) {
    orders.push(random_order(people, edit rng))
    reason = plain_problems(people, orders, cousin_limit).first() else continue
    expect population.breed_with_orders(sizes, rates, orders) fails BadOrder {
      place: orders.size - 1,
      reason,
    }

    _ = orders.pop()
  }

  orders
}

fn couple_of(child: Person) -> Parents { child.parents else panic("a child has parents") }

fn expect_filled(people: [Person], born: Newborns, orders: [Order], cousin_limit: Few) {
  first = people.size - generation_size
  expect born.all == List.filled_by(generation_size, index => Size(first + index))
  expect people[first..].map(child => child.group) == [0, 0, 0, 0, 0, 0, 0, 1, 1, 1, 1, 1, 1]
  expect born.by_order.map(ids => ids.size) == orders.map(order => order.children)

  var next = [first, first + sizes[0]], chosen = List<Parents>()
  for place, order in orders {
    couple = couple_of(people[next[order.group]])
    expect plain_couples(people[..first], orders, chosen, cousin_limit).has(couple)
    chosen.push(couple)
    for id in born.by_order[place] {
      expect id == next[order.group]
      expect couple_of(people[id]) == couple
      next[order.group] += 1
    }
  }

  taken = chosen.flat_map(couple => [couple.mother, couple.father])
  ordered = born.by_order.flatten()
  random_couples = born.all.filter(id => not ordered.has(id)).map(id => couple_of(people[id]))
  for a in random_couples {
    expect not taken.has(a.mother) and not taken.has(a.father)
    expect not share_ancestor(people, a.mother, a.father, cousin_limit)
    expect random_couples.all(b => (a.mother == b.mother) == (a.father == b.father))
  }
}

// Breeds a generation, and drops each order for which nobody can be drawn.
fn breed_drawable(
  edit population: Population,
  edit orders: List<Order>,
  cousin_limit: Few,
) -> Newborns {
  loop {
    return population.breed_with_orders(sizes, rates, orders) catch BadOrder(refusal) {
      expect refusal.reason is :nobody_to_draw(group)
        and groups_to_draw_from(orders[refusal.place]) == [group]
      expect may_run_out(population.people(), orders, [], refusal.place, cousin_limit)
      _ = orders.remove(refusal.place)
      continue
    }
  }
}

// Breeds up to four generations and checks each. It tries other orders if a group has no couple.
fn ordered_history(seed: u64, cousin_limit: Few) -> Population {
  var rng = random.new(seed)
  var population =
    Population.new(Setup { founders: sizes, chromosome_lengths: [1], cousin_limit, seed })
  for _ in 0..4 {
    var orders = good_orders(edit population, cousin_limit, edit rng)
    born = breed_drawable(
      edit population,
      edit orders,
      cousin_limit,
    ) catch :no_couple(group, _, _) {
      expect orders.filter(order => order.group == group).sum(order => order.children)
        < sizes[group]
      continue
    }

    expect_filled(population.people(), born, orders, cousin_limit)
  }

  population
}

test "possible partners are just those with whom an order is accepted" (
  seed: u64,
  cousin_limit: Few,
) {
  population = ordered_history(seed, cousin_limit)
  people = population.people()
  everyone = List.filled_by(people.size, id => Size(id))
  for id in people.size - generation_size..people.size {
    accepted = everyone.filter(other => {
      (mother, father) = if people[id].sex == :female { (id, other) } else { (other, id) }
      var trial = copy population
      _ = trial.breed_with_orders(
        [1, 0],
        [],
        [named_order(mother, father, 0, 1)],
      ) catch BadOrder(_) {
        return false
      }

      true
    })

    expect population.possible_partners(id) == accepted
  }
}

// Returns the depth of the smallest family tree of this person's that holds the ancestor.
fn depth_of(people: [Person], id: Size, ancestor: Size) -> Size {
  var depth: Size = 0
  while not all_lines(people, id, depth).has(ancestor) { depth += 1 }
  depth
}

fn has_child_among(people: [Person], id: Size, others: [Size]) -> Bool {
  others.any(
    other => people[other].parents is some(couple) and (couple.mother == id or couple.father == id)
  )
}

test "nearest shared ancestors agree with following every line" (
  seed: u64,
  cousin_limit: Few,
  depth: Few,
) {
  population = ordered_history(seed, cousin_limit)
  people = population.people()
  for a in 0..people.size by 5 {
    for b in 0..people.size {
      shared = in_both_trees(people, a, b, depth)
      nearest = shared.filter(id => not has_child_among(people, id, shared))
      expect population.nearest_shared_ancestors(a, b, depth) == nearest.map(id => SharedAncestor {
        id,
        above_first: depth_of(people, a, id),
        above_second: depth_of(people, b, id),
      })
    }
  }
}
