// Tests generated histories, with orders, against slow and plain forms of the rules.
import random { Rng }
import ./ancestors { Newborns, Population }
import ./src/kinship { SharedAncestor }
import ./src/mixing { MixingRate }
import ./src/orders { BadOrder, Order, OrderProblem }
import ./src/pedigree { Parents, Person }
import ./src/plain { all_lines, share_ancestor }
import ./src/setup { Setup }

type Few = Int where 0 <= it <= 3

const sizes: List<Size> = [7, 6]
const generation_size = 13
const rates: List<MixingRate> = [MixingRate { from: 0, to: 1, per_million: 200_000 }]

fn in_both_trees(people: [Person], a: Size, b: Size, depth: Int) -> List<Size> {
  (of_a, of_b) = (all_lines(people, a, depth), all_lines(people, b, depth))
  List.filled_by(people.size, id => Size(id)).filter(id => of_a.has(id) and of_b.has(id))
}

fn named_couple(order: Order) -> Parents {
  (:named(mother), :named(father)) = (order.mother, order.father) else panic("no order is open")
  Parents { mother, father }
}

// Returns every reason to refuse the last of these orders, in the order in which they count.
fn plain_problems(people: [Person], orders: [Order], cousin_limit: Few) -> List<OrderProblem> {
  Order { group, children, .. } = orders[orders.size - 1]
  Parents { mother, father } = named_couple(orders[orders.size - 1])
  var found = List<OrderProblem>()
  for id in [mother, father] {
    if id >= people.size { found.push(:unknown_person(id)) }
  }

  if not found.is_empty() { return found }

  for id in [mother, father] {
    if id < people.size - generation_size { found.push(:not_newest(id)) }
  }

  if people[mother].sex == :male { found.push(:wrong_sex(mother)) }
  if people[father].sex == :female { found.push(:wrong_sex(father)) }
  if group >= sizes.size { found.push(:unknown_group(group)) }
  if children == 0 { found.push(:no_children) }
  if in_both_trees(people, mother, father, cousin_limit).last() is some(id) {
    found.push(:too_close(id))
  }

  total = orders.filter(order => order.group == group).sum(order => order.children)
  if group < sizes.size and total > sizes[group] { found.push(:too_many(group)) }
  found
}

// Most are for two adults, though not always of the right sexes.
fn random_order(people: [Person], edit rng: Rng) -> Order {
  low = max(people.size - generation_size - 1, 0)
  mother = low + rng.below(generation_size + 2)
  father = low + rng.below(generation_size + 2)
  Order {
    mother: :named(mother),
    father: :named(father),
    group: rng.below(9) / 4,
    children: rng.below(4),
  }
}

// Tries some orders, expects the bad ones to be refused, and returns the rest.
fn good_orders(edit population: Population, cousin_limit: Few, edit rng: Rng) -> List<Order> {
  people = copy population.people()
  var orders = List<Order>()
  for _ in 0..rng.below(60) {
    orders.push(random_order(people, edit rng))
    reason = plain_problems(people, orders, cousin_limit).first() else continue
    expect population.breed_with_orders(sizes, rates, orders) fails BadOrder {
      place: orders.size - 1,
      reason,
    }

    _ = orders.pop()
  }

  orders
}

fn couple_of(child: Person) -> Parents { child.parents else panic("a child has parents") }

fn expect_filled(people: [Person], born: Newborns, orders: [Order], cousin_limit: Few) {
  first = people.size - generation_size
  expect born.all == List.filled_by(generation_size, index => Size(first + index))
  expect people[first..].map(child => child.group) == [0, 0, 0, 0, 0, 0, 0, 1, 1, 1, 1, 1, 1]
  expect born.by_order.map(ids => ids.size) == orders.map(order => order.children)

  var next = [first, first + sizes[0]]
  for place, order in orders {
    for id in born.by_order[place] {
      expect id == next[order.group]
      expect couple_of(people[id]) == named_couple(order)
      next[order.group] += 1
    }
  }

  named = orders.map(named_couple).flat_map(couple => [couple.mother, couple.father])
  ordered = born.by_order.flatten()
  random_couples = born.all.filter(id => not ordered.has(id)).map(id => couple_of(people[id]))
  for a in random_couples {
    expect not named.has(a.mother) and not named.has(a.father)
    expect not share_ancestor(people, a.mother, a.father, cousin_limit)
    expect random_couples.all(b => (a.mother == b.mother) == (a.father == b.father))
  }
}

// Breeds up to four generations and checks each. It tries other orders if a group has no couple.
fn ordered_history(seed: u64, cousin_limit: Few) -> Population {
  var rng = random.new(seed)
  var population =
    Population.new(Setup { founders: sizes, chromosome_lengths: [1], cousin_limit, seed })
  for _ in 0..4 {
    orders = good_orders(edit population, cousin_limit, edit rng)
    born = population.breed_with_orders(sizes, rates, orders) catch :no_couple(group) {
      expect orders.filter(order => order.group == group).sum(order => order.children)
        < sizes[group]
      continue
    }

    expect_filled(population.people(), born, orders, cousin_limit)
  }

  population
}

test "possible partners are just those with whom an order is accepted" (
  seed: u64,
  cousin_limit: Few,
) {
  population = ordered_history(seed, cousin_limit)
  people = population.people()
  everyone = List.filled_by(people.size, id => Size(id))
  for id in people.size - generation_size..people.size {
    accepted = everyone.filter(other => {
      (mother, father) = if people[id].sex == :female { (id, other) } else { (other, id) }
      var trial = copy population
      _ = trial.breed_with_orders(
        [1, 0],
        [],
        [Order { mother: :named(mother), father: :named(father), group: 0, children: 1 }],
      ) catch BadOrder(_) {
        return false
      }

      true
    })

    expect population.possible_partners(id) == accepted
  }
}

// Returns the depth of the smallest family tree of this person's that holds the ancestor.
fn depth_of(people: [Person], id: Size, ancestor: Size) -> Size {
  var depth: Size = 0
  while not all_lines(people, id, depth).has(ancestor) { depth += 1 }
  depth
}

fn has_child_among(people: [Person], id: Size, others: [Size]) -> Bool {
  others.any(
    other => people[other].parents is some(couple) and (couple.mother == id or couple.father == id)
  )
}

test "nearest shared ancestors agree with following every line" (
  seed: u64,
  cousin_limit: Few,
  depth: Few,
) {
  population = ordered_history(seed, cousin_limit)
  people = population.people()
  for a in 0..people.size by 5 {
    for b in 0..people.size {
      shared = in_both_trees(people, a, b, depth)
      nearest = shared.filter(id => not has_child_among(people, id, shared))
      expect population.nearest_shared_ancestors(a, b, depth) == nearest.map(id => SharedAncestor {
        id,
        above_first: depth_of(people, a, id),
        above_second: depth_of(people, b, id),
      })
    }
  }
}
