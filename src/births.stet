// Decides who is born in the next generation, and to whom.
import random { Rng }
import ./mixing { are_listed_once }
import ./orders {
  Order, are_ids_of, has_no_unordered_half_siblings, has_turn, is_chosen, is_ordered_turn,
  ordered_in, parents_by_group, share_only_named,
}
import ./pairing { pair_up }
import ./pedigree { Parents, Person, has_separate_generations, is_generation, sex_by_birth_order }
import ./relatives { are_same_or_apart, has_couple, may_pair }

// Why a generation wasn't bred.
pub type CannotBreed =
  // The numbers of children weren't given for exactly the population's groups.
  | wrong_group_count(expected: Size, given: Size)
  // This group was to have children who weren't ordered, but no two of its adults may pair. This
  // many were left to pair at random there, after orders, draws and moves. If both numbers are
  // above zero, they're too closely related.
  | no_couple(group: Size, women: Size, men: Size)

CannotBreed is Shown {
  fn text(self) -> Text {
    match self {
      :wrong_group_count(expected, given) =>
        "there are {expected} groups, but children were given for {given}"
      :no_couple(group, women, men) => "group {group} has {who_is_left(women, men)}"
    }
  }
}

fn who_is_left(women: Size, men: Size) -> Text {
  counts = (if women == 1 { "1 woman" } else { "{women} women" })
    + (if men == 1 { " and 1 man" } else { " and {men} men" })
  match (women, men) {
    (0, 0) => "no woman and no man left to pair at random ({counts})"
    (0, _) => "no woman left to pair at random ({counts})"
    (_, 0) => "no man left to pair at random ({counts})"
    else => "{counts} left to pair at random, but they're too closely related"
  }
}

// This group is to have more children than its orders give, and none of its adults may pair.
pub spec fn lacks_couple(
  people: [Person],
  adults_by_group: [List<Size>],
  children: [Size],
  orders: [Order],
  cousin_limit: Int,
  group: Int,
) -> Bool {
  0 <= group < children.size
    and group < adults_by_group.size
    and children[group] > ordered_in(orders, group)
    and not has_couple(people, adults_by_group[group], cousin_limit)
}

// These adults are just this many women and men.
pub spec fn are_counted(people: [Person], adults: [Size], women: Int, men: Int) -> Bool {
  women == adults.count(id => id < people.size and people[id].sex == :female)
    and men == adults.count(id => id < people.size and people[id].sex == :male)
}

// All that has been decided about a generation by the time that its adults pair.
pub data Arrangement {
  generation: Size,
  // Each group's number, which includes its ordered children.
  children: [Size],
  orders: [Order],
  // Each order's couple, at the order's own place in the list.
  chosen: [Parents],
  // Those who are left to pair at random, by the group where they settled.
  adults_by_group: [List<Size>],
}

// A generation is born group by group. This child has this index in it, and their turn is how many
// of their own group came before them.
spec fn turn_of(index: Int, child: Person, children: [Size]) -> Int {
  index - children[..child.group].sum()
}

// The child has one of their group's first turns, which go to its orders.
spec fn is_ordered(index: Int, child: Person, children: [Size], orders: [Order]) -> Bool {
  turn_of(index, child, children) < ordered_in(orders, child.group)
}

// Each child's parents may pair. If the child's turn is an order's, they're that order's couple,
// and otherwise they're two of the group's adults.
spec fn are_planned(
  births: [Person],
  arranged: Arrangement,
  people: [Person],
  cousin_limit: Int,
) -> Bool {
  Arrangement { children, orders, chosen, adults_by_group, .. } = arranged
  every index, child in births {
    child.group < children.size
      and child.group < adults_by_group.size
      and child.parents is some(couple)
      and may_pair(people, couple, cousin_limit)
      and if is_ordered(index, child, children, orders) {
        is_ordered_turn(orders, chosen, child.group, turn_of(index, child, children), couple)
      } else {
        adults_by_group[child.group].has(couple.mother)
          and adults_by_group[child.group].has(couple.father)
      }
  }
}

// The group needs a random couple, and its adults have none.
spec fn Arrangement.lacks_couple(self, people: [Person], cousin_limit: Int, group: Int) -> Bool {
  lacks_couple(people, @adults_by_group, @children, @orders, cousin_limit, group)
}

// Pairs the adults of each group. The group's ordered children come first, and each of the rest
// goes to a random couple.
pub fn plan_births(
  arranged: Arrangement,
  people: [Person],
  cousin_limit: Size,
  edit rng: Rng,
) -> List<Person> fails CannotBreed {
  require arranged.adults_by_group.size == arranged.children.size
  proved require every adults in arranged.adults_by_group {
    every id in adults { id < people.size and not is_chosen(arranged.chosen, id) }
  }

  proved require arranged.chosen.size == arranged.orders.size
  proved require every order in arranged.orders { order.group < arranged.children.size }
  proved require every couple in arranged.chosen {
    may_pair(people, couple, cousin_limit)
      and every other in arranged.chosen { share_only_named(arranged.orders, couple, other) }
  }

  proved require are_listed_once(arranged.adults_by_group), has_separate_generations(people)
  claim fails
    == any group in 0..arranged.children.size { arranged.lacks_couple(people, cousin_limit, group) }

  claim if fails e {
    e is :no_couple(group, women, men)
      and arranged.lacks_couple(people, cousin_limit, group)
      and are_counted(people, arranged.adults_by_group[group], women, men)
  }

  claim if succeeds { has_no_unordered_half_siblings(result, arranged.orders) }
  claim if succeeds {
    is_generation(result, arranged.generation, arranged.children)
  }

  claim if succeeds {
    every group, count in arranged.children { result.count(child => child.group == group) == count }
  }

  claim if succeeds { are_planned(result, arranged, people, cousin_limit) }

  Arrangement { generation, children, orders, chosen, adults_by_group } = arranged
  ordered = parents_by_group(orders, chosen, children.size)
  var births = List<Person>()
  for group, count in children {
    // A group is paired even if it needs no random couple. Pairing uses random numbers, so skipping
    // it would change what recorded seeds give.
    couples = pair_up(people, adults_by_group[group], cousin_limit, edit rng)
    for turn in 0..count {
      invariant births.size == children[..group].sum() + turn

      // The earlier groups have all of their children, and the later ones have none yet.
      invariant every other, wanted in children {
        births.count(child => child.group == other)
          == if other < group { wanted } else if other == group { turn } else { 0 }
      }

      // A group is refused at its first child who wasn't ordered, or not at all.
      invariant turn <= ordered[group].size or not couples.is_empty()
      invariant are_planned(births, arranged, people, cousin_limit)
      invariant has_no_unordered_half_siblings(births, orders)
      invariant every child in births {
        child.group <= group
          and child.parents is some(couple)
          and (chosen.has(couple)
            or (adults_by_group[child.group].has(couple.mother)
              and adults_by_group[child.group].has(couple.father)
              and if child.group == group { couples.has(couple) }))
      }

      parents = ordered[group].get(turn)
        else rng.choice(couples)
        else fail no_couple_in(group, people, adults_by_group[group])

      prove if turn < ordered[group].size {
        is_ordered_turn(orders, chosen, group, turn, parents)
          and chosen.has(parents)
          and may_pair(people, parents, cousin_limit)
      }

      // This group's couples have nobody in common, and other groups have other adults.
      prove every couple in couples { are_same_or_apart(couple, parents) }
      prove every other in 0..group {
        not adults_by_group[other].has(parents.mother)
          and not adults_by_group[other].has(parents.father)
      }

      births.push(Person { generation, group, sex: sex_by_birth_order(births.size), parents })
    }
  }

  births
}

fn no_couple_in(group: Size, people: [Person], adults: [Size]) -> CannotBreed {
  proved require every id in adults { id < people.size }

  women = adults.count(id => people[id].sex == :female)
  men = adults.count(id => people[id].sex == :male)
  :no_couple(group, women, men)
}

// The children who have an order's turns are just those whose ids are given for it.
pub proof fn orders_are_filled(
  births: [Person],
  generation: Int,
  children: [Size],
  orders: [Order],
  chosen: [Parents],
  by_order: [List<Size>],
  first: Int,
) {
  require is_generation(births, generation, children)
  require every group, count in children { ordered_in(orders, group) <= count }
  require every index, child in births {
    if is_ordered(index, child, children, orders) {
      child.parents is some(couple)
        and is_ordered_turn(orders, chosen, child.group, turn_of(index, child, children), couple)
    }
  }

  require chosen.size == orders.size
  require by_order.size == orders.size
    and every place, ids in by_order { are_ids_of(ids, orders, place, children, first) }

  claim every place, ids in by_order {
    every id in ids {
      0 <= id - first < births.size
        and births[id - first].parents == chosen[place]
        and births[id - first].group == orders[place].group
    }
  }

  claim every index, child in births {
    if is_ordered(index, child, children, orders) {
      any ids in by_order {
        any id in ids { id == first + index }
      }
    }
  }

  prove every index, child in births {
    if is_ordered(index, child, children, orders) {
      any ids in by_order {
        any id in ids { id == first + index }
      }
    }
  } by {
    turn = turn_of(index, child, children)
    prove every place in 0..orders.size {
      if has_turn(orders, place, child.group, turn) {
        by_order[place][turn - ordered_in(orders[..place], child.group)] == first + index
      }
    }
  }
}
