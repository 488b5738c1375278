// Decides who is born in the next generation, and to whom.
import random { Rng }
import ./mixing { are_listed_once }
import ./orders { Order, ordered_in, parents_by_group }
import ./pairing { are_same_or_apart, has_couple, has_no_half_siblings, may_pair, pair_up }
import ./pedigree { Person, has_separate_generations, is_generation, sex_by_birth_order }

// Why a generation wasn't bred.
pub type CannotBreed =
  // The numbers of children weren't given for exactly the population's groups.
  | wrong_group_count(expected: Size, given: Size)
  // This group was to have children who weren't ordered, but no two of its adults may pair.
  | no_couple(group: Size)

CannotBreed is Shown {
  fn text(self) -> Text {
    match self {
      :wrong_group_count(expected, given) =>
        "there are {expected} groups, but children were given for {given}"
      :no_couple(group) => "group {group} has no woman and man who are unrelated enough to pair"
    }
  }
}

// This group is to have more children than its orders give, and none of its adults may pair.
pub spec fn lacks_couple(
  people: [Person],
  adults_by_group: [List<Size>],
  children: [Size],
  orders: [Order],
  cousin_limit: Int,
  group: Int,
) -> Bool {
  0 <= group < children.size
    and group < adults_by_group.size
    and children[group] > ordered_in(orders, group)
    and not has_couple(people, adults_by_group[group], cousin_limit)
}

// Pairs the adults of each group. The group's ordered children come first, and each of the rest
// goes to a random couple.
pub fn plan_births(
  people: [Person],
  adults_by_group: [List<Size>],
  children: [Size],
  orders: [Order],
  generation: Size,
  cousin_limit: Size,
  edit rng: Rng,
) -> List<Person> fails CannotBreed {
  require adults_by_group.size == children.size
  proved require every adults in adults_by_group {
    every id in adults { id < people.size }
  }

  proved require are_listed_once(adults_by_group), has_separate_generations(people)
  claim fails == any group in 0..children.size {
    lacks_couple(people, adults_by_group, children, orders, cousin_limit, group)
  }

  claim if fails e {
    e is :no_couple(group)
      and lacks_couple(people, adults_by_group, children, orders, cousin_limit, group)
  }

  claim if succeeds { has_no_half_siblings(result) }
  claim if succeeds { is_generation(result, generation, children) }
  claim if succeeds {
    every group, count in children { result.count(child => child.group == group) == count }
  }

  claim if succeeds {
    every child in result {
      child.parents is some(couple)
        and may_pair(people, couple, cousin_limit)
        and adults_by_group[child.group].has(couple.mother)
        and adults_by_group[child.group].has(couple.father)
    }
  }

  ordered = parents_by_group(orders, children.size)
  var births = List<Person>()
  for group, count in children {
    couples = pair_up(people, adults_by_group[group], cousin_limit, edit rng)
    for index in 0..count {
      invariant births.size == children[..group].sum() + index
      invariant every other, wanted in children {
        births.count(child => child.group == other)
          == if other < group { wanted } else if other == group { index } else { 0 }
      }

      // A group is refused at its first child, or not at all.
      invariant index == 0 or not couples.is_empty()
      invariant every child in births {
        child.group <= group
          and child.parents is some(couple)
          and adults_by_group[child.group].has(couple.mother)
          and adults_by_group[child.group].has(couple.father)
          and if child.group == group { couples.has(couple) }
      }

      parents = ordered[group].get(index) else rng.choice(couples) else fail :no_couple(group)

      // This group's couples have nobody in common, and other groups have other adults.
      prove every couple in couples { are_same_or_apart(couple, parents) }
      prove every other in 0..group {
        not adults_by_group[other].has(parents.mother)
          and not adults_by_group[other].has(parents.father)
      }

      births.push(Person { generation, group, sex: sex_by_birth_order(births.size), parents })
    }
  }

  births
}
