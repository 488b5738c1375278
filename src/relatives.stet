// The rule on relatives: who may pair with whom. Only claims use it, and it has no code.
import ./pedigree {
  Parents, Person, are_unrelated, births_keep_descent, is_adult, is_parent, is_shared_ancestor,
}

// The couple are a woman and a man who have no ancestor in common within the limit.
pub spec fn may_pair(people: [Person], couple: Parents, cousin_limit: Int) -> Bool {
  couple.mother < people.size
    and people[couple.mother].sex == :female
    and couple.father < people.size
    and people[couple.father].sex == :male
    and are_unrelated(people, couple.mother, couple.father, cousin_limit)
}

// The couple are adults who may pair. That's asked of every couple who have a child, whether they
// were named, drawn or paired at random.
pub spec fn may_have_child(
  people: [Person],
  first_adult: Int,
  couple: Parents,
  cousin_limit: Int,
) -> Bool {
  is_adult(people, first_adult, couple.mother)
    and is_adult(people, first_adult, couple.father)
    and may_pair(people, couple, cousin_limit)
}

// Some woman and man among these adults may pair.
pub spec fn has_couple(people: [Person], adults: [Size], cousin_limit: Int) -> Bool {
  any mother in adults {
    any father in adults { may_pair(people, Parents { mother, father }, cousin_limit) }
  }
}

// Some woman and man who were born in this group may have a child.
pub spec fn has_native_couple(
  people: [Person],
  first_adult: Int,
  group: Int,
  cousin_limit: Int,
) -> Bool {
  any couple: Parents {
    may_have_child(people, first_adult, couple, cousin_limit)
      and people[couple.mother].group == group
      and people[couple.father].group == group
  }
}

// Everyone's parents were allowed to pair.
pub spec fn keeps_limit(people: [Person], cousin_limit: Int) -> Bool {
  every person in people {
    if person.parents is some(couple) { may_pair(people, couple, cousin_limit) }
  }
}

// The couples have both partners in common, or neither.
pub spec fn are_same_or_apart(a: Parents, b: Parents) -> Bool {
  (a.mother == b.mother) == (a.father == b.father)
}

// Births don't change how the people before them are related.
pub proof fn births_keep_limit(people: [Person], births: [Person], cousin_limit: Int) {
  require keeps_limit(people, cousin_limit)
  require every child in births {
    child.parents is some(couple) and may_pair(people, couple, cousin_limit)
  }

  claim keeps_limit(people + births, cousin_limit)

  prove every person in people + births {
    if person.parents is some(couple) { may_pair(people + births, couple, cousin_limit) }
  } by {
    if person.parents is some(couple) { still_may_pair(people, births, couple, cousin_limit) }
  }
}

proof fn still_may_pair(people: [Person], births: [Person], couple: Parents, cousin_limit: Int) {
  require keeps_limit(people, cousin_limit), may_pair(people, couple, cousin_limit)
  claim may_pair(people + births, couple, cousin_limit)

  prove every id: Size {
    not is_shared_ancestor(people + births, couple.mother, couple.father, id, cousin_limit)
  } by {
    // The mother has the ancestors that she had before.
    births_keep_descent(people, births, couple.mother, id, cousin_limit)

    // So has the father.
    births_keep_descent(people, births, couple.father, id, cousin_limit)
  }
}

// **Relatives,** in a family's words. A limit of 1 keeps siblings and half siblings apart, and a
// limit of 2 also keeps first cousins apart.
pub proof fn no_siblings_or_first_cousins(
  people: [Person],
  couple: Parents,
  cousin_limit: Int,
  shared: Size,
  her_parent: Size,
  his_parent: Size,
) {
  require may_pair(people, couple, cousin_limit)
  require is_parent(people, her_parent, couple.mother), is_parent(people, his_parent, couple.father)
  claim if cousin_limit >= 1 { her_parent != his_parent }
  claim if cousin_limit >= 2 {
    not (is_parent(people, shared, her_parent) and is_parent(people, shared, his_parent))
  }
}
