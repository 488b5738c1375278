// Pairs adults at random, but never with a close relative.
import random { Rng }
import ./pedigree {
  Parents, Person, Sex, are_unrelated, births_keep_descent, descends, has_separate_generations,
  is_parent, lineage,
}

// The couple are a woman and a man who have no ancestor in common within the limit.
pub spec fn may_pair(people: [Person], couple: Parents, cousin_limit: Int) -> Bool {
  couple.mother < people.size
    and people[couple.mother].sex == :female
    and couple.father < people.size
    and people[couple.father].sex == :male
    and are_unrelated(people, couple.mother, couple.father, cousin_limit)
}

// Some woman and man among these adults may pair.
pub spec fn has_couple(people: [Person], adults: [Size], cousin_limit: Int) -> Bool {
  any mother in adults {
    any father in adults { may_pair(people, Parents { mother, father }, cousin_limit) }
  }
}

// Some woman and man who were born in this generation and group may pair.
pub spec fn has_native_couple(
  people: [Person],
  generation: Int,
  group: Int,
  cousin_limit: Int,
) -> Bool {
  any couple: Parents {
    may_pair(people, couple, cousin_limit)
      and people[couple.mother].generation == generation
      and people[couple.mother].group == group
      and people[couple.father].generation == generation
      and people[couple.father].group == group
  }
}

// Everyone's parents were allowed to pair.
pub spec fn keeps_limit(people: [Person], cousin_limit: Int) -> Bool {
  every person in people {
    if person.parents is some(couple) { may_pair(people, couple, cousin_limit) }
  }
}

// Nobody has two partners, so two people have the same mother just if they have the same father.
pub spec fn has_no_half_siblings(people: [Person]) -> Bool {
  every a in people {
    every b in people {
      if a.parents is some(hers) and b.parents is some(his) { are_same_or_apart(hers, his) }
    }
  }
}

pub spec fn are_same_or_apart(a: Parents, b: Parents) -> Bool {
  (a.mother == b.mother) == (a.father == b.father)
}

// An adult who has no partner yet. The lineage is kept, since many partners may be tried.
data Single { id: Size, lineage: Set<Size> }

// Returns couples, with nobody in two of them. Each woman in turn takes a random man who's free and
// unrelated, so no two adults who stay single could have been paired with each other.
pub fn pair_up(
  people: [Person],
  adults: [Size],
  cousin_limit: Size,
  edit rng: Rng,
) -> List<Parents> {
  proved require has_separate_generations(people), every id in adults { id < people.size }
  proved require adults.all_distinct(id => id)
  claim every couple in result { may_pair(people, couple, cousin_limit) }
  claim result.all_distinct(couple => couple.mother)
    and result.all_distinct(couple => couple.father)
  claim every couple in result { adults.has(couple.mother) and adults.has(couple.father) }

  claim result.is_empty() == not has_couple(people, adults, cousin_limit)

  // No two adults who stay single could have been paired with each other.
  claim every mother in adults {
    every father in adults {
      if may_pair(people, Parents { mother, father }, cousin_limit) {
        any couple in result { couple.mother == mother or couple.father == father }
      }
    }
  }

  women = shuffled_singles(people, adults, :female, cousin_limit, edit rng)
  var men = shuffled_singles(people, adults, :male, cousin_limit, edit rng)
  var couples = List<Parents>()
  for turn, woman in women {
    invariant every id in adults {
      if people[id].sex == :male {
        men.any(man => man.id == id) or couples.any(couple => couple.father == id)
      }
    }

    invariant every earlier in women[..turn] {
      couples.any(couple => couple.mother == earlier.id)
        or every man in men { not are_unrelated(people, earlier.id, man.id, cousin_limit) }
    }

    invariant men.all_distinct(man => man.id)
    invariant every couple in couples {
      every man in men { man.id != couple.father }
        and every later in turn..women.size { women[later].id != couple.mother }
    }

    invariant every man in men {
      is_single(people, man, :male, cousin_limit) and adults.has(man.id)
    }

    at = find_partner(woman, men, edit rng) else continue
    couples.push(Parents { mother: woman.id, father: men[at].id })
    _ = men.swap_remove(at)
  }

  couples
}

spec fn is_single(people: [Person], single: Single, sex: Sex, cousin_limit: Int) -> Bool {
  single.id < people.size and people[single.id].sex == sex and every id: Size {
    single.lineage.has(id) == descends(people, single.id, id, cousin_limit)
  }
}

fn shuffled_singles(
  people: [Person],
  adults: [Size],
  sex: Sex,
  cousin_limit: Size,
  edit rng: Rng,
) -> List<Single> {
  proved require has_separate_generations(people), every id in adults { id < people.size }
  claim if adults.all_distinct(id => id) { result.all_distinct(single => single.id) }
  claim every single in result {
    is_single(people, single, sex, cousin_limit) and adults.has(single.id)
  }

  claim every id in adults {
    if people[id].sex == sex { result.any(single => single.id == id) }
  }

  var ids = adults.filter(id => people[id].sex == sex)
  rng.shuffle(edit ids)
  ids.map(id => Single { id, lineage: lineage(people, id, cousin_limit) })
}

// The search starts at a random man. If it always started at the first, the men whom most women
// refuse would gather there, and every search would have to pass them.
fn find_partner(woman: Single, men: [Single], edit rng: Rng) -> Size? {
  claim if result is some(at) { at < men.size and not woman.lineage.has_any(men[at].lineage) }
  claim if result is none {
    every man in men { woman.lineage.has_any(man.lineage) }
  }

  if men.is_empty() { return none }
  first = rng.below(men.size)
  for step in 0..men.size {
    invariant every i, man in men {
      if first <= i < first + step or i < first + step - men.size {
        woman.lineage.has_any(man.lineage)
      }
    }

    at = (first + step) % men.size
    if not woman.lineage.has_any(men[at].lineage) { return at }
  }

  none
}

// Births don't change how the people before them are related.
pub proof fn births_keep_limit(people: [Person], births: [Person], cousin_limit: Int) {
  require keeps_limit(people, cousin_limit)
  require every child in births {
    child.parents is some(couple) and may_pair(people, couple, cousin_limit)
  }

  claim keeps_limit(people + births, cousin_limit)

  prove every person in people + births {
    if person.parents is some(couple) { may_pair(people + births, couple, cousin_limit) }
  } by {
    if person.parents is some(couple) { still_may_pair(people, births, couple, cousin_limit) }
  }
}

proof fn still_may_pair(people: [Person], births: [Person], couple: Parents, cousin_limit: Int) {
  require keeps_limit(people, cousin_limit), may_pair(people, couple, cousin_limit)
  claim may_pair(people + births, couple, cousin_limit)

  prove every id: Size {
    not (descends(people + births, couple.mother, id, cousin_limit)
      and descends(people + births, couple.father, id, cousin_limit))
  } by {
    // The mother has the ancestors that she had before.
    births_keep_descent(people, births, couple.mother, id, cousin_limit)

    // So has the father.
    births_keep_descent(people, births, couple.father, id, cousin_limit)
  }
}

// **Relatives,** in a family's words. A limit of 1 keeps siblings and half siblings apart, and a
// limit of 2 also keeps first cousins apart.
pub proof fn no_siblings_or_first_cousins(
  people: [Person],
  couple: Parents,
  cousin_limit: Int,
  shared: Size,
  her_parent: Size,
  his_parent: Size,
) {
  require may_pair(people, couple, cousin_limit)
  require is_parent(people, her_parent, couple.mother), is_parent(people, his_parent, couple.father)
  claim if cousin_limit >= 1 { her_parent != his_parent }
  claim if cousin_limit >= 2 {
    not (is_parent(people, shared, her_parent) and is_parent(people, shared, his_parent))
  }
}
