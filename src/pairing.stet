// Pairs adults at random, but never with a close relative.
import random { Rng }
import ./pedigree { Parents, Person, Sex, are_unrelated, has_separate_generations, lineage }
import ./relatives { has_couple, may_pair }
import ./singles { Single, is_single }

// Returns couples, with nobody in two of them. Each woman in turn takes a random man who's free and
// unrelated, so no two adults who stay single could have been paired with each other.
pub fn pair_up(
  people: [Person],
  adults: [Size],
  cousin_limit: Size,
  edit rng: Rng,
) -> List<Parents> {
  proved require has_separate_generations(people), every id in adults { id < people.size }
  proved require adults.all_distinct(id => id)
  claim every couple in result { may_pair(people, couple, cousin_limit) }
  claim result.all_distinct(couple => couple.mother)
    and result.all_distinct(couple => couple.father)
  claim every couple in result { adults.has(couple.mother) and adults.has(couple.father) }

  claim result.is_empty() == not has_couple(people, adults, cousin_limit)

  // No two adults who stay single could have been paired with each other.
  claim every mother in adults {
    every father in adults {
      if may_pair(people, Parents { mother, father }, cousin_limit) {
        any couple in result { couple.mother == mother or couple.father == father }
      }
    }
  }

  women = shuffled_singles(people, adults, :female, cousin_limit, edit rng)
  var men = shuffled_singles(people, adults, :male, cousin_limit, edit rng)
  var couples = List<Parents>()

  // Every free man has one of the ancestors in each of these lists, so a woman who has a whole list
  // needn't search. After a bottleneck, that saves nearly every woman from trying every man.
  var dead_ends = List<List<Size>>()

  // These keep the lists short. Most pairings never need them, so they wait for a search to fail.
  var descendants = Map<Size, Int>()
  for turn, woman in women {
    invariant every ancestors in dead_ends { each_has_one_of(men, ancestors) }
    invariant every id in adults {
      if people[id].sex == :male {
        men.any(man => man.id == id) or couples.any(couple => couple.father == id)
      }
    }

    invariant every earlier in women[..turn] {
      couples.any(couple => couple.mother == earlier.id)
        or every man in men { not are_unrelated(people, earlier.id, man.id, cousin_limit) }
    }

    invariant men.all_distinct(man => man.id)
    invariant every couple in couples {
      every man in men { man.id != couple.father }
        and every later in turn..women.size { women[later].id != couple.mother }
    }

    invariant every man in men {
      is_single(people, man, :male, cousin_limit) and adults.has(man.id)
    }

    if men.is_empty() { continue }

    // If every search started at the first man, those whom most women refuse would gather there.
    first = rng.below(men.size)
    if dead_ends.any(ancestors => ancestors.all(id => woman.lineage.has(id))) {
      prove every man in men { woman.lineage.has_any(man.lineage) }
      continue
    }

    match find_partner(woman, men, first, descendants) {
      :found(at) => {
        couples.push(Parents { mother: woman.id, father: men[at].id })
        _ = men.swap_remove(at)
      }
      :all_related(through) => {
        if dead_ends.is_empty() { descendants = count_descendants(men) }
        dead_ends.push(through)
      }
    }
  }

  couples
}

fn shuffled_singles(
  people: [Person],
  adults: [Size],
  sex: Sex,
  cousin_limit: Size,
  edit rng: Rng,
) -> List<Single> {
  proved require has_separate_generations(people), every id in adults { id < people.size }
  claim if adults.all_distinct(id => id) { result.all_distinct(single => single.id) }
  claim every single in result {
    is_single(people, single, sex, cousin_limit) and adults.has(single.id)
  }

  claim every id in adults {
    if people[id].sex == sex { result.any(single => single.id == id) }
  }

  var ids = adults.filter(id => people[id].sex == sex)
  rng.shuffle(edit ids)
  ids.map(id => Single { id, lineage: lineage(people, id, cousin_limit) })
}

// Returns how many of the men have each ancestor.
fn count_descendants(men: [Single]) -> Map<Size, Int> {
  var counts = Map<Size, Int>()
  for man in men {
    for id in man.lineage { counts.increment(id) }
  }

  counts
}

// Each of the men has at least one of these ancestors.
spec fn each_has_one_of(men: [Single], ancestors: [Size]) -> Bool {
  every man in men {
    any id in ancestors { man.lineage.has(id) }
  }
}

type Search =
  | found(at: Size)
  // These of the woman's ancestors are enough to relate her to every man.
  | all_related(through: List<Size>)

// Tries the men in turn from `first`, going around, for one who's unrelated to the woman.
fn find_partner(woman: Single, men: [Single], first: Size, descendants: Map<Size, Int>) -> Search {
  proved require first < men.size
  claim match result {
    :found(at) => at < men.size and not woman.lineage.has_any(men[at].lineage)
    :all_related(through) => each_has_one_of(men, through)
      and every id in through { woman.lineage.has(id) }
  }

  ancestors = commonest_first(woman.lineage, descendants)
  var needed: Size = 0
  for step in 0..men.size {
    invariant needed <= ancestors.size
    invariant every i, man in men {
      if first <= i < first + step or i < first + step - men.size {
        any id in ancestors[..needed] { man.lineage.has(id) }
      }
    }

    at = (first + step) % men.size
    link = ancestors.find_where(id => men[at].lineage.has(id)) else return :found(at)
    needed = max(needed, link + 1)
  }

  :all_related(ancestors[..needed])
}

// Puts those with the most descendants first, so that a search needs few of them, and other women
// have those too. Until they've been counted, the oldest are the best guess.
fn commonest_first(ancestors: Set<Size>, descendants: Map<Size, Int>) -> List<Size> {
  claim every id: Size { result.has(id) == ancestors.has(id) }

  var ids = ancestors.keys().sorted()
  if not descendants.is_empty() { ids.sort_by(id => -i128(descendants.get(id) else 0)) }
  ids
}
