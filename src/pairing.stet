// Pairs adults at random, but never with a close relative.
import random { Rng }
import ./dead_ends { DeadEnds, each_has_one_of }
import ./pedigree { Parents, Person, Sex, are_unrelated, has_separate_generations, lineage }
import ./relatives { has_couple, may_pair }
import ./singles { Single, is_single }

// Returns couples, with nobody in two of them. Each woman in turn takes a random man who's free and
// unrelated, so no two adults who stay single could have been paired with each other.
pub fn pair_up(
  people: [Person],
  adults: [Size],
  cousin_limit: Size,
  edit rng: Rng,
) -> List<Parents> {
  proved require has_separate_generations(people), every id in adults { id < people.size }
  proved require adults.all_distinct(id => id)
  claim every couple in result { may_pair(people, couple, cousin_limit) }
  claim result.all_distinct(couple => couple.mother)
    and result.all_distinct(couple => couple.father)
  claim every couple in result { adults.has(couple.mother) and adults.has(couple.father) }

  claim result.is_empty() == not has_couple(people, adults, cousin_limit)

  // No two adults who stay single could have been paired with each other.
  claim every mother in adults {
    every father in adults {
      if may_pair(people, Parents { mother, father }, cousin_limit) {
        any couple in result { couple.mother == mother or couple.father == father }
      }
    }
  }

  women = shuffled_singles(people, adults, :female, cousin_limit, edit rng)
  var men = shuffled_singles(people, adults, :male, cousin_limit, edit rng)
  var couples = List<Parents>(), dead_ends = DeadEnds.new()
  for turn, woman in women {
    invariant dead_ends.hold_for(men)
    invariant every id in adults {
      if people[id].sex == :male {
        men.any(man => man.id == id) or couples.any(couple => couple.father == id)
      }
    }

    invariant every earlier in women[..turn] {
      couples.any(couple => couple.mother == earlier.id)
        or every man in men { not are_unrelated(people, earlier.id, man.id, cousin_limit) }
    }

    invariant men.all_distinct(man => man.id)
    invariant every couple in couples {
      every man in men { man.id != couple.father }
        and every later in turn..women.size { women[later].id != couple.mother }
    }

    invariant every man in men {
      is_single(people, man, :male, cousin_limit) and adults.has(man.id)
    }

    if men.is_empty() { continue }

    // If every search started at the first man, those whom most women refuse would gather there.
    // The start is drawn even for a woman whose search is skipped, so that the shortcut shifts no
    // later number. Moving the draw below the test would change what recorded seeds give.
    first = rng.below(men.size)
    if dead_ends.rule_out(woman) {
      prove every man in men { woman.lineage.has_any(man.lineage) }
      continue
    }

    match find_partner(woman, men, first, dead_ends) {
      :found(at) => {
        couples.push(Parents { mother: woman.id, father: men[at].id })
        _ = men.swap_remove(at)
      }
      :all_related(through) => dead_ends.add(through, men)
    }
  }

  couples
}

fn shuffled_singles(
  people: [Person],
  adults: [Size],
  sex: Sex,
  cousin_limit: Size,
  edit rng: Rng,
) -> List<Single> {
  proved require has_separate_generations(people), every id in adults { id < people.size }
  claim if adults.all_distinct(id => id) { result.all_distinct(single => single.id) }
  claim every single in result {
    is_single(people, single, sex, cousin_limit) and adults.has(single.id)
  }

  claim every id in adults {
    if people[id].sex == sex { result.any(single => single.id == id) }
  }

  var ids = adults.filter(id => people[id].sex == sex)
  rng.shuffle(edit ids)
  ids.map(id => Single { id, lineage: lineage(people, id, cousin_limit) })
}

type Search =
  | found(at: Size)
  // These of the woman's ancestors are enough to relate her to every man.
  | all_related(through: List<Size>)

// Tries the men in turn from `first`, going around, for one who's unrelated to the woman.
fn find_partner(woman: Single, men: [Single], first: Size, dead_ends: DeadEnds) -> Search {
  proved require first < men.size
  claim match result {
    :found(at) => at < men.size and not woman.lineage.has_any(men[at].lineage)
    :all_related(through) => each_has_one_of(men, through)
      and every id in through { woman.lineage.has(id) }
  }

  ancestors = dead_ends.commonest_first(woman.lineage)
  var needed: Size = 0
  for step in 0..men.size {
    invariant needed <= ancestors.size
    invariant every i, man in men {
      if first <= i < first + step or i < first + step - men.size {
        any id in ancestors[..needed] { man.lineage.has(id) }
      }
    }

    at = (first + step) % men.size
    link = ancestors.find_where(id => men[at].lineage.has(id)) else return :found(at)
    needed = max(needed, link + 1)
  }

  :all_related(ancestors[..needed])
}
