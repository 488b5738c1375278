// Pairs adults at random, but never with a close relative.
import random { Rng }
import ./pedigree { Parents, Person, Sex, are_unrelated, descends, lineage }

// The couple are a woman and a man who have no ancestor in common within the limit.
pub spec fn may_pair(people: [Person], couple: Parents, cousin_limit: Int) -> Bool {
  couple.mother < people.size
    and people[couple.mother].sex == :female
    and couple.father < people.size
    and people[couple.father].sex == :male
    and are_unrelated(people, couple.mother, couple.father, cousin_limit)
}

// An adult who has no partner yet. The lineage is kept, since many partners may be tried.
data Single { id: Size, lineage: Set<Size> }

// Returns couples, with nobody in two of them. Each woman in turn takes a random man who's free and
// unrelated, so no two adults who stay single could have been paired with each other.
pub fn pair_up(
  people: [Person],
  adults: [Size],
  cousin_limit: Size,
  edit rng: Rng,
) -> List<Parents> {
  proved require every id in adults { id < people.size }
  claim every couple in result { may_pair(people, couple, cousin_limit) }

  women = shuffled_singles(people, adults, :female, cousin_limit, edit rng)
  var men = shuffled_singles(people, adults, :male, cousin_limit, edit rng)
  var couples = List<Parents>()
  for woman in women {
    invariant every man in men { is_single(people, man, :male, cousin_limit) }
    invariant every couple in couples { may_pair(people, couple, cousin_limit) }

    at = find_partner(woman, men, edit rng) else continue
    couples.push(Parents { mother: woman.id, father: men[at].id })
    _ = men.swap_remove(at)
  }

  couples
}

spec fn is_single(people: [Person], single: Single, sex: Sex, cousin_limit: Int) -> Bool {
  single.id < people.size and people[single.id].sex == sex and every id: Size {
    single.lineage.has(id) == descends(people, single.id, id, cousin_limit)
  }
}

fn shuffled_singles(
  people: [Person],
  adults: [Size],
  sex: Sex,
  cousin_limit: Size,
  edit rng: Rng,
) -> List<Single> {
  proved require every id in adults { id < people.size }
  claim every single in result { is_single(people, single, sex, cousin_limit) }

  var ids = adults.filter(id => people[id].sex == sex)
  rng.shuffle(edit ids)
  ids.map(id => Single { id, lineage: lineage(people, id, cousin_limit) })
}

// The search starts at a random man. If it always started at the first, the men whom most women
// refuse would gather there, and every search would have to pass them.
fn find_partner(woman: Single, men: [Single], edit rng: Rng) -> Size? {
  claim if result is some(at) { at < men.size and not woman.lineage.has_any(men[at].lineage) }

  if men.is_empty() { return none }
  first = rng.below(men.size)
  for step in 0..men.size {
    at = (first + step) % men.size
    if not woman.lineage.has_any(men[at].lineage) { return at }
  }

  none
}
