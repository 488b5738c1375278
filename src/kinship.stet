// Answers questions about how people are related.
import ./pairing { may_pair }
import ./pedigree { Parents, Person, has_separate_generations, lineage }

// Returns everyone from `first_adult` on who may pair with this person, in order of id.
pub fn partners_of(
  people: [Person],
  id: Size,
  first_adult: Size,
  cousin_limit: Size,
) -> List<Size> {
  proved require id < people.size, has_separate_generations(people)
  claim every i in 1..result.size { result[i - 1] < result[i] }
  claim every other: Size {
    result.has(other)
      == (other >= first_adult and may_pair_either_way(people, id, other, cousin_limit))
  }

  own = lineage(people, id, cousin_limit)
  var partners = List<Size>()
  for other in first_adult..people.size {
    if people[other].sex != people[id].sex
        and not own.has_any(lineage(people, other, cousin_limit)) {
      partners.push(other)
    }
  }

  partners
}

spec fn may_pair_either_way(people: [Person], a: Size, b: Size, cousin_limit: Int) -> Bool {
  may_pair(people, Parents { mother: a, father: b }, cousin_limit)
    or may_pair(people, Parents { mother: b, father: a }, cousin_limit)
}
