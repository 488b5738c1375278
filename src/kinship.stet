// Answers questions about how people are related.
import ./pedigree {
  Parents, Person, all_parents, descends, has_separate_generations, is_adult, is_parent,
  is_shared_ancestor, lineage, shared_lineage,
}
import ./relatives { may_pair }

// Returns every adult who may pair with this person, in order of id.
pub fn partners_of(
  people: [Person],
  id: Size,
  first_adult: Size,
  cousin_limit: Size,
) -> List<Size> {
  proved require id < people.size, has_separate_generations(people)
  claim every i in 1..result.size { result[i - 1] < result[i] }
  claim every other: Size {
    result.has(other)
      == (is_adult(people, first_adult, other)
        and may_pair_either_way(people, id, other, cousin_limit))
  }

  own = lineage(people, id, cousin_limit)
  var partners = List<Size>()
  for other in first_adult..people.size {
    invariant every earlier: Size {
      partners.has(earlier)
        == (first_adult <= earlier < other
          and may_pair_either_way(people, id, earlier, cousin_limit))
    }

    if people[other].sex != people[id].sex
        and not own.has_any(lineage(people, other, cousin_limit)) {
      partners.push(other)
    }
  }

  partners
}

spec fn may_pair_either_way(people: [Person], a: Size, b: Size, cousin_limit: Int) -> Bool {
  may_pair(people, Parents { mother: a, father: b }, cousin_limit)
    or may_pair(people, Parents { mother: b, father: a }, cousin_limit)
}

// One of two people's nearest shared ancestors, and how many generations they are above each.
pub data SharedAncestor { id: Size, above_first: Size, above_second: Size }

// `id` is in both family trees of this depth, and has no child who is.
pub spec fn is_nearest_shared(people: [Person], a: Int, b: Int, id: Int, generations: Int) -> Bool {
  is_shared_ancestor(people, a, b, id, generations) and every child: Size {
    not (is_parent(people, id, child) and is_shared_ancestor(people, a, b, child, generations))
  }
}

// The person's family tree has to go back just this far to hold `ancestor`.
pub spec fn is_above(people: [Person], person: Int, ancestor: Int, generations: Int) -> Bool {
  generations >= 0
    and descends(people, person, ancestor, generations)
    and (generations == 0 or not descends(people, person, ancestor, generations - 1))
}

pub fn nearest_shared(
  people: [Person],
  first: Size,
  second: Size,
  generations: Size,
) -> List<SharedAncestor> {
  proved require first < people.size, second < people.size, has_separate_generations(people)

  claim never panics
  claim every i in 1..result.size { result[i - 1].id < result[i].id }
  claim every id: Size {
    result.any(ancestor => ancestor.id == id)
      == is_nearest_shared(people, first, second, id, generations)
  }

  claim every ancestor in result {
    is_above(people, first, ancestor.id, ancestor.above_first)
      and is_above(people, second, ancestor.id, ancestor.above_second)
  }

  shared = shared_lineage(people, first, second, generations)
  ids = shared.difference(all_parents(people, shared)).keys().sorted()
  prove every id: Size {
    ids.has(id) == is_nearest_shared(people, first, second, id, generations)
  }

  prove every id in ids {
    id < people.size
      and is_above(people, first, id, people[first].generation - people[id].generation)
      and is_above(people, second, id, people[second].generation - people[id].generation)
  } by {
    spans_the_gap(people, first, id, generations)
    spans_the_gap(people, second, id, generations)
  }

  // Generations don't overlap, so their numbers say how far above an ancestor is.
  ids.map(id => SharedAncestor {
    id,
    above_first: people[first].generation - people[id].generation,
    above_second: people[second].generation - people[id].generation,
  })
}

// Every line of descent is as long as the difference between the two people's generations.
proof fn spans_the_gap(people: [Person], person: Int, ancestor: Int, generations: Int) {
  require has_separate_generations(people), 0 <= person < people.size, 0 <= ancestor < people.size
  require generations >= 0

  spec gap = people[person].generation - people[ancestor].generation
  claim if descends(people, person, ancestor, generations) {
    0 <= gap <= generations and descends(people, person, ancestor, gap)
  }

  decreases generations

  if generations > 0 and people[person].parents is some(parents) {
    spans_the_gap(people, parents.mother, ancestor, generations - 1)
    spans_the_gap(people, parents.father, ancestor, generations - 1)
  }
}
