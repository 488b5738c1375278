// The terms in which ancestors.stet states its promises. Only claims use them.
part of ancestors

import ./genome { ChromosomePair, is_inherited }
import ./mixing { MixingRate, may_settle }
import ./orders { is_chosen }
import ./pedigree { Parents, Person, descends, is_adult, is_generation }
import ./relatives { may_have_child }
import ./setup { Setup }

// Everyone, at their id.
spec fn Population.pedigree(self) -> [Person] { @people.items() }

// Everyone's genome, at their id.
spec fn Population.all_genomes(self) -> [List<ChromosomePair>] { @genomes.items() }

spec fn Population.is_adult(self, id: Int) -> Bool { is_adult(@pedigree(), @first_adult, id) }

spec fn Population.may_have_child(self, mother: Size, father: Size) -> Bool {
  may_have_child(@pedigree(), @first_adult, Parents { mother, father }, @setup.cousin_limit)
}

// The first people are the founding groups, and they alone have no parents.
spec fn starts_with_founders(people: [Person], sizes: [Size]) -> Bool {
  0 <= sizes.sum() <= people.size
    and is_generation(people[..sizes.sum()], 0, sizes)
    and every id, person in people { (person.parents is none) == (id < sizes.sum()) }
}

// If the person has parents, `genome` is inherited from theirs.
spec fn is_child_of(
  genome: [ChromosomePair],
  person: Person,
  genomes: [List<ChromosomePair>],
  setup: Setup,
) -> Bool {
  parents = person.parents else return true
  parents.mother < genomes.size
    and parents.father < genomes.size
    and is_inherited(
      genome,
      genomes[parents.mother],
      genomes[parents.father],
      setup.chromosome_lengths,
    )
}

// `founder` has no parents, and is this person or one of their ancestors.
spec fn is_founding_ancestor(people: [Person], id: Int, founder: Int) -> Bool {
  0 <= id < people.size
    and 0 <= founder < people.size
    and people[founder].parents is none
    and descends(people, id, founder, people[id].generation)
}

// This person is in no order's couple, and the rates give them some chance of settling in the
// group.
spec fn may_pair_at_random(
  people: [Person],
  id: Int,
  group: Int,
  mixing: [MixingRate],
  chosen: [Parents],
) -> Bool {
  0 <= id < people.size
    and not is_chosen(chosen, id)
    and may_settle(mixing, people[id].group, group)
}
