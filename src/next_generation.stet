// Makes a generation apart from the population, and then admits it.
part of ancestors

import random
import ./births { Arrangement, CannotBreed, plan_births }
import ./drawing { choose_parents }
import ./genome { ChromosomePair, conceive, is_complete }
import ./mixing { BadMixing, MixingRate, check_rates, settle }
import ./orders { BadOrder, Order, check_orders }
import ./pedigree { Parents, Person }
import ./relatives { births_keep_limit }
import ./seeds { numbers_for }

// A generation that's ready to join the population. A host loses the whole population if a memory
// limit is reached after the first write to it, and any call that edits is a write. So an export
// allocates all of this, and its own answer, before it calls `admit`.
data NextGeneration {
  number: Size,
  people: List<Person>,
  genomes: List<List<ChromosomePair>>,
  // Each order's couple.
  chosen: ProofOnly<List<Parents>>,
  // Each is none if the population has room already.
  room_for_people: List<Person>?,
  room_for_genomes: List<List<ChromosomePair>>?,
}

// Fills the slots of those who aren't born yet.
const nobody = Person { generation: 0, group: 0, sex: :female, parents: none }

fn Population.next_generation(
  self,
  children: [Size],
  mixing: [MixingRate],
  orders: [Order],
) -> NextGeneration fails CannotBreed | BadMixing | BadOrder {
  claim if succeeds { @may_admit(result) }

  people = @people.items()
  group_count = @setup.founders.size
  if children.size != group_count { fail :wrong_group_count(group_count, children.size) }
  check_rates(mixing, group_count)
  check_orders(orders, people, @first_adult, children, @setup.cousin_limit)

  // Each generation has its own stream of numbers, so a refused attempt uses up none.
  number = Size.of(@generation + 1) else out_of_generations()
  var rng = numbers_for(@setup.seed, number)

  chosen = choose_parents(orders, people, @first_adult, @setup.cousin_limit, edit rng)
  adults = settle(people, @first_adult, group_count, mixing, chosen, edit rng)
  proof if orders.is_empty() { couples_without_mixing(self, adults, mixing) }
  arranged = Arrangement { generation: number, children, orders, chosen, adults_by_group: adults }
  births = plan_births(arranged, people, @setup.cousin_limit, edit rng)
  genomes = @conceive_all(births, edit rng)
  NextGeneration {
    number,
    room_for_people: @people.room_for(births.size, nobody),
    room_for_genomes: @genomes.room_for(births.size, []),
    people: births,
    genomes,
    chosen: proof_only(chosen),
  }
}

fn out_of_generations() -> never { panic("2^56 generations have been bred") }

fn Population.conceive_all(
  self,
  births: [Person],
  edit rng: random.Rng,
) -> List<List<ChromosomePair>> {
  proved require every child in births {
    child.parents is some(couple) and couple.mother < @people.size and couple.father < @people.size
  }

  claim never panics
  claim result.size == births.size
  claim every genome in result { is_complete(genome, @setup.chromosome_lengths) }
  claim every i, child in births { is_child_of(result[i], child, @all_genomes(), @setup) }

  var genomes = List<List<ChromosomePair>>()
  for child in births {
    parents = child.parents else panic("only founders have no parents")
    mother = @genomes.items()[parents.mother]
    father = @genomes.items()[parents.father]
    genomes.push(
      conceive(mother, father, @setup.chromosome_lengths, @setup.crossover_spacing, edit rng)
    )
  }

  genomes
}

fn Population.ids_of(self, next: NextGeneration) -> List<Size> {
  List.filled_by(next.people.size, index => Size(@people.size + index))
}

// Admitting this generation would keep the population's rules.
spec fn Population.may_admit(self, next: NextGeneration) -> Bool {
  next.number == @generation + 1
    and next.genomes.size == next.people.size
    and @people.can_take(next.people.size, next.room_for_people)
    and @genomes.can_take(next.genomes.size, next.room_for_genomes)
    and every i, child in next.people {
      child.generation == next.number
        and child.group < @setup.founders.size
        and child.parents is some(couple)
        and @may_have_child(couple.mother, couple.father)
        and is_complete(next.genomes[i], @setup.chromosome_lengths)
        and is_child_of(next.genomes[i], child, @all_genomes(), @setup)
    }
}

// Makes `next` the newest generation.
fn Population.admit(edit self, take next: NextGeneration) {
  proved require @may_admit(next)
  claim never panics
  claim never allocates
  claim @pedigree() == (old self).pedigree() + (old next).people
    and @all_genomes() == (old self).all_genomes() + (old next).genomes
  claim @generation == (old next).number

  NextGeneration { number, people, genomes, room_for_people, room_for_genomes, .. } = take next
  proof births_keep_limit(@pedigree(), people, @setup.cousin_limit)

  (@generation, @first_adult) = (number, @people.size)
  @people.append(people, room_for_people)
  @genomes.append(genomes, room_for_genomes)
}
