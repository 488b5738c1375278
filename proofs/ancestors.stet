// The lemmas behind ancestors.stet's promises.
part of ancestors

import /src/genome { names_founder, no_new_founder }
import /src/mixing { MixingRate, is_settlement }
import /src/relatives { has_couple, has_native_couple }

// **Origins.** Each of a person's segments names a founder, and one whom they descend from.
proof fn origins_are_ancestors(population: Population, id: Size) {
  require id < population.people.size
  claim every founder: Size {
    if names_founder(population.all_genomes()[id], founder) {
      is_founding_ancestor(population.pedigree(), id, founder)
    }
  }

  decreases population.pedigree()[id].generation

  if population.pedigree()[id].parents is some(parents) {
    origins_are_ancestors(population, parents.mother)
    origins_are_ancestors(population, parents.father)
    genomes = population.all_genomes()
    prove every founder: Size {
      if names_founder(genomes[id], founder) {
        is_founding_ancestor(population.pedigree(), id, founder)
      }
    } by {
      no_new_founder(
        genomes[id],
        genomes[parents.mother],
        genomes[parents.father],
        population.setup.chromosome_lengths,
        founder,
      )
    }
  }
}

// If nobody moves, a group's adults are the newest people who were born in it.
proof fn couples_without_mixing(
  population: Population,
  settled: [List<Size>],
  mixing: [MixingRate],
) {
  spec people = population.pedigree()
  spec limit = population.setup.cousin_limit

  require is_settlement(settled, people, population.first_adult, mixing, [])

  claim if mixing.is_empty() {
    every group, adults in settled {
      has_couple(people, adults, limit)
        == has_native_couple(people, population.first_adult, group, limit)
    }
  }

  prove if mixing.is_empty() {
    every group, adults in settled {
      every id, person in people {
        adults.has(id) == (population.is_adult(id) and person.group == group)
      }
    }
  }
}
