// Breeds a fictional population whose true ancestry is known.

// This file has the exported calls and what they promise. Its parts define the promises' terms,
// make and admit a generation, and hold the lemmas.
part src/promises, src/next_generation, proofs/ancestors

import ./src/births { CannotBreed, orders_are_filled }
import ./src/genome { ChromosomePair, founder_genome, has_own_labels, is_complete, names_founder }
import ./src/kinship { SharedAncestor, is_above, is_nearest_shared, nearest_shared, partners_of }
import ./src/mixing { BadMixing, MixingRate, are_valid_rates }
import ./src/orders { BadOrder, Order, ids_by_order }
import ./src/padded { Padded }
import ./src/pedigree { Person, descends, founders_of, has_separate_generations, lineage }
import ./src/relatives { keeps_limit }
import ./src/setup { BadSetup, Setup }
import ./src/shares { Share, ancestry_shares, positions_from }
import ./src/sharing {
  SharedSegment, find_shared, has_all_shared, has_no_repeats, has_only_shared, matching_positions,
  total_length,
}

// Nobody has this id.
pub data UnknownPerson { id: Size }

UnknownPerson is Shown {
  fn text(self) -> Text { "there's no person {@id}" }
}

// This person is of an earlier generation than the newest, and so can have no more children.
pub data NotNewest { id: Size }

NotNewest is Shown {
  fn text(self) -> Text { "person {@id} isn't of the newest generation" }
}

// One person in a family tree.
pub data Relative { id: Size, person: Person }

// The ids of a generation that was bred with orders.
pub data Newborns {
  all: List<Size>,
  // Each order's children, at the order's own place in the list.
  by_order: List<List<Size>>,
}

// Everyone who has ever been born. Ids count from 0 in order of birth, and never change.
pub type Population {
  setup: Setup,
  people: Padded<Person>,
  genomes: Padded<List<ChromosomePair>>,
  // The newest generation's number and its first id. Its people are the adults of the next.
  generation: Size = 0,
  first_adult: Size = 0,
}
  claim @genomes.size == @people.size
  claim @setup.chromosome_lengths.sum() <= 1 << 55
  claim every person in @pedigree() { person.group < @setup.founders.size }
  // **Coverage.**
  claim every genome in @all_genomes() { is_complete(genome, @setup.chromosome_lengths) }
  // **Inheritance.**
  claim every id, person in @pedigree() {
    is_child_of(@all_genomes()[id], person, @all_genomes(), @setup)
  }
  // **Founders.** They come first, in the setup's groups, and their copies carry their own labels.
  claim starts_with_founders(@pedigree(), @setup.founders)
  claim every id, person in @pedigree() {
    if person.parents is none { has_own_labels(@all_genomes()[id], id) }
  }
  // **Generations.** They don't overlap, and the adults are exactly the newest one.
  claim has_separate_generations(@pedigree())
  claim @first_adult <= @people.size and every id, person in @pedigree() {
    if @is_adult(id) { person.generation == @generation } else { person.generation < @generation }
  }
  // **Relatives.**
  claim keeps_limit(@pedigree(), @setup.cousin_limit)
  claim every method { @setup == old @setup }

// Creates the founders, who are generation 0, one group after another.
export fn Population.new(setup: Setup) -> Population fails BadSetup uses nothing {
  claim never panics
  claim terminates
  claim succeeds
    == (setup.chromosome_lengths.size > 0 and setup.chromosome_lengths.sum() <= 1 << 55)
  claim if succeeds {
    result.setup == setup and result.people.size == setup.founders.sum()
  }

  setup.validate()
  people = founders_of(setup.founders)
  genomes = List.filled_by(people.size, id => founder_genome(id, setup.chromosome_lengths))
  Population { setup, people: Padded.of(people), genomes: Padded.of(genomes) }
}

// Breeds the next generation, and returns its ids. The newest generation's adults move between
// groups at the mixing rates, and pair where they settle. Each group then has `children[group]`
// children. Like `new`, it may use no port, so no clock or outside chance can change what a seed
// gives. Don't retry after an AnswerLost error, since the generation has been bred by then.
export fn Population.breed(edit self, children: [Size], mixing: [MixingRate]) -> List<Size>
    fails CannotBreed | BadMixing uses nothing {
  claim never panics except [out_of_generations]
  claim terminates

  // A refusal changes nothing, and a success changes nobody who was born already.
  spec before = old self
  claim if fails { identical(self, before) }
  claim @keeps_everyone_of(before)

  // **Generations.** The children are the next one, and each group gets the number asked for.
  claim if succeeds {
    @is_next_after(before, children) and result == @ids_since(before)
  }

  // Each child's parents settled in the child's group, as the rates allow.
  claim every id in before.people.size..@people.size { @has_random_parents(id, before, mixing, []) }

  // **Relatives.** Nobody has two partners, now or across the calls.
  claim @keeps_families_apart(before, [])

  // **Refusals.** They come in this order, and there are no others.
  spec groups = before.setup.founders.size
  claim if children.size != groups {
    fails :wrong_group_count(expected, given) and expected == groups and given == children.size
  } else if not are_valid_rates(mixing, groups) {
    fails BadMixing
  } else {
    last settle returned settled
      and before.may_settle_as(settled, mixing, [])
      and if before.lacks_any_couple(settled, children, []) {
        fails :no_couple(group, women, men)
          and before.lacks_couple_in(group, women, men, settled, children, [])
      } else {
        succeeds
      }
  }

  // With no mixing that doesn't depend on chance: one possible couple in each group is enough.
  claim if children.size == groups and mixing.is_empty() {
    succeeds == before.has_native_couples(children)
  }

  // This can't just call `breed_with_orders`. That would count as a write, after which reaching a
  // memory limit loses the population.
  next = @next_generation(children, mixing, []) catch BadOrder(_) { panic("there are no orders") }
  ids = @ids_of(next)
  @admit(next)
  ids
}

// Breeds the next generation as `breed` does, except that each order's parents have just the
// children that their orders give them, and neither move nor pair at random. A parent who is left
// open is drawn from those whom no order names, no earlier order drew and the limit allows. A
// group's number includes its ordered children, who come first. Don't retry after an AnswerLost
// error.
export fn Population.breed_with_orders(
  edit self,
  children: [Size],
  mixing: [MixingRate],
  orders: [Order],
) -> Newborns fails CannotBreed | BadMixing | BadOrder uses nothing {
  claim never panics except [out_of_generations]
  claim terminates

  // These are `breed`'s promises, in its words and its order, with `orders` or their `chosen`
  // couples where it has `[]`. All that's added is marked **Orders.**
  spec before = old self
  claim if fails { identical(self, before) }
  claim @keeps_everyone_of(before)

  // **Generations.**
  claim if succeeds {
    @is_next_after(before, children) and result.all == @ids_since(before)
  }

  // **Orders.** Each has the parents that it names, or one of them and one who could be drawn. It
  // gets its number of children, from that couple and in its group.
  claim if succeeds {
    last choose_parents returned chosen
      and before.may_choose(chosen, orders)
      and @has_filled(orders, chosen, result.by_order, before, children)
  }

  // Any other child's parents are in no order's couple, and settled as the rates allow.
  claim if succeeds {
    last choose_parents returned chosen and every id in before.people.size..@people.size {
      (any ids in result.by_order { ids.has(id) })
        or @has_random_parents(id, before, mixing, chosen)
    }
  }

  // **Relatives.** Only those whom an order names have two partners.
  claim @keeps_families_apart(before, orders)

  // **Refusals.**
  spec groups = before.setup.founders.size
  claim if children.size != groups {
    fails :wrong_group_count(expected, given) and expected == groups and given == children.size
  } else if not are_valid_rates(mixing, groups) {
    fails BadMixing
  } else if not before.are_valid_orders(orders, children) {
    // **Orders.** The first bad one is refused, and then the first with nobody to draw.
    fails BadOrder(refusal) and before.is_first_bad_order(refusal, orders, children)
  } else if fails BadOrder(refusal) {
    before.has_nobody_to_draw(refusal, orders)
  } else {
    last choose_parents returned chosen
      and before.may_choose(chosen, orders)
      and last settle returned settled
      and before.may_settle_as(settled, mixing, chosen)
      and if before.lacks_any_couple(settled, children, orders) {
        fails :no_couple(group, women, men)
          and before.lacks_couple_in(group, women, men, settled, children, orders)
      } else {
        succeeds
      }
  }

  // With no mixing and no orders, that doesn't depend on chance.
  claim if children.size == groups and mixing.is_empty() and orders.is_empty() {
    succeeds == before.has_native_couples(children)
  }

  next = @next_generation(children, mixing, orders)
  newborns = Newborns { all: @ids_of(next), by_order: ids_by_order(orders, children, @people.size) }
  proof orders_are_filled(
    next.people, next.number, children, orders, next.chosen, newborns.by_order, @people.size,
  )
  @admit(next)
  newborns
}

// Returns the whole pedigree. A person's id is their index in it.
export fn Population.people(self) -> List<Person> {
  claim result == @pedigree()

  @people.items()
}

// Returns a person and their ancestors up to `generations` back, each once, in order of id. The
// oldest of them still name their parents, who aren't in the tree.
export fn Population.family_tree(self, id: Size, generations: Size) -> List<Relative>
    fails UnknownPerson {
  claim never panics
  claim terminates
  claim succeeds == (id < @people.size)
  claim if succeeds {
    every i in 1..result.size { result[i - 1].id < result[i].id }
  }

  claim if succeeds {
    every other: Size {
      result.any(relative => relative.id == other) == descends(@pedigree(), id, other, generations)
    }
  }

  claim if succeeds {
    every relative in result { @pedigree().get(relative.id) == relative.person }
  }

  @check_id(id)
  people = @people.items()
  ids = lineage(people, id, generations).keys().sorted()
  ids.map(member => Relative { id: member, person: people[member] })
}

// Returns everyone, in any group, with whom this adult could be ordered a child, in order of id.
export fn Population.possible_partners(self, id: Size) -> List<Size>
    fails UnknownPerson | NotNewest {
  claim never panics
  claim terminates
  claim if id >= @people.size {
    fails UnknownPerson
  } else if not @is_adult(id) {
    fails NotNewest
  } else {
    succeeds
  }

  // **True kinship.** `may_have_child` is the rule by which `breed_with_orders` accepts a couple.
  claim if succeeds {
    every other: Size {
      result.has(other) == (@may_have_child(id, other) or @may_have_child(other, id))
    }
  }

  claim if succeeds {
    every i in 1..result.size { result[i - 1] < result[i] }
  }

  @check_id(id)
  if id < @first_adult { fail NotNewest { id } }
  partners_of(@people.items(), id, @first_adult, @setup.cousin_limit)
}

// Returns everyone who is in both people's family trees of this depth and has no child who is in
// both, in order of id. As in those trees, a person counts as their own ancestor.
export fn Population.nearest_shared_ancestors(
  self,
  first: Size,
  second: Size,
  generations: Size,
) -> List<SharedAncestor> fails UnknownPerson {
  claim never panics
  claim terminates
  claim succeeds == (first < @people.size and second < @people.size)

  // **True kinship.**
  claim if succeeds {
    every id: Size {
      result.any(ancestor => ancestor.id == id)
        == is_nearest_shared(@pedigree(), first, second, id, generations)
    }
  }

  claim if succeeds {
    every ancestor in result {
      is_above(@pedigree(), first, ancestor.id, ancestor.above_first)
        and is_above(@pedigree(), second, ancestor.id, ancestor.above_second)
    }
  }

  claim if succeeds {
    every i in 1..result.size { result[i - 1].id < result[i].id }
  }

  @check_id(first)
  @check_id(second)
  nearest_shared(@people.items(), first, second, generations)
}

// Returns a person's segments, as a pair of copies for each chromosome.
export fn Population.genome(self, id: Size) -> List<ChromosomePair> fails UnknownPerson {
  claim never panics
  claim terminates
  claim if id < @people.size { succeeds and result == @all_genomes()[id] } else { fails }

  // **Origins.**
  claim if succeeds {
    every founder: Size {
      if names_founder(result, founder) { is_founding_ancestor(@pedigree(), id, founder) }
    }
  }

  @check_id(id)
  proof origins_are_ancestors(self, id)
  @genomes.items()[id]
}

// Returns a person's true ancestry, as a share for each founding group.
export fn Population.ancestry(self, id: Size) -> List<Share> fails UnknownPerson {
  claim never panics
  claim terminates
  claim succeeds == (id < @people.size)

  // **True shares.**
  claim if succeeds {
    result.size == @setup.founders.size
      and every group, share in result {
        share.positions == positions_from(@all_genomes()[id], @pedigree(), group)
      }
      and result.sum(share => share.positions) == 2 * @setup.chromosome_lengths.sum()
  }

  @check_id(id)
  proof origins_are_ancestors(self, id)
  genome = @genomes.items()[id]
  ancestry_shares(genome, @setup.chromosome_lengths, @people.items(), @setup.founders.size)
}

// Returns the segments that two people inherited in common, by chromosome, then by the two sides,
// and then by position. Each has one origin, so a shared stretch that changes origin partway comes
// as several segments that touch.
export fn Population.shared_segments(self, first: Size, second: Size) -> List<SharedSegment>
    fails UnknownPerson {
  claim never panics
  claim terminates
  claim succeeds == (first < @people.size and second < @people.size)

  // **True sharing.**
  spec genomes = @all_genomes()
  claim if succeeds {
    has_only_shared(result, genomes[first], genomes[second])
      and has_all_shared(result, genomes[first], genomes[second], @setup.chromosome_lengths)
  }

  // No position is reported twice, so the lengths add up to the true amount that's shared.
  claim if succeeds { has_no_repeats(result) }
  claim if succeeds {
    total_length(result)
      == matching_positions(genomes[first], genomes[second], @setup.chromosome_lengths)
  }

  @check_id(first)
  @check_id(second)
  find_shared(@genomes.items()[first], @genomes.items()[second], @setup.chromosome_lengths)
}

fn Population.check_id(self, id: Size) fails UnknownPerson {
  if id >= @people.size { fail UnknownPerson { id } }
}
