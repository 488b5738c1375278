// The terms in which ancestors.stet states its promises. Only claims use them.
part of ancestors

import ./births { are_counted, lacks_couple }
import ./drawing { are_chosen, has_nobody_to_draw }
import ./genome { ChromosomePair, is_inherited }
import ./mixing { MixingRate, is_settlement, may_settle }
import ./orders {
  BadOrder, Order, are_ids_of, are_valid_orders, has_no_unordered_half_siblings, is_chosen,
  is_first_bad_order,
}
import ./pedigree { Parents, Person, descends, is_adult, is_generation }
import ./relatives { has_native_couple, may_have_child }
import ./setup { Setup }

// Everyone, at their id.
spec fn Population.pedigree(self) -> [Person] { @people.items() }

// Everyone's genome, at their id.
spec fn Population.all_genomes(self) -> [List<ChromosomePair>] { @genomes.items() }

spec fn Population.is_adult(self, id: Int) -> Bool { is_adult(@pedigree(), @first_adult, id) }

spec fn Population.may_have_child(self, mother: Size, father: Size) -> Bool {
  may_have_child(@pedigree(), @first_adult, Parents { mother, father }, @setup.cousin_limit)
}

// The first people are the founding groups, and they alone have no parents.
spec fn starts_with_founders(people: [Person], sizes: [Size]) -> Bool {
  0 <= sizes.sum() <= people.size
    and is_generation(people[..sizes.sum()], 0, sizes)
    and every id, person in people { (person.parents is none) == (id < sizes.sum()) }
}

// If the person has parents, `genome` is inherited from theirs.
spec fn is_child_of(
  genome: [ChromosomePair],
  person: Person,
  genomes: [List<ChromosomePair>],
  setup: Setup,
) -> Bool {
  parents = person.parents else return true
  parents.mother < genomes.size
    and parents.father < genomes.size
    and is_inherited(
      genome,
      genomes[parents.mother],
      genomes[parents.father],
      setup.chromosome_lengths,
    )
}

// `founder` has no parents, and is this person or one of their ancestors.
spec fn is_founding_ancestor(people: [Person], id: Int, founder: Int) -> Bool {
  0 <= id < people.size
    and 0 <= founder < people.size
    and people[founder].parents is none
    and descends(people, id, founder, people[id].generation)
}

// The next terms compare a population with what it was `before` a call to breed.

spec fn Population.ids_since(self, before: Population) -> [Int] {
  range_list(before.people.size, @people.size)
}

// Everyone who was born already has the same id, parents and genome.
spec fn Population.keeps_everyone_of(self, before: Population) -> Bool {
  before.pedigree().is_prefix_of(@pedigree()) and before.all_genomes().is_prefix_of(@all_genomes())
}

// One whole generation has been born to those who were adults, with `children[group]` in each
// group.
spec fn Population.is_next_after(self, before: Population, children: [Size]) -> Bool {
  if @people.size < before.people.size { return false }
  born = @pedigree()[before.people.size..]
  @generation == before.generation + 1
    and is_generation(born, @generation, children)
    and every group, count in children { born.count(child => child.group == group) == count }
    and every child in born {
      child.parents is some(couple)
        and before.is_adult(couple.mother)
        and before.is_adult(couple.father)
    }
}

// Each order's ids are those of its turns, and its children are born in its group to its couple.
spec fn Population.has_filled(
  self,
  orders: [Order],
  chosen: [Parents],
  by_order: [List<Size>],
  before: Population,
  children: [Size],
) -> Bool {
  by_order.size == orders.size and chosen.size == orders.size and every place, ids in by_order {
    are_ids_of(ids, orders, place, children, before.people.size) and every id in ids {
      before.people.size <= id < @people.size
        and @pedigree()[id].parents == chosen[place]
        and @pedigree()[id].group == orders[place].group
    }
  }
}

// Both of this child's parents were free to pair at random in the child's group.
spec fn Population.has_random_parents(
  self,
  id: Int,
  before: Population,
  mixing: [MixingRate],
  chosen: [Parents],
) -> Bool {
  if not 0 <= id < @people.size { return false }
  child = @pedigree()[id]
  child.parents is some(couple)
    and before.may_pair_at_random(couple.mother, child.group, mixing, chosen)
    and before.may_pair_at_random(couple.father, child.group, mixing, chosen)
}

// This adult is in no order's couple, and the rates give them some chance of settling in the group.
spec fn Population.may_pair_at_random(
  self,
  id: Int,
  group: Int,
  mixing: [MixingRate],
  chosen: [Parents],
) -> Bool {
  @is_adult(id) and not is_chosen(chosen, id) and may_settle(mixing, @pedigree()[id].group, group)
}

// The only half siblings among the newborn are through someone whom an order names. If there were
// none before, that's so of the whole pedigree.
spec fn Population.keeps_families_apart(self, before: Population, orders: [Order]) -> Bool {
  before.people.size <= @people.size
    and has_no_unordered_half_siblings(@pedigree()[before.people.size..], orders)
    and if has_no_unordered_half_siblings(before.pedigree(), []) {
      has_no_unordered_half_siblings(@pedigree(), orders)
    }
}

// The next terms are about a population that's asked to breed. Most give a module's rule this
// population's people, adults and limit on relatives.

spec fn Population.are_valid_orders(self, orders: [Order], children: [Size]) -> Bool {
  are_valid_orders(orders, @pedigree(), @first_adult, children, @setup.cousin_limit)
}

spec fn Population.is_first_bad_order(
  self,
  refusal: BadOrder,
  orders: [Order],
  children: [Size],
) -> Bool {
  is_first_bad_order(refusal, orders, @pedigree(), @first_adult, children, @setup.cousin_limit)
}

spec fn Population.has_nobody_to_draw(self, refusal: BadOrder, orders: [Order]) -> Bool {
  has_nobody_to_draw(refusal, orders, @pedigree(), @first_adult, @setup.cousin_limit)
}

// Every order has a couple, who were named or could be drawn.
spec fn Population.may_choose(self, chosen: [Parents], orders: [Order]) -> Bool {
  chosen.size == orders.size
    and are_chosen(chosen, orders, @pedigree(), @first_adult, @setup.cousin_limit)
}

// `settled` has each group's adults, after moves that the rates allow and without the chosen ones.
spec fn Population.may_settle_as(
  self,
  settled: [List<Size>],
  mixing: [MixingRate],
  chosen: [Parents],
) -> Bool {
  is_settlement(settled, @pedigree(), @first_adult, mixing, chosen)
}

// Some group needs a random couple, and has none among those who settled there.
spec fn Population.lacks_any_couple(
  self,
  settled: [List<Size>],
  children: [Size],
  orders: [Order],
) -> Bool {
  any group in 0..@setup.founders.size {
    lacks_couple(@pedigree(), settled, children, orders, @setup.cousin_limit, group)
  }
}

// This is such a group, and just this many women and men settled there.
spec fn Population.lacks_couple_in(
  self,
  group: Int,
  women: Int,
  men: Int,
  settled: [List<Size>],
  children: [Size],
  orders: [Order],
) -> Bool {
  lacks_couple(@pedigree(), settled, children, orders, @setup.cousin_limit, group)
    and are_counted(@pedigree(), settled[group], women, men)
}

// Each group that's to have children has a possible couple among the adults who were born in it.
spec fn Population.has_native_couples(self, children: [Size]) -> Bool {
  every group, count in children {
    count == 0 or has_native_couple(@pedigree(), @first_adult, group, @setup.cousin_limit)
  }
}
