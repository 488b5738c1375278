// Draws the parents whom orders leave open.
import random { Rng }
import ./orders {
  BadOrder, Order, Parent, has_valid_parents, is_chosen, is_named, named_adults, share_only_named,
}
import ./pedigree { Parents, Person, Sex, has_separate_generations, is_adult, lineage }
import ./relatives { may_pair }
import ./singles { Single, is_single }

// These are the couples of the first orders, and each was possible after the ones before it.
pub spec fn are_chosen(
  chosen: [Parents],
  orders: [Order],
  people: [Person],
  first_adult: Int,
  cousin_limit: Int,
) -> Bool {
  chosen.size <= orders.size and every place, couple in chosen {
    may_come_next(couple, chosen[..place], orders, people, first_adult, cousin_limit)
  }
}

// Once the first orders have the `earlier` couples, the next order may have this one.
spec fn may_come_next(
  couple: Parents,
  earlier: [Parents],
  orders: [Order],
  people: [Person],
  first_adult: Int,
  cousin_limit: Int,
) -> Bool {
  earlier.size < orders.size
    and may_pair(people, couple, cousin_limit)
    and may_be(couple.mother, orders[earlier.size].mother, earlier, orders, people, first_adult)
    and may_be(couple.father, orders[earlier.size].father, earlier, orders, people, first_adult)
}

// This is the person who is named, or else an adult of the group whom no order names and no earlier
// one drew.
spec fn may_be(
  id: Size,
  parent: Parent,
  earlier: [Parents],
  orders: [Order],
  people: [Person],
  first_adult: Int,
) -> Bool {
  match parent {
    :named(named) => id == named
    :drawn_from(group) => is_adult(people, first_adult, id)
      and people[id].group == group
      and not is_named(orders, id)
      and not is_chosen(earlier, id)
  }
}

// The orders before the one that's refused can be given couples that leave none for it.
pub spec fn has_nobody_to_draw(
  refusal: BadOrder,
  orders: [Order],
  people: [Person],
  first_adult: Int,
  cousin_limit: Int,
) -> Bool {
  refusal.place < orders.size
    and refusal.reason is :nobody_to_draw(group)
    and (orders[refusal.place].mother == :drawn_from(group)
      or orders[refusal.place].father == :drawn_from(group))
    and any earlier: List<Parents> {
      earlier.size == refusal.place
        and are_chosen(earlier, orders, people, first_adult, cousin_limit)
        and every couple: Parents {
          not may_come_next(couple, earlier, orders, people, first_adult, cousin_limit)
        }
    }
}

// The adults who are still free to be drawn, by the group that they were born in and their sex.
type Pools = Map<(Size, Sex), List<Single>>

spec fn has_pools_for(pools: Pools, orders: [Order]) -> Bool {
  every order in orders {
    (if order.mother is :drawn_from(group) { pools.has((group, :female)) })
      and (if order.father is :drawn_from(group) { pools.has((group, :male)) })
  }
}

// Each pool has everyone of its group and sex who is still free, once, and nobody else.
spec fn are_free(
  pools: Pools,
  earlier: [Parents],
  orders: [Order],
  people: [Person],
  first_adult: Int,
  cousin_limit: Int,
) -> Bool {
  every (group, sex), pool in pools {
    pool.all_distinct(single => single.id)
      and every single in pool {
        is_single(people, single, sex, cousin_limit)
          and may_be(single.id, :drawn_from(group), earlier, orders, people, first_adult)
      }
      and every id: Size {
        if may_be(id, :drawn_from(group), earlier, orders, people, first_adult)
            and people[id].sex == sex {
          pool.any(single => single.id == id)
        }
      }
  }
}

// Returns each order's couple. The orders have passed `check_orders`. An order that names both
// parents uses no random numbers.
pub fn choose_parents(
  orders: [Order],
  people: [Person],
  first_adult: Size,
  cousin_limit: Size,
  edit rng: Rng,
) -> List<Parents> fails BadOrder {
  proved require has_separate_generations(people)
  proved require every order in orders {
    has_valid_parents(order, people, first_adult, cousin_limit)
  }

  claim never panics
  claim if succeeds {
    result.size == orders.size and are_chosen(result, orders, people, first_adult, cousin_limit)
  }

  claim if fails e {
    has_nobody_to_draw(e, orders, people, first_adult, cousin_limit)
  }

  // Families stay apart: only someone who is named is in two different couples.
  claim if succeeds {
    every a in result {
      every b in result { share_only_named(orders, a, b) }
    }
  }

  var pools = pools_for(orders, people, first_adult, cousin_limit)
  var chosen = List<Parents>()
  for place, order in orders {
    invariant chosen.size == place and are_chosen(chosen, orders, people, first_adult, cousin_limit)
    invariant every a in chosen {
      every b in chosen { share_only_named(orders, a, b) }
    }

    invariant has_pools_for(pools, orders)
    invariant are_free(pools, chosen, orders, people, first_adult, cousin_limit)

    chosen.push(match (order.mother, order.father) {
      (:named(mother), :named(father)) => Parents { mother, father }
      (:named(mother), :drawn_from(group)) => {
        ancestors = lineage(people, mother, cousin_limit)
        father = draw_unrelated(edit pools[(group, :male)], ancestors, edit rng)
          else fail BadOrder { place, reason: :nobody_to_draw(group) }
        Parents { mother, father }
      }
      (:drawn_from(group), :named(father)) => {
        ancestors = lineage(people, father, cousin_limit)
        mother = draw_unrelated(edit pools[(group, :female)], ancestors, edit rng)
          else fail BadOrder { place, reason: :nobody_to_draw(group) }
        Parents { mother, father }
      }
      (:drawn_from(_), :drawn_from(_)) => panic("an order that leaves both parents open is refused")
    })
  }

  chosen
}

// Returns just the pools that the orders draw from, without anyone whom an order names.
fn pools_for(orders: [Order], people: [Person], first_adult: Size, cousin_limit: Size) -> Pools {
  proved require has_separate_generations(people)
  claim never panics
  claim has_pools_for(result, orders)
  claim are_free(result, [], orders, people, first_adult, cousin_limit)

  var pools = Pools()
  for order in orders {
    invariant every _, pool in pools { pool.is_empty() }

    if order.mother is :drawn_from(group) { pools[(group, :female)] = [] }
    if order.father is :drawn_from(group) { pools[(group, :male)] = [] }
  }

  if pools.is_empty() { return pools }

  named = named_adults(orders)
  for id in first_adult..people.size {
    invariant every (group, sex), pool in pools {
      pool.all_distinct(single => single.id) and every single in pool {
        single.id < id
          and is_single(people, single, sex, cousin_limit)
          and may_be(single.id, :drawn_from(group), [], orders, people, first_adult)
      }
    }

    invariant every done in first_adult..id {
      if pools.get((people[done].group, people[done].sex)) is some(pool) {
        named.has(done) or pool.any(single => single.id == done)
      }
    }

    if named.has(id) { continue }
    edit pool = pools.get((people[id].group, people[id].sex)) else continue
    pool.push(Single { id, lineage: lineage(people, id, cousin_limit) })
  }

  pools
}

// Removes a random one of the pool who has none of these ancestors, and returns their id. Each is
// as likely. Trying them in turn from a random start, as pairing does, would favor whoever comes
// after a run of relatives.
fn draw_unrelated(edit pool: List<Single>, ancestors: Set<Size>, edit rng: Rng) -> Size? {
  proved require pool.all_distinct(single => single.id)
  claim never panics
  claim pool.all_distinct(single => single.id)
  claim every single in pool { (old pool).has(single) and result != single.id }
  claim every single in old pool { result == single.id or pool.has(single) }
  claim if result is some(id) {
    any single in old pool { single.id == id and not ancestors.has_any(single.lineage) }
  } else {
    every single in old pool { ancestors.has_any(single.lineage) }
  }

  // The relatives who have been tried gather at the end, and stay for later draws.
  for last in reverse 0..pool.size {
    invariant is_permutation(pool, old pool)
    invariant every i in last..pool.size { ancestors.has_any(pool[i].lineage) }

    at = rng.below(last + 1)
    if not ancestors.has_any(pool[at].lineage) { return pool.swap_remove(at).id }
    pool.swap(at, last)
  }

  none
}
