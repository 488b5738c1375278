// Families that a laboratory asks for by name.
import ./pedigree {
  Parents, Person, has_separate_generations, is_adult, is_shared_ancestor, shared_lineage,
}
import ./relatives { are_same_or_apart, may_have_child }

// An order's mother or father.
pub type Parent =
  // The person with this id.
  | named(Size)
  // Left open, for the library to draw from the adults who were born in this group.
  | drawn_from(Size)

// This mother and father are to have this many children, who are born in `group`. One of the two
// may be left open.
pub data Order { mother: Parent, father: Parent, group: Size, children: Size }

// The first order that can't be filled, by its place in the list, which counts from 0.
pub data BadOrder { place: Size, reason: OrderProblem }

// An order is refused for the first of these that applies, and within each the mother comes first.
pub type OrderProblem =
  | both_open
  | unknown_person(id: Size)
  // This parent is of an earlier generation than the newest.
  | not_newest(id: Size)
  | wrong_sex(id: Size)
  // A group to draw from is named ahead of the children's.
  | unknown_group(group: Size)
  | no_children
  // Of the ancestors whom the parents share within the limit, this one has the highest id.
  | too_close(ancestor: Size)
  // With the orders before it, it gives this group more children than the group is to have.
  | too_many(group: Size)
  // Each of this group's adults of the right sex is named in an order, was drawn for an earlier one
  // or is too closely related. It's only given if no order in the list has one of the reasons
  // above.
  | nobody_to_draw(group: Size)

BadOrder is Shown {
  fn text(self) -> Text {
    why = match @reason {
      :both_open => "it leaves both parents open"
      :unknown_person(id) => "there's no person {id}"
      :not_newest(id) => "person {id} isn't of the newest generation"
      :wrong_sex(id) => "person {id} is of the wrong sex"
      :unknown_group(group) => "there's no group {group}"
      :no_children => "it has no children"
      :too_close(ancestor) => "its parents are too closely related, through person {ancestor}"
      :too_many(group) => "it takes group {group} past its number of children"
      :nobody_to_draw(group) => "nobody can be drawn from group {group}"
    }

    "order {@place} can't be filled: {why}"
  }
}

// How many children the orders give this group.
pub spec fn ordered_in(orders: [Order], group: Int) -> Int {
  orders.sum(order => if order.group == group { order.children } else { 0 })
}

// Some order names this person as a parent.
pub spec fn is_named(orders: [Order], id: Size) -> Bool {
  any order in orders { order.mother == :named(id) or order.father == :named(id) }
}

// This person is in one of the couples.
pub spec fn is_chosen(chosen: [Parents], id: Int) -> Bool {
  any couple in chosen { couple.mother == id or couple.father == id }
}

// Only those whom the orders name have children with more than one partner. So with no orders,
// there are no half siblings at all.
pub spec fn has_no_unordered_half_siblings(people: [Person], orders: [Order]) -> Bool {
  every a in people {
    every b in people {
      if a.parents is some(hers) and b.parents is some(his) { share_only_named(orders, hers, his) }
    }
  }
}

// If these couples have just one person in common, an order names that person.
pub spec fn share_only_named(orders: [Order], a: Parents, b: Parents) -> Bool {
  are_same_or_apart(a, b)
    or is_named(orders, if a.mother == b.mother { a.mother } else { a.father })
}

// A group's children are born in turns, which count from 0. The order at `place` has this turn,
// since it comes just after those of the group's earlier orders.
pub spec fn has_turn(orders: [Order], place: Int, group: Int, turn: Int) -> Bool {
  0 <= place < orders.size
    and orders[place].group == group
    and 0 <= turn - ordered_in(orders[..place], group) < orders[place].children
}

// An order has this turn, and this is its couple. `chosen` has each order's, at the order's place.
pub spec fn is_ordered_turn(
  orders: [Order],
  chosen: [Parents],
  group: Int,
  turn: Int,
  couple: Parents,
) -> Bool {
  (any place in 0..orders.size { has_turn(orders, place, group, turn) })
    and chosen.size == orders.size
    and every place in 0..orders.size {
      if has_turn(orders, place, group, turn) { couple == chosen[place] }
    }
}

// The ids are consecutive, and are those of this order's turns in its group.
pub spec fn are_ids_of(
  ids: [Size],
  orders: [Order],
  place: Int,
  children: [Size],
  first_child: Int,
) -> Bool {
  if not 0 <= place < orders.size { return false }
  group = orders[place].group
  group < children.size and ids.size == orders[place].children and every i, id in ids {
    id == first_child + children[..group].sum() + ordered_in(orders[..place], group) + i
  }
}

// The order names a woman, a man or a couple who may have a child. Whoever it names is an adult.
pub spec fn has_valid_parents(
  order: Order,
  people: [Person],
  first_adult: Int,
  cousin_limit: Int,
) -> Bool {
  match (order.mother, order.father) {
    (:named(mother), :named(father)) =>
      may_have_child(people, first_adult, Parents { mother, father }, cousin_limit)
    (:named(id), :drawn_from(_)) => is_adult(people, first_adult, id) and people[id].sex == :female
    (:drawn_from(_), :named(id)) => is_adult(people, first_adult, id) and people[id].sex == :male
    (:drawn_from(_), :drawn_from(_)) => false
  }
}

// Each order has valid parents, names only groups that exist, and is for some children. Each
// group's number has room for them.
pub spec fn are_valid_orders(
  orders: [Order],
  people: [Person],
  first_adult: Int,
  children: [Size],
  cousin_limit: Int,
) -> Bool {
  every order in orders {
    has_valid_parents(order, people, first_adult, cousin_limit)
      and (if order.mother is :drawn_from(group) { group < children.size })
      and (if order.father is :drawn_from(group) { group < children.size })
      and order.group < children.size
      and order.children > 0
  } and every group, count in children { ordered_in(orders, group) <= count }
}

// The orders before the one that's refused are valid, and the reason is true of that one.
pub spec fn is_first_bad_order(
  refusal: BadOrder,
  orders: [Order],
  people: [Person],
  first_adult: Int,
  children: [Size],
  cousin_limit: Int,
) -> Bool {
  if refusal.place >= orders.size { return false }
  earlier = orders[..refusal.place]
  Order { mother, father, group, children: count } = orders[refusal.place]
  are_valid_orders(earlier, people, first_adult, children, cousin_limit) and match refusal.reason {
    :both_open => mother is :drawn_from(_) and father is :drawn_from(_)
    :unknown_person(id) => (mother == :named(id) or father == :named(id)) and id >= people.size
    :not_newest(id) =>
      (mother == :named(id) or father == :named(id)) and not is_adult(people, first_adult, id)
    :wrong_sex(id) =>
      id < people.size and (if people[id].sex == :male { mother } else { father }) == :named(id)
    :unknown_group(named) => named >= children.size
      and (named == group or mother == :drawn_from(named) or father == :drawn_from(named))
    :no_children => count == 0
    :too_close(ancestor) => mother is :named(her)
      and father is :named(him)
      and is_shared_ancestor(people, her, him, ancestor, cousin_limit)
      and every other: Size {
        if is_shared_ancestor(people, her, him, other, cousin_limit) { other <= ancestor }
      }
    :too_many(named) => named == group
      and group < children.size
      and ordered_in(earlier, group) + count > children[group]
    :nobody_to_draw(_) => false
  }
}

// `children` has each group's number.
pub fn check_orders(
  orders: [Order],
  people: [Person],
  first_adult: Size,
  children: [Size],
  cousin_limit: Size,
) fails BadOrder {
  proved require has_separate_generations(people)
  claim never panics
  claim succeeds == are_valid_orders(orders, people, first_adult, children, cousin_limit)
  claim if fails e {
    is_first_bad_order(e, orders, people, first_adult, children, cousin_limit)
  }

  var unordered = copy children
  for place, order in orders {
    invariant unordered.size == children.size and every group, count in children {
      unordered[group] == count - ordered_in(orders[..place], group)
    }

    invariant are_valid_orders(orders[..place], people, first_adult, children, cousin_limit)

    if problem_with(order, people, first_adult, unordered, cousin_limit) is some(reason) {
      fail BadOrder { place, reason }
    }

    unordered[order.group] -= order.children
  }
}

// `unordered` has how many of each group's children no earlier order has taken.
fn problem_with(
  order: Order,
  people: [Person],
  first_adult: Size,
  unordered: [Size],
  cousin_limit: Size,
) -> OrderProblem? {
  proved require has_separate_generations(people)

  Order { mother, father, group, children } = order
  if mother is :drawn_from(_) and father is :drawn_from(_) { return :both_open }
  if mother is :named(id) and id >= people.size { return :unknown_person(id) }
  if father is :named(id) and id >= people.size { return :unknown_person(id) }
  if mother is :named(id) and id < first_adult { return :not_newest(id) }
  if father is :named(id) and id < first_adult { return :not_newest(id) }
  if mother is :named(id) and people[id].sex != :female { return :wrong_sex(id) }
  if father is :named(id) and people[id].sex != :male { return :wrong_sex(id) }
  if mother is :drawn_from(home) and home >= unordered.size { return :unknown_group(home) }
  if father is :drawn_from(home) and home >= unordered.size { return :unknown_group(home) }
  if group >= unordered.size { return :unknown_group(group) }
  if children == 0 { return :no_children }
  if mother is :named(her)
      and father is :named(him)
      and shared_lineage(people, her, him, cousin_limit).keys().max() is some(ancestor) {
    return :too_close(ancestor)
  }

  if children > unordered[group] { return :too_many(group) }
  none
}

pub fn named_adults(orders: [Order]) -> Set<Size> {
  claim every id: Size { result.has(id) == is_named(orders, id) }

  var named = Set<Size>()
  for order in orders {
    if order.mother is :named(id) { named.add(id) }
    if order.father is :named(id) { named.add(id) }
  }

  named
}

pub fn chosen_adults(chosen: [Parents]) -> Set<Size> {
  claim every id: Size { result.has(id) == is_chosen(chosen, id) }

  var adults = Set<Size>()
  for couple in chosen {
    adults.add(couple.mother)
    adults.add(couple.father)
  }

  adults
}

// Returns the parents of each group's ordered children, one entry for each child, in birth order.
pub fn parents_by_group(
  orders: [Order],
  chosen: [Parents],
  group_count: Size,
) -> List<List<Parents>> {
  proved require chosen.size == orders.size, every order in orders { order.group < group_count }

  claim result.size == group_count
    and every group, couples in result { couples.size == ordered_in(orders, group) }

  claim every group, couples in result {
    every turn, couple in couples { is_ordered_turn(orders, chosen, group, turn, couple) }
  }

  var parents = List.filled(group_count, List<Parents>())
  for place, order in orders {
    invariant parents.size == group_count
      and every group, couples in parents { couples.size == ordered_in(orders[..place], group) }

    prove every turn in parents[order.group].size..parents[order.group].size + order.children {
      is_ordered_turn(orders, chosen, order.group, turn, chosen[place])
    }

    parents[order.group].grow_by(order.children, chosen[place])
  }

  parents
}

// Returns the ids of each order's children, in a generation whose ids begin at `first_child`.
pub fn ids_by_order(orders: [Order], children: [Size], first_child: Size) -> List<List<Size>> {
  proved require every order in orders { order.group < children.size }
  proved require every group, count in children { ordered_in(orders, group) <= count }
  proved require first_child + children.sum() <= 1 << 56
  claim never panics
  claim result.size == orders.size
    and every place, ids in result { are_ids_of(ids, orders, place, children, first_child) }

  var next_ids = List<Size>(), start = first_child
  for done, count in children {
    invariant start == first_child + children[..done].sum() and next_ids.size == done
    invariant every group, id in next_ids { id == first_child + children[..group].sum() }

    next_ids.push(start)
    start += count
  }

  var ids = List<List<Size>>()
  for place, order in orders {
    invariant next_ids.size == children.size and every group, id in next_ids {
      id == first_child + children[..group].sum() + ordered_in(orders[..place], group)
    }

    invariant ids.size == place and every earlier, its_ids in ids {
      are_ids_of(its_ids, orders, earlier, children, first_child)
    }

    proof turns_are_counted(orders, place, orders.size)
    prove children[..order.group].sum() + children[order.group] <= children.sum()

    first = next_ids[order.group]
    ids.push(List.filled_by(order.children, index => Size(first + index)))
    next_ids[order.group] += order.children
  }

  ids
}

// An order's turns all come before those of any later one for the same group.
proof fn turns_are_counted(orders: [Order], place: Int, later: Int) {
  require 0 <= place < later <= orders.size
  claim 0 <= ordered_in(orders[..place], orders[place].group)
  claim ordered_in(orders[..place], orders[place].group) + orders[place].children
    <= ordered_in(orders[..later], orders[place].group)
}
