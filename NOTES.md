# Notes

## Open questions about the spec
None.

## Rules that must always hold
1. **Coverage.** A person's segments cover each chromosome copy exactly, without gaps or overlaps.
2. **Inheritance.** Every position of a child's copy comes from the same position in one of that parent's two copies.
3. **Relatives.** No couple, named, drawn or random, is closer than the configured limit. Only adults who are named in orders have more than one partner.
4. **True shares.** A person's ancestry shares are what their segments say, and add up to their whole genome.
5. **True sharing.** The segments reported for two people are all that they inherited in common, and nothing else. No position is reported twice for the same two copies.
6. **Repeatable.** The same inputs and seed give the same population, with the same drawn parents, and a refused request changes nothing.
7. **Founders.** The founders are in the setup's groups, and each of their copies is labeled with their own id and its own side.
8. **Origins.** Every segment of a person's names a founder, who is that person or one of their ancestors.
9. **Generations.** Each group gets the number of children asked for, counting its ordered ones. Generations don't overlap, and only the newest one pairs.
10. **Refusals.** A valid request to breed is refused only if nobody can be drawn for an open order, or if a group that's to have more children than its orders give has no possible couple among the adults whom no order names or draws.
11. **Orders.** Each order gets exactly its children, from the parents that it names, or from the one that it names and one drawn parent, who was born in the group that it gives. Those parents have no children but the ordered ones.
12. **True kinship.** The possible partners and the nearest shared ancestors are exactly what the pedigree says.
13. **Too large.** A call that's refused as too large leaves the population whole, whatever came before it, and later calls give what they would have without it.
14. **Seeds.** Different seeds don't repeat each other's draws, and seeds below 2^32 give what they always have.
15. **True reasons.** A refusal for want of a couple gives a reason that's true.

## Other rules
- A generation with no children ends the population. Nobody is of the newest generation after that.
- Founders count as unrelated. Two people inherited a position in common if both have it from the same copy of the same founder.
- Women and men are born in turn through each generation, starting with a woman. So a group's numbers of each differ by at most one at birth.
- The couple of each child who wasn't ordered is drawn afresh, so families vary in size, and a random couple may have no children.
- Each woman takes the first suitable man that she finds. Some adults may stay single where a cleverer matching would have paired them.
- An adult moves at most once, by the rates of the group that they were born in. Their `group` stays that one, and their children get the group where they settled.
- A group may start with no founders and be settled later. Its ancestry share is always 0.
- Mixing rates that name the same two groups add up, and a rate from a group to itself means staying. The rates from one group can't add up to more than a million.
- All chromosomes are autosomes, and nothing mutates. Crossovers are independent, and equally likely everywhere and in both sexes.
- Neighboring segments of a copy never have the same origin.
- A person may be compared with themselves. Each copy then matches itself whole, and matches the other wherever both have the same origin.
- The same request is refused in the same way again, since a refusal doesn't advance the random numbers. Change the numbers of children, the rates, the orders or the seed.
- Two seeds below 2^32 could meet the same random numbers, but only in generations that are over 700 million apart. Ruling that out would change what they give.
- If several groups lack a couple, the refusal names the first.
- An order changes the draws for the whole generation. So under the same seed, the other families differ from those that would have been bred without it.
- There has to be a chromosome, each has at least one position, and together they have at most 2^55, so that shares can be counted exactly.

### Orders
- An order names a woman and a man of the newest generation, from any groups and whatever the rates, the group where their children are born, and how many they have. An adult may be in several orders, with the same partner or others.
- One shared ancestor within the limit bars a couple, so a limit of 1 bars half siblings too.
- Adults whom an order names or draws neither move nor pair at random.
- Within a group, ordered children get the first ids, in the list's order. The rest of the group's number go to its random couples.
- With no orders, a seed gives just what `breed` gives.
- A wrong number of groups and bad rates are refused first, then the first bad order, then the first open order for which nobody can be drawn, and last a group that needs a random couple and has none.
- A bad order is refused with its place in the list, from 0, and the first of these reasons that applies, taking the mother before the father within each: both parents left open, an unknown person, a parent who isn't of the newest generation, a parent of the wrong sex, an unknown group to draw from, an unknown group for the children, no children, parents too closely related (naming their shared ancestor with the highest id), and taking its group's ordered children past that group's number.

### Open orders
- An order may leave its mother or its father open, and give a group to draw them from. All of its children have that one drawn parent.
- Those who can be drawn are the adults of the newest generation and the right sex who were born in that group, whatever the rates. That leaves out anyone whom any order in the list names, whom an earlier order drew, or who is closer to the named parent than the limit. Each of the rest is as likely.
- Draws go in the list's order, and don't look ahead. So one may take the only adult whom a later order could have had, or whom a group needed for a random couple, where another seed wouldn't.
- Only open orders use random numbers to get their parents, so a seed gives a list with none what it gave before there were open orders.

### Kinship
- An adult's possible partners are everyone, in any group, with whom they could be ordered a child, in order of id. An unknown person is refused, and so is one of an earlier generation.
- Two people's nearest shared ancestors are everyone who is in both family trees of the given depth and has no child who is in both, in order of id. A person counts as their own ancestor. Each comes with how many generations they are above each of the two. An unknown person is refused.
