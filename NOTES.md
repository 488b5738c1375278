# Notes

## Open questions about the spec
None.

## Rules that must always hold
1. **Coverage.** A person's segments cover each chromosome copy exactly, without gaps or overlaps.
2. **Inheritance.** Every position of a child's copy comes from the same position in one of that parent's two copies.
3. **Founders.** The founders are in the setup's groups, and each of their copies is labeled with their own id and its own side.
4. **Origins.** Every segment of a person's names a founder, who is that person or one of their ancestors.
5. **Generations.** Each group gets the number of children asked for, counting its ordered ones. Generations don't overlap, and only the newest one pairs.
6. **Relatives.** No couple, named, drawn or random, is closer than the configured limit. Only adults who are named in orders have more than one partner.
7. **Orders.** Each order gets exactly its children, from the parents that it names, or from the one that it names and one drawn parent, who was born in the group that it gives. Those parents have no children but the ordered ones.
8. **Refusals.** A valid request to breed is refused only if nobody can be drawn for an open order, if a group that needs a random couple has none among the adults whom no order names or draws, or if it passes the caller's memory limit. The reason that's given is true. A refused call leaves the population whole, whatever came before it, and later calls give what they would have without it.
9. **Repeatable.** The same inputs and seed give the same population, with the same drawn parents. Different seeds don't repeat each other's draws, and seeds below 2^32 give what they always have.
10. **True shares.** A person's ancestry shares are what their segments say, and add up to their whole genome.
11. **True sharing.** The segments reported for two people are all that they inherited in common, and nothing else. No position is reported twice for the same two copies.
12. **True kinship.** The possible partners and the nearest shared ancestors are exactly what the pedigree says.

## Other rules
These are the rules that neither SPEC.md nor README.md gives.

### Chromosomes
- There has to be a chromosome, and together they have at most 2^55 positions, so that shares can be counted exactly.
- All chromosomes are autosomes, and nothing mutates. Crossovers are equally likely everywhere and in both sexes.
- Neighboring segments of a copy never have the same origin.
- A person may be compared with themselves. Each copy then matches itself whole, and matches the other wherever both have the same origin.

### Groups and moves
- A group may start with no founders and be settled later. Its ancestry share is always 0.
- An adult moves at most once, by the rates of the group that they were born in. Their `group` stays that one, and their children get the group where they settled.
- Mixing rates that name the same two groups add up, and a rate from a group to itself means staying. The rates from one group can't add up to more than a million.

### Couples and children
- Founders count as unrelated.
- Each woman takes the first suitable man that she finds. Some adults may stay single where a cleverer matching would have paired them.
- The couple of each child who wasn't ordered is drawn afresh, so families vary in size, and a random couple may have no children.
- Each generation starts with a woman, and the turns of the sexes go on from one group to the next. So a group's numbers of each differ by at most one at birth.
- A generation with no children ends the population. Nobody is of the newest generation after that.

### Which refusal is given
- If several groups lack a couple, the refusal names the first.
- A bad order gets the first of these reasons that applies, taking the mother before the father within each: both parents left open, an unknown person, a parent who isn't of the newest generation, a parent of the wrong sex, an unknown group to draw from, an unknown group for the children, no children, parents too closely related (naming their shared ancestor with the highest id), and taking its group's ordered children past that group's number.

### Seeds
- An order changes the draws for the whole generation. So under the same seed, the other families differ from those that would have been bred without it.
- Two seeds below 2^32 could meet the same random numbers, but only in generations that are over 700 million apart. Ruling that out would change what they give.
