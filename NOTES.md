# Notes

## Open questions about the spec
- **How is "closer than the configured limit" measured?** We count cousins: with a limit of n, partners have no ancestor in common within n generations. Only the nearest link counts, so a limit of 1 allows double first cousins, who share as much as half siblings do. With four founders, couples are that close from their grandchildren on. A limit on the kinship coefficient would refuse them.
- **What is a mixing rate?** We take it as the chance that an adult leaves one group for another before pairing. It isn't the share of the receiving group's parents who are newcomers, which also depends on the groups' sizes. A rate of 20% from 1,000 people into 100 gives their children 67% of their ancestry from the newcomers, and from 100 into 1,000 it gives 2%.
- **What is "inherited in common"?** We take it as the same position from the same chromosome copy of the same founder. Founders count as unrelated.
- **Should a generation be refused by bad luck?** Moves are drawn once, and may leave a small group with no couple. With two groups of 4 and a rate of 20%, that refuses 8% of seeds. Drawing again would let them through, but fewer adults would then move than the rates say.
- **Should the library have a memory cap of its own?** The spec gives no size, so there's only the Rust caller's limit, which is soft (README.md, Size). A cap on the number of segments would be exact. And if `breed` returned a range of ids in place of a list, a tiny limit couldn't lose its answer. Both would change the calls.

## Rules that must always hold
1. **Coverage.** A person's segments cover each chromosome copy exactly, without gaps or overlaps.
2. **Inheritance.** Every position of a child's copy comes from the same position in one of that parent's two copies.
3. **Relatives.** Pairing never joins relatives closer than the configured limit. Each adult has at most one partner, so there are no half siblings.
4. **True shares.** A person's ancestry shares are what their segments say, and add up to their whole genome.
5. **True sharing.** The segments reported for two people are all that they inherited in common, and nothing else. No position is reported twice for the same two copies.
6. **Repeatable.** The same inputs and seed give the same population, and a refused request changes nothing.
7. **Founders.** The founders are in the setup's groups, and each of their copies is labeled with their own id and its own side.
8. **Origins.** Every segment of a person's names a founder, who is that person or one of their ancestors.
9. **Generations.** Each group gets the number of children asked for. Generations don't overlap, and only the newest one pairs.
10. **Refusals.** A valid request to breed is refused only if a group that's to have children has no possible couple.

## Other rules
- A generation with no children ends the population.
- Women and men are born in turn through each generation, starting with a woman. So a group's numbers of each differ by at most one at birth.
- Each child's couple is drawn afresh, so families vary in size, and a couple may have no children.
- Each woman takes the first suitable man that she finds. Some adults may stay single where a cleverer matching would have paired them.
- An adult moves at most once, by the rates of the group that they were born in. Their `group` stays that one, and their children get the group where they settled.
- A group may start with no founders and be settled later. Its ancestry share is always 0.
- Mixing rates that name the same two groups add up, and a rate from a group to itself means staying. The rates from one group can't add up to more than a million.
- All chromosomes are autosomes, and nothing mutates. Crossovers are independent, and equally likely everywhere and in both sexes.
- Neighboring segments of a copy never have the same origin.
- A person may be compared with themselves. Each copy then matches itself whole, and matches the other wherever both have the same origin.
- The same request is refused in the same way again, since a refusal doesn't advance the random numbers. Change the numbers of children, the rates or the seed.
- There has to be a chromosome, each has at least one position, and together they have at most 2^55, so that shares can be counted exactly.
