# Notes

## Open questions about the spec
- **How is "closer than the configured limit" measured?** We count cousins: with a limit of n, partners have no ancestor in common within n generations. Only the nearest link counts, so a limit of 1 allows double first cousins, who share as much as half siblings do. A limit on the kinship coefficient would refuse them.
- **What is a mixing rate?** We take it as the chance that an adult leaves one group for another before pairing. It isn't the share of the receiving group's parents who are newcomers, which also depends on the groups' sizes.
- **What is "inherited in common"?** We take it as the same position from the same chromosome copy of the same founder. Founders count as unrelated.

## Rules that must always hold
1. **Coverage.** A person's segments cover each chromosome copy exactly, without gaps or overlaps.
2. **Inheritance.** Every position of a child's copy comes from the same position in one of that parent's two copies.
3. **Relatives.** Pairing never joins relatives closer than the configured limit.
4. **True shares.** A person's ancestry shares are what their segments say, and add up to their whole genome.
5. **True sharing.** The segments reported for two people are all that they inherited in common, and nothing else.
6. **Repeatable.** The same inputs and seed give the same population, and a refused request changes nothing.
