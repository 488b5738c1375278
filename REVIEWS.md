# Reviews

## 2027-01-07, at 8e3b086
Two bugs were found, both through the released crate. An order is written (mother, father, group, children), as in TICKET.md.

### Bugs, worst first
**1. Some different seeds breed the same generations, with no warning.**
- Input: 100 founders in one group, the 22 human autosomes, a limit of 1 and no mixing. Breed 100 children six times under seed 42, and again under seed 8709371129873690750. That's 42 + 4 × 0x9E3779B97F4A7C15, wrapping. A harness meets such pairs if it spreads its replicates' seeds as `base + i * 0x9E3779B97F4A7C15`, which is a common way to do it.
- Right answer: unrelated runs. README.md says that different generations and seeds don't repeat each other's draws, and a laboratory that averages an estimator's error over replicates counts on that.
- What it did: the second run is nearly the first, one generation on. All 5,755 crossovers of its generation 1 are those of the first run's generation 2. So are all 5,795 of its generation 2 those of the other's generation 3, where all 100 children also have the same parents, by place in their generation. Limits of 0 and 2 do the same. Over 20 replicates seeded that way from 42, 80 of the 120 generations repeated over 90% of an earlier one's crossovers. With seeds 42 to 61, none did.

**2. One child takes minutes to breed after a large family of half siblings whose father is from a later group.**
- Input: groups of 2n and 4 founders, one chromosome of 1,000 positions, a limit of 1, seed 1 and no mixing. Breed n and 4, with n orders of (from 0, 2n + 1, 0, 1). Then time breeding 1 and 0, with the one order (2n + 4, from 1, 0, 1).
- Right answer: about as fast as when the half siblings' father is person 1, since the families have the same shape. README.md only warns of people who are related "each through different ancestors", and these are all related through one man. The timed call doesn't even need a random couple.
- What it did: it gave the right child, in the times below.

| n | Father 1 | Father 2n + 1 |
|-:|-:|-:|
| 10,000 | 0.004 s | 0.4 s |
| 100,000 | 0.04 s | 66 s |
| 200,000 | 0.1 s | 372 s |

With the last man of group 0 as the father of 100,000, a plain `breed` took 64 s to say `NoCouple`, against 0.03 s with the first. With two fathers, of 75,000 and 25,000, it took 19 s to succeed, against 0.2 s.

### For the owner to decide
These look deliberate, but could hurt a user.
- **Should draws look ahead?** A list that can be filled may be refused. From 6 founders and a limit of 1, breed 5 with (0, 1, 0, 2), (2, 3, 0, 2) and (4, 5, 0, 1). Breeding 2 with (10, from 0, 0, 1) and (6, from 0, 0, 1) was then refused under 507 of 1,000 seeds.
- **May a drawn parent also pair at random?** This is the open question in NOTES.md. From two groups of 2 founders, breeding 1 and 1 with (0, from 1, 0, 1) is refused. The message misleads too: it says "group 1 has no woman and man who are unrelated enough to pair", though 2 and 3 are unrelated founders.
- **Should an order be able to choose its children's sex?** Women and men are born in turn, so the plain way to order 1,000 pairs of half siblings, with two orders in a row for each man, gave no pair of the same sex.
- **Is a refusal by bad luck acceptable?** Two groups of 4 were refused under 8% of seeds with a rate of 20% one way, and under 10% with it both ways. A harness that skips those seeds leaves out the runs with the most lopsided moves.
- **Is the memory limit tight enough?** As README.md warns, it's loose once a population is large. After 200,000 founders, 20,000 children were bred under a limit of 80 KB, though their segments alone take 1.3 MB.

### What else was tried, and held
- 720,000 random requests in 60,000 histories, with named, open and bad orders, empty groups and limits from 0 to 2^56, against a plain model in Rust. It checked each bad order's place and reason, coverage, inheritance, shares and their fractions, shared segments, trees and both kinship calls. A twin population that skipped the refused requests stayed the same.
- That draws are even, alone, together and among relatives, under seeds that are consecutive or differ only in their high bits. The numbers of crossovers at spacings from 1 to 2^56, and README.md's figures for rates.
- Memory limits around the least that README.md allows, and requests for up to 2^56 children under a limit. No population was lost. Numbers in orders at and past 2^56 were refused.
- Bottlenecks, 100,000 groups, 100,000 generations and 50,000 open orders, for speed.
- In a scratch copy, a panic after 255 generations left every claim proved. So README.md's "only after 2^56 generations" said more than the claims do.
