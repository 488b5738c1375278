# Reviews

## 2027-01-07, at 8e3b086
Two bugs were found, both through the released crate. An order is written (mother, father, group, children), as in TICKET.md.

### Bugs, worst first
**1. Some different seeds breed the same generations, with no warning.**
- Input: 100 founders in one group, the 22 human autosomes, a limit of 1 and no mixing. Breed 100 children six times under seed 42, and again under seed 8709371129873690750. That's 42 + 4 × 0x9E3779B97F4A7C15, wrapping. A harness meets such pairs if it spreads its replicates' seeds as `base + i * 0x9E3779B97F4A7C15`, which is a common way to do it.
- Right answer: unrelated runs. README.md says that different generations and seeds don't repeat each other's draws, and a laboratory that averages an estimator's error over replicates counts on that.
- What it did: the second run is nearly the first, one generation on. All 5,755 crossovers of its generation 1 are those of the first run's generation 2. So are all 5,795 of its generation 2 those of the other's generation 3, where all 100 children also have the same parents, by place in their generation. Limits of 0 and 2 do the same. Over 20 replicates seeded that way from 42, 80 of the 120 generations repeated over 90% of an earlier one's crossovers. With seeds 42 to 61, none did.

**2. One child takes minutes to breed after a large family of half siblings whose father is from a later group.**
- Input: groups of 2n and 4 founders, one chromosome of 1,000 positions, a limit of 1, seed 1 and no mixing. Breed n and 4, with n orders of (from 0, 2n + 1, 0, 1). Then time breeding 1 and 0, with the one order (2n + 4, from 1, 0, 1).
- Right answer: about as fast as when the half siblings' father is person 1, since the families have the same shape. README.md only warns of people who are related "each through different ancestors", and these are all related through one man. The timed call doesn't even need a random couple.
- What it did: it gave the right child, in the times below.

| n | Father 1 | Father 2n + 1 |
|-:|-:|-:|
| 10,000 | 0.004 s | 0.4 s |
| 100,000 | 0.04 s | 66 s |
| 200,000 | 0.1 s | 372 s |

With the last man of group 0 as the father of 100,000, a plain `breed` took 64 s to say `NoCouple`, against 0.03 s with the first. With two fathers, of 75,000 and 25,000, it took 19 s to succeed, against 0.2 s.

### For the owner to decide
These look deliberate, but could hurt a user.
- **Should draws look ahead?** A list that can be filled may be refused. From 6 founders and a limit of 1, breed 5 with (0, 1, 0, 2), (2, 3, 0, 2) and (4, 5, 0, 1). Breeding 2 with (10, from 0, 0, 1) and (6, from 0, 0, 1) was then refused under 507 of 1,000 seeds.
- **May a drawn parent also pair at random?** This is the open question in NOTES.md. From two groups of 2 founders, breeding 1 and 1 with (0, from 1, 0, 1) is refused. The message misleads too: it says "group 1 has no woman and man who are unrelated enough to pair", though 2 and 3 are unrelated founders.
- **Should an order be able to choose its children's sex?** Women and men are born in turn, so the plain way to order 1,000 pairs of half siblings, with two orders in a row for each man, gave no pair of the same sex.
- **Is a refusal by bad luck acceptable?** Two groups of 4 were refused under 8% of seeds with a rate of 20% one way, and under 10% with it both ways. A harness that skips those seeds leaves out the runs with the most lopsided moves.
- **Is the memory limit tight enough?** As README.md warns, it's loose once a population is large. After 200,000 founders, 20,000 children were bred under a limit of 80 KB, though their segments alone take 1.3 MB.

### What else was tried, and held
- 720,000 random requests in 60,000 histories, with named, open and bad orders, empty groups and limits from 0 to 2^56, against a plain model in Rust. It checked each bad order's place and reason, coverage, inheritance, shares and their fractions, shared segments, trees and both kinship calls. A twin population that skipped the refused requests stayed the same.
- That draws are even, alone, together and among relatives, under seeds that are consecutive or differ only in their high bits. The numbers of crossovers at spacings from 1 to 2^56, and README.md's figures for rates.
- Memory limits around the least that README.md allows, and requests for up to 2^56 children under a limit. No population was lost. Numbers in orders at and past 2^56 were refused.
- Bottlenecks, 100,000 groups, 100,000 generations and 50,000 open orders, for speed.
- In a scratch copy, a panic after 255 generations left every claim proved. So README.md's "only after 2^56 generations" said more than the claims do.

## 2027-01-07, a second look, at 79d1089
One more bug was found, through the released crate. The code hasn't changed since the review above, so its two bugs are still open.

### Bug
**3. `TooLarge` can destroy the whole population.**
- Input: 10,000 founders in one group, one chromosome of 1,000 positions, the default spacing, a cousin limit of 5, seed 1 and no mixing. Breed 10,000 children five times with no memory limit. Then call `Limits::new().memory(2_000_000).run(|| population.breed(&[10_000], &[]))`. That's 25 times the least that README.md allows.
- Right answer: the new generation, or `TooLarge` with all 60,000 people as they were. README.md offers the limit as the way "to get an error and keep the population", and says that after `TooLarge` "nothing has changed".
- What it did: it gave `TooLarge`, with `handles_closed` set. After that, `people()`, `genome(0)` and `breed` all failed with "the handle was lost". It did so under each of seeds 1 to 20, and so did `breed_with_orders` with one open order.

| Memory limit | The call | The population |
|-:|-|-|
| 500,000 | `TooLarge` | kept |
| 1,000,000, 2,000,000 or 4,000,000 | `TooLarge` | lost |
| 5,000,000 | bred | kept |

- A second input, with the 22 human autosomes: 10,000 founders, a cousin limit of 1 and seed 1. Breed 100 children ten times, call the crate's `stet::compact(&mut population)`, and breed 9,000 under a limit of 150,600,000. The population is lost in the same way, as it is from about 150.4 to 150.9 million bytes. Without `compact`, that call succeeds.
- How often: 23 of 1,137 random histories lost their population, in a harness that retried each `TooLarge` with a larger limit and never called `compact`. All 23 had the short chromosome and a cousin limit of 4, the highest that was drawn. Without `compact`, no loss was seen with long chromosomes.

### For the owner to decide
- **Should README.md explain `crossover_spacing`?** It never says what the number means, or that `with_defaults` sets it to 100,000,000, which takes lengths to be base pairs. Lengths in other units give almost no shuffling, with no warning. Among 10,000 children, a chromosome of 249 (centimorgans) had no crossovers, one of 249,000 had 37, and one of 249,000,000 had 49,972.
- **Is "no relatives at all" meant for large populations?** README.md warns of 12 s at 10,000 people. With 30,000 in each generation, one chromosome of 1,000 positions and a cousin limit of 100, the eleventh `breed` took 104 s to be refused. The process grew from 0.2 GB to 2 GB during that call, and README.md doesn't say that pairing takes memory.

### What else was tried, and held
- Textbook genetics, over many generations. In 600 inbred populations with migration, shared lengths matched the pedigree's kinship coefficients. Inbreeding among 20 people after 20 generations was 0.376, against 0.375 in theory. Six generations after two groups merged, ancestry changed 2.503 times per Morgan, against 2.5.
- The life of a host: 140,000 populations at once, 4,096 made and dropped in turn, 8,192 passed between threads, 20,000 refusals in a row, repeated `TooLarge`, four readers at once, and thread stacks down to 32 KB. Memory didn't leak. A stack of 16 KB got an error.
- A seed gave the same people and genomes when each generation was bred on another thread, with stopped calls and `compact` in between.
- The memory in README.md's table of sizes, and its times, though 10,000 people over 20 generations took 10 s here and not 7.
- For speed: 20,000 chromosomes, a million crossovers in each copy, a million mixing rates, cousin limits of 6 to 8 among 10,000 people, and a family tree of 2.3 million.

## 2027-01-07, what came of these
All three bugs are fixed. README.md now explains `crossover_spacing`, and `NoCouple` says who was left. The owner settled the other questions as the library works today.
