# Invented Ancestors, Known Answers
This is a library for Rust programs. It breeds a fictional population, generation by generation, and remembers which founder every position of every chromosome came from. So it knows each person's true ancestry, and just what any two people inherited in common. Use it to check an ancestry or relatedness estimator against the truth.

The library is written in Stet, whose compiler proves its rules of inheritance, pairing and ancestry. The chances of each outcome, and what a seed gives, are only tested. [What's proved](#whats-proved) and [What's only tested](#whats-only-tested) have the details.

## Breeding a population
You need `stet` and `cargo`, and all of the commands here run in this folder. First build the library as a Rust crate:

    stet release --lib rust ancestors.stet -o dist/rust

The first example founds two groups, breeds four generations, and asks about two of the youngest people. This command runs it:

    cargo run --manifest-path hosts/rust/Cargo.toml --example quick_start

```rust
use stet_ancestors::{MixingRate, Population, Setup};

fn main() -> Result<(), Box<dyn std::error::Error>> {
    let mut population = Population::new(&Setup {
        founders: vec![40, 40],
        chromosome_lengths: vec![250_000_000, 120_000_000],
        cousin_limit: 2, // Second cousins may pair, but nobody closer.
        seed: 3,
        crossover_spacing: 100_000_000,
    })?;

    // In each generation, a fifth of group 0's adults move to group 1.
    let mixing = [MixingRate { from: 0, to: 1, per_million: 200_000 }];
    let mut children = Vec::new();
    for _ in 0..4 {
        children = population.breed(&[40, 40], &mixing)?;
    }

    let (ann, bo) = (children[78], children[79]);
    println!("{:.3} from group 0", population.ancestry(ann)?[0].fraction);
    println!("{} people in her tree", population.family_tree(ann, 4)?.len());
    println!("{} segments shared", population.shared_segments(ann, bo)?.len());
    Ok(())
}
```

It prints:

```text
0.492 from group 0
31 people in her tree
11 segments shared
```

To use the crate in your own program, add `stet_ancestors = { path = "dist/rust" }` to its Cargo.toml, with the path to that folder. The sample harness in hosts/rust shows the whole job. It prints a toy estimator's answers beside the true shares:

    cargo run --manifest-path hosts/rust/Cargo.toml

## The calls
People, groups and chromosomes are all numbered from 0.

| Call | What it does |
|-|-|
| `Population::new(&setup)` | It creates the founders. |
| `breed(&children, &mixing)` | It breeds one generation, with that many children in each group, and returns their ids. Sizes and rates may differ each time, as for a bottleneck or a single wave of migration. |
| `breed_with_orders(&children, &mixing, &orders)` | It does the same, with [families that you order](#ordering-a-family). It returns `all` the new ids, and each order's in `by_order`. With no orders, a seed gives just what `breed` gives. |
| `ancestry(id)` | It returns the person's share from each founding group, as an exact count of positions and as a fraction. |
| `shared_segments(a, b)` | It returns the segments where a copy of one person's and a copy of the other's have the same origin. |
| `genome(id)` | It returns the segments of both copies of each chromosome. A segment runs from `start` up to but not including `end`, and its origin is one of a founder's two copies. |
| `people()` | It returns the whole pedigree, with everyone's generation, group, sex and parents. |
| `family_tree(id, generations)` | It returns one person and their ancestors. For the whole tree, pass the person's own `generation`. |
| `possible_partners(id)` | It returns everyone, in any group, with whom an adult of the newest generation could be ordered a child, in order of id. |
| `nearest_shared_ancestors(a, b, generations)` | It returns everyone who is in both family trees of that depth and has no child who is in both, in order of id, with how many generations they are above each of the two. A person counts as their own ancestor. |

A shared stretch comes as several segments that touch if its origin changes partway, or if it goes on in a person's other copy. Relatives who share both copies get a position more than once. So before you compare lengths with a detector that can't tell copies apart, sort each chromosome's segments by `start`, and join those that touch or overlap.

## How a generation is bred
The adults are the people of the newest generation. Each call to breed takes them through three steps.
1. Adults move between groups. A mixing rate is an adult's chance of moving, in parts per million.
2. Each group's women and men pair at random. With a `cousin_limit` of n, partners have no ancestor in common within n generations. So 0 allows siblings and half siblings, 1 bars those and allows first cousins, and 2 bars those too and allows second cousins.
3. Each child goes to a random couple of its group, and gets a shuffled copy of each chromosome from each parent.

If a group needs a random couple and has none, the call fails with `NoCouple { group, women, men }` and changes nothing. That gives how many women and men were left to pair at random there, after any orders, draws and moves. If both are above zero, they're too closely related. Otherwise a lower limit won't help. A refusal uses up no random numbers, so the same request is refused again. Change the numbers of children, the rates, the orders or the seed.

Three things may surprise you:
- **The limit counts only the nearest link.** A limit of 1 allows double first cousins, who share as much as half siblings do. With four founders, couples are that close from their grandchildren on.
- **A rate is a chance of leaving,** and not the share of newcomers in the group that they join. A rate of 20% from 1,000 people into 100 gives the children there 67% of their ancestry from the newcomers, and from 100 into 1,000 it gives 2%.
- **Unlucky moves can leave a small group with no couple.** Two groups of 4 with a rate of 20% are refused for 8% of seeds.

[NOTES.md](NOTES.md) has the finer rules.

### Lengths and crossovers
`crossover_spacing` is the mean distance between crossovers on a copy that a parent passes on, in the same units as `chromosome_lengths`. So it's the length of 100 centimorgans. `Setup::with_defaults` sets it to 100,000,000, **which takes lengths to be base pairs,** at 1 centimorgan per megabase. For other units, set it yourself:

| Lengths are in | A chromosome of 249 megabases | `crossover_spacing` |
|-|-:|-:|
| Base pairs | 249,000,000 | 100,000,000, the default |
| Kilobases | 249,000 | 100,000 |
| Centimorgans | 249 | 100 |

Each of those gives about 2.5 crossovers in each copy. The library can't know your units, so a spacing that doesn't match them gets no error. With the default, lengths in kilobases get a thousandth of their crossovers, and lengths in centimorgans next to none, so children inherit whole copies, unshuffled. A spacing that's too small gives too many crossovers, and takes more memory. Crossovers only fall between positions, so in centimorgans no segment is shorter than one.

### Seeds
Different seeds give unrelated runs, however you space them. Seeds below 2^32 give what they always have. **Seeds of 2^32 and above changed in January 2027,** so a run that was recorded under one before then won't come out the same.

## Ordering a family
Half siblings never occur by chance, since a random couple's partners have no others. To get them, or any other family, give `breed_with_orders` a list of orders. This example orders two half siblings:

    cargo run --manifest-path hosts/rust/Cargo.toml --example half_siblings

```rust
use stet_ancestors::{Order, Parent, Population, Setup};

fn main() -> Result<(), Box<dyn std::error::Error>> {
    let setup = Setup::with_defaults(vec![40, 40], vec![250_000_000, 120_000_000], 2, 3);
    let mut population = Population::new(&setup)?;
    let adults = population.breed(&[40, 40], &[])?;

    // Women and men are born in turn. He has a child with each of two women, one from each group.
    let father = adults[1];
    let women = population.possible_partners(father)?;
    let mothers = [women[0], women[women.len() - 1]];
    let orders = mothers.map(|mother| Order {
        mother: Parent::Named(mother),
        father: Parent::Named(father),
        group: 0,
        children: 1,
    });
    let born = population.breed_with_orders(&[40, 40], &[], &orders)?;

    // Had their mothers been related, more ancestors would be listed.
    let (ann, bo) = (born.by_order[0][0], born.by_order[1][0]);
    for ancestor in population.nearest_shared_ancestors(ann, bo, 2)? {
        let (id, hers, his) = (ancestor.id, ancestor.above_first, ancestor.above_second);
        println!("{ann} and {bo} share {id}, at {hers} and {his} generations");
    }
    Ok(())
}
```

It prints:

```text
160 and 161 share 81, at 1 and 1 generations
```

An order names a woman and a man of the newest generation, from any groups and whatever the rates. It also gives the group where their children are born, and how many they have. The limit on relatives applies to them too. An adult may be in several orders, with the same partner or others, and one who is in any neither moves nor pairs at random.

A group's number includes its ordered children, who get its first ids in the list's order, and the rest go to its random couples. The first order that can't be filled is refused as a `BadOrder`, with its place in the list, counted from 0, and a reason. Nothing changes then.

### Leaving a parent open
An order may name just one parent, and give a group to draw the other from. This example draws two fathers from another group:

    cargo run --manifest-path hosts/rust/Cargo.toml --example open_order

```rust
use stet_ancestors::{Order, Parent, Population, Setup};

fn main() -> Result<(), Box<dyn std::error::Error>> {
    let setup = Setup::with_defaults(vec![40, 40], vec![250_000_000, 120_000_000], 2, 3);
    let mut population = Population::new(&setup)?;

    // Woman 0 has a child with each of two men from abroad.
    let (mother, father) = (Parent::Named(0), Parent::DrawnFrom(1));
    let order = Order { mother, father, group: 0, children: 1 };
    let born = population.breed_with_orders(&[40, 40], &[], &[order.clone(), order])?;

    let people = population.people()?;
    for id in born.by_order.concat() {
        let father = people[id].parents.ok_or("a child has parents")?.father;
        let share = population.ancestry(id)?[1].fraction;
        println!("{id} is a child of {father}, with {share} from group 1");
    }
    Ok(())
}
```

It prints:

```text
80 is a child of 65, with 0.5 from group 1
81 is a child of 79, with 0.5 from group 1
```

The library draws an adult of the newest generation and the right sex who was born in that group, whatever the rates, and all of the order's children have that parent. It never draws someone whom any order in the list names, whom an earlier order drew, or who is closer to the named parent than the limit. Each of the rest is as likely. Like a named parent, a drawn one neither moves nor pairs at random.

An order that leaves both parents open is refused as `BothOpen`. Once the whole list has passed its checks, the first order for which nobody can be drawn is refused as `NobodyToDraw`. Draws go in the list's order and don't look ahead, so one may take the only adult whom a later order could have had, or whom a group needed for a random couple. Put an order with few possible partners first.

## Time and memory
Everyone's segments stay in memory, at 32 bytes each, and later generations have more of them. These were measured with the 22 human autosomes, on one core:

| People in each generation | Generations | Time to breed | Memory |
|-:|-:|-:|-:|
| 2,000 | 10 | 0.7 s | 0.3 GB |
| 10,000 | 20 | 7 s | 5 GB |
| 200 | 200 | 6 s | 6.6 GB |

Breeding 10,000 children of founders took as long with 5,000 orders as with none. Questions are quick: among 10,000 adults, one person's shares or one pair's segments took under 0.1 ms, and one person's possible partners took 2 ms with a limit of 2. Nearest shared ancestors take longer the deeper you ask, up to 0.8 s through 200 generations.

### When nearly everyone is related
**With no relatives allowed, pairing takes memory as well as time.** It keeps a list of each adult's ancestors within the limit, and once nearly everyone is related through different ancestors, each woman tries each man. With 30,000 people in each generation, one chromosome of 1,000 positions and a limit of 100, the eleventh generation took 77 s to be refused, and the process peaked at 2 GB. Draws for open orders slow down in the same way.

One large family is much quicker, since its members are all related through the same few ancestors. After 100,000 children of one man or of a few, the next generation took 0.1 s. Searching a huge family for its few outsiders takes longer, though. That took 24 s after 2,000,000 children of two men, who had three quarters and a quarter of them.

### Setting a memory limit
To get an error and keep the population when a generation won't fit in memory, call `breed` or `breed_with_orders` inside the crate's `stet::Limits::new().memory(bytes).run(…)`. The error's kind is then `TooLarge`, and nothing has changed, whether or not the population has been compacted.
- The limit is on what the one call adds, and the call may go over it by about twice what the population already holds. A population of 0.6 GB grew to 1.8 GB under a limit of 1 MB. So no limit protects one that has filled a third of the memory.
- Allow at least 8 bytes for each child, or with orders 16 for each child and 32 for each order. With less, the generation may be bred and its ids not fit. That error's kind is `AnswerLost`. Don't retry after it, or you'll breed a second generation. The children are the last of `people()`.

## What's proved
Stet's compiler proves these for every setup, seed and series of calls.
- **Coverage.** Everyone's segments cover each chromosome copy exactly, without gaps or overlaps.
- **Inheritance.** Each position of a child's maternal copy has the origin that one of the mother's two copies has at that position, and likewise for the father.
- **Relatives.** Every child's parents are a woman and a man with no ancestor in common within the limit, whether they were named, drawn or paired at random. Only adults whom an order names have children with two partners.
- **Orders.** Each order gets just its number of children, all from one couple and in its own group, and the ids that are returned for it are theirs. They're the first of their group, in the list's order. A parent whom the order names is one of that couple. A child who wasn't ordered has no parent whom an order names or draws.
- **Open orders.** A drawn parent is of the newest generation and the right sex, and was born in the group that the order gives. No order names them, and no other order drew them.
- **Founders** come first, group by group in the setup's numbers, and only they have no parents. Each of a founder's copies is one segment, labeled with their own id and that copy's side.
- **Origins.** Every segment of a person's names a founder, who is that person or one of their ancestors.
- **Generations.** `breed` and `breed_with_orders` add the number of children asked for to each group, as women and men in turn, and return their ids. Their parents are of the generation just before. Unless the child was ordered, the mixing rates gave both some chance of settling in that group. Nobody who was already born changes.
- **Refusals to breed** change nothing. Apart from a memory limit, a request is refused for the first of these that applies, and for nothing else:
  1. It has the wrong number of groups.
  2. Its rates name an unknown group, or add up to too much.
  3. It has a bad order. The refusal gives the first one's place, and a reason that's true of it.
  4. Nobody can be drawn for an open order. What's proved is that the orders before it could have drawn everyone who suits it, and not that they did.
  5. A group needs a random couple and has none, once the adults whom no order names or draws have moved. The refusal names such a group, with the numbers of women and men who settled there.
- **Other refusals.** `new` refuses just a genome that has no chromosomes or is too long. The calls that ask about people refuse just an unknown id, and `possible_partners` also refuses someone of an earlier generation.
- **True shares.** A share's count of positions is the total length of the person's segments from that group's founders, and the counts add up to the whole genome.
- **True sharing.** Both people have each segment that's reported as shared. Wherever a copy of one's has the same origin as a copy of the other's, that position is reported exactly once for those two copies, so the lengths add up to the number of such matches. The segments come by chromosome, then by sides, and then by position.
- **Family trees** hold the person and their ancestors within the given generations, each once and in order of id, and nobody else.
- **Possible partners** are everyone of the newest generation and the other sex who has no ancestor in common with the person within the limit, each once and in order of id, and nobody else.
- **Nearest shared ancestors** are everyone who is in both family trees and has no child who is, each once and in order of id, and nobody else. Each comes with how many generations they are above each of the two people.
- **No panics or endless loops** occur in `new`, the calls that breed or the calls that take an id, apart from one deliberate panic in breeding. That one is written to come after 2^56 generations, but the number isn't proved.

### Where the proofs stop
- They say what may come of chance, and not how likely it is. A library that never crossed over, or gave all of a group's children to one couple, would meet them. The tests below cover that.
- They don't say how much memory or time a call takes, except that the step which adds a finished generation to the population allocates none. Without a memory limit, a population that's too large for the machine can end the process.
- They end at the library's edge, and don't cover the passing of values to and from Rust.

### Checked at run time
A length or a spacing of 0, a single rate over a million, or any number but the seed that's over 2^56, is rejected before the call begins, as `InvalidArgument`. So `usize::MAX` can't stand for "no limit".

## What's only tested
- Copies really are shuffled. Crossovers come independently and at the setup's spacing, either copy is as likely to be passed on, siblings share half on average and half siblings a quarter, and each ordered child gets fresh draws.
- Among unrelated adults, each couple is as likely to form, and birth order favors no man when some are ruled out. The limit on relatives makes some possible couples likelier than others.
- Everyone who can be drawn for an open order is as likely, and orders that name both parents use no random numbers to get them.
- Each random couple is as likely to get a child, and adults move at the mixing rates.
- A seed gives the same population each time, with the same drawn parents, and seeds below 2^32 give what they always have. Different generations don't repeat each other's draws, under one seed or under different ones. The compiler checks that `new` and the calls that breed use no clock and no outside randomness.
- `breed_with_orders` with no orders gives what `breed` does.
- `NoCouple` names the first group that has no couple, and its message blames relatives only when women and men are both left.
- An order that's bad in several ways gets the reason that NOTES.md puts first. The details of refusals other than `CannotBreed` and `BadOrder` are right.
- `TooLarge` leaves the population as it was, after any generations, refusals and compactions, and `AnswerLost` leaves it with the whole new generation.
- The shares' fractions match their counts, and no segment is split needlessly.
- Many orders, and pairing after a large family, don't make a call slow.
- The Rust harness works, and values pass correctly to and from Rust. Its tests check coverage, inheritance and the limit again on 22,000 human-sized genomes.

These two commands check the proofs and run all of the tests. [AGENTS.md](AGENTS.md) says where things are in the code.

    stet prove --thorough
    stet test --thorough --scripts
