//! A seed gives its recorded run, and different seeds give unrelated ones, however they're spaced.
use harness::{human_lengths, Result};
use std::collections::{HashMap, HashSet};
use stet_ancestors::{MixingRate, Population, Setup};

/// A chromosome and a position on it.
type Crossover = (usize, usize);

/// Returns where these children's segments start, and their parents' don't.
fn crossovers(population: &Population, children: &[usize]) -> Result<HashSet<Crossover>> {
    let people = population.people()?;
    let mut found = HashSet::new();
    for &id in children {
        let couple = people[id].parents.ok_or("a child has parents")?;
        let (mother, father) =
            (population.genome(couple.mother)?, population.genome(couple.father)?);
        for (i, pair) in population.genome(id)?.iter().enumerate() {
            for (copy, parent) in [(&pair.maternal, &mother[i]), (&pair.paternal, &father[i])] {
                let inherited = || parent.maternal.iter().chain(&parent.paternal);
                let new = copy.iter().filter(|own| inherited().all(|old| old.start != own.start));
                found.extend(new.map(|segment| (i, segment.start)));
            }
        }
    }
    Ok(found)
}

/// Breeds six generations under each seed. None may repeat 1% of another's crossovers.
fn assert_unrelated(seeds: &[u64]) -> Result<()> {
    let mut seen_in = HashMap::<Crossover, Vec<(u64, usize)>>::new();
    for &seed in seeds {
        let setup = Setup::with_defaults(vec![100], human_lengths(), 1, seed);
        let mut population = Population::new(&setup)?;
        for generation in 1..=6 {
            let children = population.breed(&[100], &[])?;
            let own = crossovers(&population, &children)?;
            assert!(own.len() > 5000);

            let mut repeats = HashMap::new();
            for crossover in own {
                let others = seen_in.entry(crossover).or_default();
                others.iter().for_each(|&other| *repeats.entry(other).or_insert(0) += 1);
                others.push((seed, generation));
            }
            for (other, count) in repeats {
                assert!(count < 50, "{:?} repeats {count} of {other:?}", (seed, generation));
            }
        }
    }
    Ok(())
}

#[test]
fn two_seeds_that_are_far_apart_breed_different_generations() -> Result<()> {
    assert_unrelated(&[42, 8709371129873690750])
}

#[test]
fn replicates_breed_different_generations_however_their_seeds_are_spaced() -> Result<()> {
    const GOLDEN: u64 = 0x9E3779B97F4A7C15;
    for step in [1, 1 << 32, GOLDEN, GOLDEN.wrapping_mul(4)] {
        assert_unrelated(&Vec::from_iter((0..20).map(|i| step.wrapping_mul(i).wrapping_add(42))))?;
    }
    Ok(())
}

#[test]
fn the_quick_start_gives_the_same_with_empty_lists_of_orders() -> Result<()> {
    let setup = Setup::with_defaults(vec![40, 40], vec![250_000_000, 120_000_000], 2, 3);
    let mut population = Population::new(&setup)?;
    let mixing = [MixingRate { from: 0, to: 1, per_million: 200_000 }];
    let mut children = Vec::new();
    for _ in 0..4 {
        children = population.breed_with_orders(&[40, 40], &mixing, &[])?.all;
    }

    let (ann, bo) = (children[78], children[79]);
    assert_eq!(format!("{:.3}", population.ancestry(ann)?[0].fraction), "0.492");
    assert_eq!(population.family_tree(ann, 4)?.len(), 31);
    assert_eq!(population.shared_segments(ann, bo)?.len(), 11);
    Ok(())
}
