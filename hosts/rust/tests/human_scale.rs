//! The built library on human-sized genomes, against the rules and against textbook genetics.
mod common;

use common::children_of_one_man;
use harness::{breed_neighbors, human_lengths, Result};
use std::collections::BTreeSet;
use stet_ancestors::stet::Error;
use stet_ancestors::{
    CannotBreed, ChromosomePair, Origin, Person, Population, PopulationBreedFailure, Segment, Setup,
};

fn origin_at(copy: &[Segment], position: usize) -> Origin {
    copy[copy.partition_point(|segment| segment.end <= position)].origin
}

fn assert_covered(copy: &[Segment], length: usize) {
    let mut end = 0;
    for segment in copy {
        assert!(segment.start == end && segment.start < segment.end);
        end = segment.end;
    }
    assert_eq!(end, length);
}

fn assert_inherited(copy: &[Segment], parent: &ChromosomePair) {
    // No origin changes anywhere else, so these positions stand for them all.
    for segment in copy.iter().chain(&parent.maternal).chain(&parent.paternal) {
        let choices = [&parent.maternal, &parent.paternal].map(|own| origin_at(own, segment.start));
        assert!(choices.contains(&origin_at(copy, segment.start)));
    }
}

fn parents(people: &[Person], id: usize) -> Vec<usize> {
    people[id].parents.map_or(vec![], |parents| vec![parents.mother, parents.father])
}

fn parents_and_grandparents(people: &[Person], id: usize) -> BTreeSet<usize> {
    let own = parents(people, id);
    own.iter().flat_map(|&parent| parents(people, parent)).chain(own.clone()).collect()
}

#[test]
fn the_rules_hold_for_two_thousand_people_over_ten_generations() -> Result<()> {
    let (population, youngest) = breed_neighbors(1000, 10, 1)?;
    let people = population.people()?;
    assert_eq!(people.len(), 22_000);

    for (id, person) in people.iter().enumerate() {
        let genome = population.genome(id)?;
        for (i, length) in human_lengths().into_iter().enumerate() {
            assert_covered(&genome[i].maternal, length);
            assert_covered(&genome[i].paternal, length);
        }

        assert_eq!(person.parents.is_none(), id < 2000);
        let Some(couple) = person.parents else { continue };
        let hers = parents_and_grandparents(&people, couple.mother);
        assert!(hers.is_disjoint(&parents_and_grandparents(&people, couple.father)));

        let (mother, father) =
            (population.genome(couple.mother)?, population.genome(couple.father)?);
        for (i, pair) in genome.iter().enumerate() {
            assert_inherited(&pair.maternal, &mother[i]);
            assert_inherited(&pair.paternal, &father[i]);
        }
    }

    // Swapping 10% each way shrinks the difference between the groups by a fifth each generation.
    let mut total = 0.0;
    for &id in &youngest[..1000] {
        total += population.ancestry(id)?[0].fraction;
    }
    let expected = 0.5 + 0.5 * 0.8f64.powi(10);
    assert!((total / 1000.0 - expected).abs() < 0.05, "{total}");
    Ok(())
}

#[test]
fn siblings_share_half_of_their_genome_on_average() -> Result<()> {
    let mut population = Population::new(&Setup::with_defaults(vec![2], human_lengths(), 1, 1))?;
    let siblings = population.breed(&[2000], &[])?;
    let both_copies = 2.0 * human_lengths().iter().sum::<usize>() as f64;

    let mut shares = Vec::new();
    for pair in siblings.chunks(2) {
        let shared = population.shared_segments(pair[0], pair[1])?;
        let length: usize = shared.iter().map(|item| item.segment.end - item.segment.start).sum();
        shares.push(length as f64 / both_copies);
    }

    // Real siblings vary by about 0.04. With no crossovers it would be over 0.075.
    let mean = shares.iter().sum::<f64>() / 1000.0;
    let deviation =
        (shares.iter().map(|share| (share - mean).powi(2)).sum::<f64>() / 1000.0).sqrt();
    assert!((mean - 0.5).abs() < 0.006, "{mean}");
    assert!((0.035..0.05).contains(&deviation), "{deviation}");

    // They can't pair with each other, and the population is still usable after it has said so.
    let no_couple = CannotBreed::NoCouple { group: 0, women: 1000, men: 1000 };
    let refusal = PopulationBreedFailure::CannotBreed(no_couple);
    assert!(matches!(population.breed(&[1], &[]), Err(Error::Failed(why)) if why == refusal));
    assert_eq!(population.people()?.len(), 2002);
    Ok(())
}

#[test]
fn half_siblings_share_a_quarter_of_their_genome_on_average() -> Result<()> {
    let setup = Setup::with_defaults(vec![4000], human_lengths(), 1, 1);
    let mut population = Population::new(&setup)?;
    let born = population.breed_with_orders(&[2000], &[], &children_of_one_man(2000, 1))?;

    let mut length = 0;
    for pair in born.all.chunks(2) {
        let shared = population.shared_segments(pair[0], pair[1])?;
        assert!(shared.iter().all(|item| item.segment.origin.founder == 1));
        length += shared.iter().map(|item| item.segment.end - item.segment.start).sum::<usize>();
    }

    // One pair varies by about 0.03, so this is four standard deviations of the mean.
    let mean = length as f64 / 1000.0 / (2 * human_lengths().iter().sum::<usize>()) as f64;
    assert!((mean - 0.25).abs() < 0.004, "{mean}");
    Ok(())
}

#[test]
fn threads_that_read_at_once_get_the_same_answers() -> Result<()> {
    let (population, youngest) = breed_neighbors(50, 4, 1)?;
    let read = || {
        Vec::from_iter(
            youngest.iter().map(|&id| population.shared_segments(youngest[0], id).unwrap()),
        )
    };

    let alone = read();
    std::thread::scope(|scope| {
        for _ in 0..4 {
            scope.spawn(|| assert_eq!(read(), alone));
        }
    });
    Ok(())
}
