//! Pairing keeps pace after a large family of half siblings, whoever their shared parent is.
use harness::Result;
use std::time::{Duration, Instant};
use stet_ancestors::stet::Error;
use stet_ancestors::{CannotBreed, Order, Parent, Population, PopulationBreedFailure, Setup};

fn founded(founders: &[usize], cousin_limit: usize) -> Result<Population> {
    Ok(Population::new(&Setup::with_defaults(founders.to_vec(), vec![1000], cousin_limit, 1))?)
}

/// Each of this man's children has a different mother, who is drawn from group 0.
fn children_of(father: usize, count: usize) -> Vec<Order> {
    let (mother, father) = (Parent::DrawnFrom(0), Parent::Named(father));
    vec![Order { mother, father, group: 0, children: 1 }; count]
}

fn within<T>(limit: Duration, call: impl FnOnce() -> T) -> T {
    let start = Instant::now();
    let answer = call();
    assert!(start.elapsed() < limit, "it took {:?}", start.elapsed());
    answer
}

const SECOND: Duration = Duration::from_secs(1);

#[test]
fn a_father_from_the_second_group_does_not_hold_up_one_more_child() -> Result<()> {
    let mut population = founded(&[200_000, 4], 1)?;
    population.breed_with_orders(&[100_000, 4], &[], &children_of(200_001, 100_000))?;

    let (mother, father) = (Parent::Named(200_004), Parent::DrawnFrom(1));
    let order = Order { mother, father, group: 0, children: 1 };
    within(SECOND, || population.breed_with_orders(&[1, 0], &[], &[order]))?;
    Ok(())
}

#[test]
fn the_last_mans_children_are_refused_without_delay() -> Result<()> {
    let mut population = founded(&[200_000], 1)?;
    population.breed_with_orders(&[100_000], &[], &children_of(199_999, 100_000))?;

    let answer = within(SECOND, || population.breed(&[1], &[]));
    let no_couple = CannotBreed::NoCouple { group: 0, women: 50_000, men: 50_000 };
    let refusal = PopulationBreedFailure::CannotBreed(no_couple);
    assert!(matches!(answer, Err(Error::Failed(why)) if why == refusal));
    Ok(())
}

#[test]
fn the_last_two_mens_children_pair_without_delay() -> Result<()> {
    let mut population = founded(&[200_000], 1)?;
    let orders = [children_of(199_997, 75_000), children_of(199_999, 25_000)].concat();
    population.breed_with_orders(&[100_000], &[], &orders)?;
    within(SECOND, || population.breed(&[1000], &[]))?;
    Ok(())
}
