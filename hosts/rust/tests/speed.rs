//! How long the built library takes with many orders, and to pair a large family of half siblings.
mod common;

use common::{children_of_one_man, order};
use harness::{human_lengths, Result};
use std::time::{Duration, Instant};
use stet_ancestors::stet::Error;
use stet_ancestors::{
    CannotBreed, Newborns, Order, Parent, Population, PopulationBreedFailure, Setup, Sex,
};

const SECOND: Duration = Duration::from_secs(1);

/// Added to a limit that was measured, for a machine that's busy with other tests.
const MARGIN: Duration = Duration::from_millis(500);

fn timed<T>(call: impl FnOnce() -> T) -> (T, Duration) {
    let start = Instant::now();
    (call(), start.elapsed())
}

#[track_caller]
fn within<T>(limit: Duration, call: impl FnOnce() -> T) -> T {
    let (answer, time) = timed(call);
    assert!(time < limit, "it took {time:?}, and was allowed {limit:?}");
    answer
}

/// Returns 10,000 human founders and the children of these orders. Breeding those has to take about
/// as long as breeding as many with no orders.
fn order_in_good_time(orders: &[Order]) -> Result<(Population, Newborns)> {
    let setup = Setup::with_defaults(vec![10_000], human_lengths(), 1, 1);
    let (mut plain, mut ordered) = (Population::new(&setup)?, Population::new(&setup)?);
    let (answer, plain_time) = timed(|| plain.breed(&[10_000], &[]));
    answer?;

    let born =
        within(3 * plain_time + MARGIN, || ordered.breed_with_orders(&[10_000], &[], orders))?;
    Ok((ordered, born))
}

#[test]
fn ten_thousand_children_of_one_man_take_no_longer_than_any_others() -> Result<()> {
    let (mut population, born) = order_in_good_time(&children_of_one_man(5000, 2))?;
    assert_eq!(born.by_order.concat(), born.all);
    assert!(population.possible_partners(10_000)?.is_empty());

    let answer = within(SECOND, || population.breed(&[10_000], &[]));
    let no_couple = CannotBreed::NoCouple { group: 0, women: 5000, men: 5000 };
    let refusal = PopulationBreedFailure::CannotBreed(no_couple);
    assert!(matches!(answer, Err(Error::Failed(why)) if why == refusal));
    Ok(())
}

#[test]
fn five_thousand_open_orders_take_no_longer_than_none() -> Result<()> {
    let orders = Vec::from_iter((0..5000).map(|i| order(2 * i, Parent::DrawnFrom(0), 2)));
    let (population, _) = order_in_good_time(&orders)?;

    let mut children = vec![0; 10_000];
    for child in &population.people()?[10_000..] {
        children[child.parents.unwrap().father] += 1;
    }
    assert_eq!(children, [0, 2].repeat(5000));
    Ok(())
}

fn founded(founders: &[usize], cousin_limit: usize) -> Result<Population> {
    Ok(Population::new(&Setup::with_defaults(founders.to_vec(), vec![1000], cousin_limit, 1))?)
}

/// Each of this man's children has a different mother, who is drawn from group 0.
fn children_of(father: usize, count: usize) -> Vec<Order> {
    let (mother, father) = (Parent::DrawnFrom(0), Parent::Named(father));
    vec![Order { mother, father, group: 0, children: 1 }; count]
}

#[test]
fn a_father_from_the_second_group_does_not_hold_up_one_more_child() -> Result<()> {
    let mut population = founded(&[200_000, 4], 1)?;
    population.breed_with_orders(&[100_000, 4], &[], &children_of(200_001, 100_000))?;

    let orders = [order(200_004, Parent::DrawnFrom(1), 1)];
    within(SECOND, || population.breed_with_orders(&[1, 0], &[], &orders))?;
    Ok(())
}

#[test]
fn the_last_mans_children_are_refused_without_delay() -> Result<()> {
    let mut population = founded(&[200_000], 1)?;
    population.breed_with_orders(&[100_000], &[], &children_of(199_999, 100_000))?;

    let answer = within(SECOND, || population.breed(&[1], &[]));
    let no_couple = CannotBreed::NoCouple { group: 0, women: 50_000, men: 50_000 };
    let refusal = PopulationBreedFailure::CannotBreed(no_couple);
    assert!(matches!(answer, Err(Error::Failed(why)) if why == refusal));
    Ok(())
}

#[test]
fn the_last_two_mens_children_pair_without_delay() -> Result<()> {
    let mut population = founded(&[200_000], 1)?;
    let orders = [children_of(199_997, 75_000), children_of(199_999, 25_000)].concat();
    population.breed_with_orders(&[100_000], &[], &orders)?;
    within(SECOND, || population.breed(&[1000], &[]))?;
    Ok(())
}

/// The newest 20,000 people of group 0 all descend from a few, through partners from group 1.
#[derive(Debug)]
struct Clan {
    /// The few are from group 0 or 2, so their ids are below or above all of their partners'.
    home: usize,
    sex: Sex,
    /// How many children each of the few has, and how many of them are with each partner.
    children: &'static [usize],
    per_partner: usize,
    /// How many generations came before the few, and how many after their children.
    earlier: usize,
    later: usize,
}

fn with_outsider(id: usize, sex: Sex, children: usize) -> Order {
    let (own, other) = (Parent::Named(id), Parent::DrawnFrom(1));
    let (mother, father) = if sex == Sex::Female { (own, other) } else { (other, own) };
    Order { mother, father, group: 0, children }
}

impl Clan {
    /// The limit on relatives reaches all the way to the founders.
    fn breed(&self) -> Result<Population> {
        let sizes = [8, 42_000, 8];
        let mut population = founded(&sizes, self.earlier + 1 + self.later)?;
        let mut few = Vec::from_iter(0..sizes.iter().sum());
        for _ in 0..self.earlier {
            few = population.breed(&sizes, &[])?;
        }

        let people = population.people()?;
        few.retain(|&id| people[id].group == self.home && people[id].sex == self.sex);
        let mut orders = Vec::new();
        for (&id, count) in few.iter().zip(self.children) {
            let order = with_outsider(id, self.sex, self.per_partner);
            orders.extend(vec![order; count / self.per_partner]);
        }

        for left in (0..=self.later).rev() {
            let outsiders = if left > 0 { 22_000 } else { 0 };
            let born = population.breed_with_orders(&[20_000, outsiders, 0], &[], &orders)?;
            let people = population.people()?;
            let members = born.by_order.concat().into_iter();
            orders = members.map(|id| with_outsider(id, people[id].sex, 1)).collect();
        }
        Ok(population)
    }
}

#[test]
fn pairing_a_clan_takes_no_longer_than_breeding_it_did() -> Result<()> {
    for (home, sex) in [(0, Sex::Male), (0, Sex::Female), (2, Sex::Male), (2, Sex::Female)] {
        for children in [&[20_000][..], &[15_000, 5000], &[1000, 18_000, 1000]] {
            for (per_partner, earlier, later) in [(1, 0, 0), (4, 0, 0), (1, 1, 0), (2, 0, 1)] {
                let clan = Clan { home, sex, children, per_partner, earlier, later };
                println!("{clan:?}"); // It's only shown if the test fails.

                let (population, breeding_time) = timed(|| clan.breed());
                let mut population = population?;
                let answer = within(breeding_time + MARGIN, || population.breed(&[1, 0, 0], &[]));
                assert!(children.len() > 1 || answer.is_err());
                assert!(children.len() == 1 || earlier > 0 || answer.is_ok());
            }
        }
    }
    Ok(())
}
