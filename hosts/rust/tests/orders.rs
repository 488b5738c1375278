//! Families to order, from Rust and on human-sized genomes.
mod common;

use common::{children_of_one_man, order};
use harness::{human_lengths, Result};
use std::time::{Duration, Instant};
use stet_ancestors::stet::Error;
use stet_ancestors::PopulationBreedWithOrdersFailure as Refusal;
use stet_ancestors::{
    BadOrder, CannotBreed, MixingRate, NotNewest, OrderProblem, Parent, Population,
    PopulationBreedFailure, PopulationPossiblePartnersFailure, Setup,
};

#[test]
fn the_quick_start_gives_the_same_with_empty_lists_of_orders() -> Result<()> {
    let setup = Setup::with_defaults(vec![40, 40], vec![250_000_000, 120_000_000], 2, 3);
    let mut population = Population::new(&setup)?;
    let mixing = [MixingRate { from: 0, to: 1, per_million: 200_000 }];
    let mut children = Vec::new();
    for _ in 0..4 {
        children = population.breed_with_orders(&[40, 40], &mixing, &[])?.all;
    }

    let (ann, bo) = (children[78], children[79]);
    assert_eq!(format!("{:.3}", population.ancestry(ann)?[0].fraction), "0.492");
    assert_eq!(population.family_tree(ann, 4)?.len(), 31);
    assert_eq!(population.shared_segments(ann, bo)?.len(), 11);
    Ok(())
}

#[test]
fn refusals_arrive_as_their_own_types() -> Result<()> {
    let mut population = Population::new(&Setup::with_defaults(vec![4], vec![10], 1, 7))?;
    let orders = children_of_one_man(2, 1);
    let error = population.breed_with_orders(&[1], &[], &orders).unwrap_err();
    let bad = BadOrder { place: 1, reason: OrderProblem::TooMany { group: 0 } };
    assert!(matches!(error, Error::Failed(why) if why == Refusal::BadOrder(bad)));

    let open = vec![order(0, Parent::DrawnFrom(0), 1); 3];
    let error = population.breed_with_orders(&[3], &[], &open).unwrap_err();
    let bad = BadOrder { place: 2, reason: OrderProblem::NobodyToDraw { group: 0 } };
    assert!(matches!(error, Error::Failed(why) if why == Refusal::BadOrder(bad)));

    let error = population.breed_with_orders(&[3], &[], &orders).unwrap_err();
    assert_eq!(
        error.to_string(),
        "group 0 has no woman left to pair at random (0 women and 1 man)"
    );
    let no_couple = CannotBreed::NoCouple { group: 0, women: 0, men: 1 };
    assert!(matches!(error, Error::Failed(why) if why == Refusal::CannotBreed(no_couple)));

    assert_eq!(population.breed_with_orders(&[2], &[], &orders)?.by_order, [[4], [5]]);
    let too_old = PopulationPossiblePartnersFailure::NotNewest(NotNewest { id: 3 });
    assert!(matches!(population.possible_partners(3), Err(Error::Failed(why)) if why == too_old));
    Ok(())
}

#[test]
fn ten_thousand_children_of_one_man_take_no_longer_than_any_others() -> Result<()> {
    let setup = Setup::with_defaults(vec![10_000], human_lengths(), 1, 1);
    let (mut plain, mut ordered) = (Population::new(&setup)?, Population::new(&setup)?);
    let orders = children_of_one_man(5000, 2);

    let start = Instant::now();
    plain.breed(&[10_000], &[])?;
    let plain_time = start.elapsed();

    // The two take about as long. The margin is for a machine that's busy with other tests.
    let start = Instant::now();
    let born = ordered.breed_with_orders(&[10_000], &[], &orders)?;
    assert!(start.elapsed() < 3 * plain_time + Duration::from_millis(500));
    assert_eq!(born.by_order.concat(), born.all);
    assert!(ordered.possible_partners(10_000)?.is_empty());

    let start = Instant::now();
    let no_couple = CannotBreed::NoCouple { group: 0, women: 5000, men: 5000 };
    let refusal = PopulationBreedFailure::CannotBreed(no_couple);
    assert!(matches!(ordered.breed(&[10_000], &[]), Err(Error::Failed(why)) if why == refusal));
    assert!(start.elapsed() < Duration::from_secs(1));
    Ok(())
}

#[test]
fn five_thousand_open_orders_take_no_longer_than_none() -> Result<()> {
    let setup = Setup::with_defaults(vec![10_000], human_lengths(), 1, 1);
    let (mut plain, mut ordered) = (Population::new(&setup)?, Population::new(&setup)?);
    let orders = Vec::from_iter((0..5000).map(|i| order(2 * i, Parent::DrawnFrom(0), 2)));

    let start = Instant::now();
    plain.breed(&[10_000], &[])?;
    let plain_time = start.elapsed();

    // The two take about as long. The margin is for a machine that's busy with other tests.
    let start = Instant::now();
    ordered.breed_with_orders(&[10_000], &[], &orders)?;
    assert!(start.elapsed() < 3 * plain_time + Duration::from_millis(500));

    let mut children = vec![0; 10_000];
    for child in &ordered.people()?[10_000..] {
        children[child.parents.unwrap().father] += 1;
    }
    assert_eq!(children, [0, 2].repeat(5000));
    Ok(())
}

#[test]
fn half_siblings_share_a_quarter_of_their_genome_on_average() -> Result<()> {
    let setup = Setup::with_defaults(vec![4000], human_lengths(), 1, 1);
    let mut population = Population::new(&setup)?;
    let born = population.breed_with_orders(&[2000], &[], &children_of_one_man(2000, 1))?;

    let mut length = 0;
    for pair in born.all.chunks(2) {
        let shared = population.shared_segments(pair[0], pair[1])?;
        assert!(shared.iter().all(|item| item.segment.origin.founder == 1));
        length += shared.iter().map(|item| item.segment.end - item.segment.start).sum::<usize>();
    }

    // One pair varies by about 0.03, so this is four standard deviations of the mean.
    let mean = length as f64 / 1000.0 / (2 * human_lengths().iter().sum::<usize>()) as f64;
    assert!((mean - 0.25).abs() < 0.004, "{mean}");
    Ok(())
}
