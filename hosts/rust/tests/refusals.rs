//! How a bad request reaches a caller in Rust.
mod common;

use common::{children_of_one_man, order};
use stet_ancestors::stet::{Error, ErrorKind};
use stet_ancestors::PopulationBreedWithOrdersFailure as Refusal;
use stet_ancestors::{
    BadOrder, BadSetup, CannotBreed, MixingRate, NotNewest, OrderProblem, Parent, Population,
    PopulationPossiblePartnersFailure, Setup, UnknownPerson,
};

fn setup(chromosome_lengths: &[usize]) -> Setup {
    Setup::with_defaults(vec![2, 2], chromosome_lengths.to_vec(), 1, 7)
}

#[test]
fn a_bad_setup_arrives_as_its_own_type() {
    let error = Population::new(&setup(&[])).unwrap_err();
    assert!(matches!(error, Error::Failed(BadSetup::NoChromosomes)));
    assert_eq!(error.to_string(), "there are no chromosomes");
}

#[test]
fn a_length_of_zero_is_rejected() {
    let no_spacing = Setup { crossover_spacing: 0, ..setup(&[10]) };
    for setup in [setup(&[10, 0]), no_spacing] {
        assert!(is_rejected(Population::new(&setup)));
    }
}

fn is_rejected<T, F>(answer: Result<T, Error<F>>) -> bool {
    matches!(answer, Err(Error::Call(call)) if call.kind == ErrorKind::InvalidArgument)
}

#[test]
fn a_number_out_of_range_is_rejected_and_changes_nothing() {
    let mut population = Population::new(&setup(&[10])).unwrap();
    for too_large in [(1 << 56) + 1, usize::MAX] {
        assert!(is_rejected(Population::new(&Setup { cousin_limit: too_large, ..setup(&[10]) })));
        assert!(is_rejected(population.family_tree(0, too_large)));
        assert!(is_rejected(population.genome(too_large)));
        assert!(is_rejected(population.breed(&[too_large, 1], &[])));
    }

    let too_likely = MixingRate { from: 0, to: 1, per_million: 1_000_001 };
    assert!(is_rejected(population.breed(&[1, 1], &[too_likely])));
    assert_eq!(population.breed(&[1, 1], &[]).unwrap(), [4, 5]);
    assert_eq!(population.family_tree(4, 1 << 56).unwrap().len(), 3);
}

#[test]
fn an_unknown_person_is_refused() {
    let population = Population::new(&setup(&[10])).unwrap();
    assert!(matches!(population.genome(4), Err(Error::Failed(UnknownPerson { id: 4 }))));
    assert_eq!(population.genome(3).unwrap()[0].paternal[0].origin.founder, 3);
}

#[test]
fn refusals_of_orders_and_partners_arrive_as_their_own_types() -> harness::Result<()> {
    let mut population = Population::new(&Setup::with_defaults(vec![4], vec![10], 1, 7))?;
    let orders = children_of_one_man(2, 1);
    let error = population.breed_with_orders(&[1], &[], &orders).unwrap_err();
    let bad = BadOrder { place: 1, reason: OrderProblem::TooMany { group: 0 } };
    assert!(matches!(error, Error::Failed(why) if why == Refusal::BadOrder(bad)));

    let open = vec![order(0, Parent::DrawnFrom(0), 1); 3];
    let error = population.breed_with_orders(&[3], &[], &open).unwrap_err();
    let bad = BadOrder { place: 2, reason: OrderProblem::NobodyToDraw { group: 0 } };
    assert!(matches!(error, Error::Failed(why) if why == Refusal::BadOrder(bad)));

    let error = population.breed_with_orders(&[3], &[], &orders).unwrap_err();
    assert_eq!(
        error.to_string(),
        "group 0 has no woman left to pair at random (0 women and 1 man)"
    );
    let no_couple = CannotBreed::NoCouple { group: 0, women: 0, men: 1 };
    assert!(matches!(error, Error::Failed(why) if why == Refusal::CannotBreed(no_couple)));

    assert_eq!(population.breed_with_orders(&[2], &[], &orders)?.by_order, [[4], [5]]);
    let too_old = PopulationPossiblePartnersFailure::NotNewest(NotNewest { id: 3 });
    assert!(matches!(population.possible_partners(3), Err(Error::Failed(why)) if why == too_old));
    Ok(())
}
