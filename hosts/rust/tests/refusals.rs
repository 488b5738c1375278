//! How a bad request reaches a caller in Rust.
use stet_ancestors::stet::{Error, ErrorKind};
use stet_ancestors::{BadSetup, Population, Setup, UnknownPerson};

fn setup(chromosome_lengths: &[usize]) -> Setup {
    Setup::with_defaults(vec![2, 2], chromosome_lengths.to_vec(), 1, 7)
}

#[test]
fn a_bad_setup_arrives_as_its_own_type() {
    let error = Population::new(&setup(&[])).unwrap_err();
    assert!(matches!(error, Error::Failed(BadSetup::NoChromosomes)));
    assert_eq!(error.to_string(), "there are no chromosomes");
}

#[test]
fn a_length_of_zero_is_rejected() {
    let no_spacing = Setup { crossover_spacing: 0, ..setup(&[10]) };
    for setup in [setup(&[10, 0]), no_spacing] {
        let error = Population::new(&setup).unwrap_err();
        assert!(matches!(error, Error::Call(call) if call.kind == ErrorKind::InvalidArgument));
    }
}

#[test]
fn an_unknown_person_is_refused() {
    let population = Population::new(&setup(&[10])).unwrap();
    assert!(matches!(population.genome(4), Err(Error::Failed(UnknownPerson { id: 4 }))));
    assert_eq!(population.genome(3).unwrap()[0].paternal[0].origin.founder, 3);
}
