//! How a bad request reaches a caller in Rust.
use stet_ancestors::stet::{Error, ErrorKind, Limits};
use stet_ancestors::{BadSetup, MixingRate, Population, Setup, UnknownPerson};

fn setup(chromosome_lengths: &[usize]) -> Setup {
    Setup::with_defaults(vec![2, 2], chromosome_lengths.to_vec(), 1, 7)
}

#[test]
fn a_bad_setup_arrives_as_its_own_type() {
    let error = Population::new(&setup(&[])).unwrap_err();
    assert!(matches!(error, Error::Failed(BadSetup::NoChromosomes)));
    assert_eq!(error.to_string(), "there are no chromosomes");
}

#[test]
fn a_length_of_zero_is_rejected() {
    let no_spacing = Setup { crossover_spacing: 0, ..setup(&[10]) };
    for setup in [setup(&[10, 0]), no_spacing] {
        assert!(is_rejected(Population::new(&setup)));
    }
}

fn is_rejected<T, F>(answer: Result<T, Error<F>>) -> bool {
    matches!(answer, Err(Error::Call(call)) if call.kind == ErrorKind::InvalidArgument)
}

#[test]
fn a_number_out_of_range_is_rejected_and_changes_nothing() {
    let mut population = Population::new(&setup(&[10])).unwrap();
    for too_large in [(1 << 56) + 1, usize::MAX] {
        assert!(is_rejected(Population::new(&Setup { cousin_limit: too_large, ..setup(&[10]) })));
        assert!(is_rejected(population.family_tree(0, too_large)));
        assert!(is_rejected(population.genome(too_large)));
        assert!(is_rejected(population.breed(&[too_large, 1], &[])));
    }

    let too_likely = MixingRate { from: 0, to: 1, per_million: 1_000_001 };
    assert!(is_rejected(population.breed(&[1, 1], &[too_likely])));
    assert_eq!(population.breed(&[1, 1], &[]).unwrap(), [4, 5]);
    assert_eq!(population.family_tree(4, 1 << 56).unwrap().len(), 3);
}

#[test]
fn an_unknown_person_is_refused() {
    let population = Population::new(&setup(&[10])).unwrap();
    assert!(matches!(population.genome(4), Err(Error::Failed(UnknownPerson { id: 4 }))));
    assert_eq!(population.genome(3).unwrap()[0].paternal[0].origin.founder, 3);
}

#[test]
fn a_generation_that_passes_a_memory_limit_leaves_the_population_as_it_was() {
    let mut population = Population::new(&setup(&[1_000_000_000])).unwrap();
    let limits = Limits::new().memory(8 << 20);
    let error = limits.run(|| population.breed(&[100_000, 100_000], &[])).unwrap_err();
    assert!(matches!(error, Error::Call(call) if call.kind == ErrorKind::TooLarge));
    assert_eq!(population.breed(&[1, 1], &[]).unwrap(), [4, 5]);
}

#[test]
fn the_population_is_kept_wherever_the_memory_runs_out() {
    // The limit rises in small steps until the generation fits, so that it's reached at each stage.
    // With one short chromosome, the last stage takes a large part of the memory.
    let setup = Setup { cousin_limit: 0, ..setup(&[1000]) };
    let mut limited = Population::new(&setup).unwrap();
    let mut direct = Population::new(&setup).unwrap();
    for children in [[1500, 1500], [15_000, 15_000]] {
        let before = limited.people().unwrap();
        let mut bytes = 0;
        let ids = loop {
            bytes += 16 * children[0];
            match Limits::new().memory(bytes as _).run(|| limited.breed(&children, &[])) {
                Ok(ids) => break ids,
                Err(Error::Call(call)) if call.kind == ErrorKind::TooLarge => {}
                Err(error) => panic!("{error}"),
            }
            assert!(limited.people().is_ok_and(|people| people == before), "lost at {bytes} bytes");
        };

        assert!(bytes > 16 * children[0], "the limit was never reached");
        assert_eq!(ids, direct.breed(&children, &[]).unwrap());
        assert_eq!(limited.genome(ids[0]).unwrap(), direct.genome(ids[0]).unwrap());
    }
}

#[test]
fn only_a_limit_too_small_for_the_ids_gives_an_error_after_the_generation_is_bred() {
    // A call may pass its limit by more when the population holds more, but its answer may not.
    const CHILDREN: usize = 2000;
    let with_founders = |count| Population::new(&Setup { founders: vec![count], ..setup(&[1]) });
    let (mut refused, mut lost) = (0, 0);
    for founders in [2, 200, 20_000] {
        let mut direct = with_founders(founders).unwrap();
        let before = direct.people().unwrap();
        let ids = direct.breed(&[CHILDREN], &[]).unwrap();
        let after = direct.people().unwrap();

        for bytes in (6..22).map(|power| 1usize << power) {
            let mut limited = with_founders(founders).unwrap();
            let answer = Limits::new().memory(bytes as _).run(|| limited.breed(&[CHILDREN], &[]));
            let people = limited.people().unwrap();
            match answer {
                Ok(given) => assert!(given == ids && people == after),
                Err(Error::Call(call)) if call.kind == ErrorKind::TooLarge => {
                    assert!(people == before);
                    refused += 1;
                }
                Err(Error::Call(call)) if call.kind == ErrorKind::AnswerLost => {
                    assert!(bytes < 8 * CHILDREN && people == after);
                    lost += 1;
                }
                Err(error) => panic!("{error}"),
            }
        }
    }

    assert!(refused > 0 && lost > 0, "{refused} refused, and {lost} lost");
}
