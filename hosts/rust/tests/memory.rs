//! Memory limits. A call that's refused as too large leaves the population whole, whatever came
//! before it, and one that loses its answer has bred the whole generation.
mod common;

use common::order;
use harness::{human_lengths, Result};
use stet_ancestors::stet::{compact, Error, ErrorKind, Limits};
use stet_ancestors::{Newborns, Order, Parent, Population, Setup};
use Outcome::{AnswerLost, Bred, TooLarge};

/// How a call to breed may end under a memory limit.
#[derive(Debug, PartialEq)]
enum Outcome<T> {
    Bred(T),
    TooLarge,
    AnswerLost,
}

/// Any other error fails the test.
fn outcome<T, F: std::fmt::Debug>(answer: std::result::Result<T, Error<F>>) -> Outcome<T> {
    match answer {
        Ok(born) => Bred(born),
        Err(Error::Call(call)) if call.kind == ErrorKind::TooLarge => TooLarge,
        Err(Error::Call(call)) if call.kind == ErrorKind::AnswerLost => AnswerLost,
        Err(error) => panic!("{error:?}"),
    }
}

fn limited<T>(bytes: usize, call: impl FnOnce() -> T) -> T {
    Limits::new().memory(bytes as _).run(call)
}

/// One generation of one group. With no orders it goes through `breed`.
struct Request {
    children: usize,
    orders: Vec<Order>,
}

impl Request {
    fn unordered(children: usize) -> Request {
        Request { children, orders: vec![] }
    }

    fn breed(&self, population: &mut Population) -> Outcome<Newborns> {
        if self.orders.is_empty() {
            let answer = population.breed(&[self.children], &[]);
            outcome(answer.map(|all| Newborns { all, by_order: vec![] }))
        } else {
            outcome(population.breed_with_orders(&[self.children], &[], &self.orders))
        }
    }

    /// README.md asks a caller to allow this much, so that the answer fits.
    fn least_bytes(&self) -> usize {
        match self.orders.len() {
            0 => 8 * self.children,
            orders => 16 * self.children + 32 * orders,
        }
    }
}

fn assert_same(population: &Population, expected: &Population) -> Result<()> {
    let people = population.people()?;
    assert!(people == expected.people()?);
    for id in 0..people.len() {
        assert!(population.genome(id)? == expected.genome(id)?, "person {id}");
    }
    Ok(())
}

/// Makes one request under different limits, each time of a population with the same past.
struct Trial<Past> {
    past: Past,
    request: Request,
    before: Population,
    after: Population,
    born: Newborns,
}

impl<Past: Fn() -> Result<Population>> Trial<Past> {
    fn new(past: Past, request: Request) -> Result<Self> {
        let (before, mut after) = (past()?, past()?);
        let Bred(born) = request.breed(&mut after) else { panic!("it failed with no limit") };
        Ok(Trial { past, request, before, after, born })
    }

    /// Returns how the request ends under this limit, and checks what it left. If it was too large,
    /// it's made again with no limit, and has to give what it would have at first.
    fn under(&self, bytes: usize) -> Result<Outcome<()>> {
        let mut population = (self.past)()?;
        let ending = match limited(bytes, || self.request.breed(&mut population)) {
            Bred(born) => {
                assert!(born == self.born);
                Bred(())
            }
            TooLarge => {
                assert!(population.people().is_ok(), "lost at {bytes} bytes");
                assert_same(&population, &self.before)?;
                assert!(self.request.breed(&mut population) == Bred(self.born.clone()));
                TooLarge
            }
            AnswerLost => {
                assert!(bytes < self.request.least_bytes(), "no answer at {bytes} bytes");
                AnswerLost
            }
        };
        assert_same(&population, &self.after)?;
        Ok(ending)
    }

    /// Closes in on the least limit under which the request fits, to within `step` bytes. Just below
    /// it, the call's last allocation is the one that fails. Returns whether any limit was too low.
    fn close_in(&self, step: usize) -> Result<bool> {
        let least = self.request.least_bytes();
        let (mut low, mut high) = (least, 1 << 28);
        while high - low > step {
            let middle = (low + high) / 2;
            *(if self.under(middle)? == Bred(()) { &mut high } else { &mut low }) = middle;
        }
        assert!(high < 1 << 28, "it never fitted");
        Ok(low > least)
    }
}

fn sixty_thousand_people() -> Result<Population> {
    let mut population = Population::new(&Setup::with_defaults(vec![10_000], vec![1000], 5, 1))?;
    for _ in 0..5 {
        population.breed(&[10_000], &[])?;
    }
    Ok(population)
}

/// Returns how a sixth generation ends under some low limits, with no orders and with an open one.
fn sixth_generations(children: usize) -> Result<Vec<Outcome<()>>> {
    let mut seen = Vec::new();
    for orders in [vec![], vec![order(50_000, Parent::DrawnFrom(0), 1)]] {
        let trial = Trial::new(sixty_thousand_people, Request { children, orders })?;
        for bytes in [500_000, 1_000_000, 2_000_000, 4_000_000] {
            seen.push(trial.under(bytes)?);
        }
    }
    Ok(seen)
}

#[test]
fn sixty_thousand_people_outlast_a_sixth_generation_that_is_too_large() -> Result<()> {
    let seen = sixth_generations(50_000)?;
    assert!(seen.iter().all(|ending| *ending == TooLarge), "{seen:?}");
    Ok(())
}

/// This request once lost the population. It takes more than its limits, but a call may pass those
/// by about twice what the population holds.
#[test]
fn sixty_thousand_people_outlast_a_sixth_generation_that_is_let_past_its_limit() -> Result<()> {
    let seen = sixth_generations(10_000)?;
    assert!(seen.iter().all(|ending| *ending == Bred(())), "{seen:?}");
    Ok(())
}

fn compacted_humans() -> Result<Population> {
    let mut population =
        Population::new(&Setup::with_defaults(vec![10_000], human_lengths(), 1, 1))?;
    for _ in 0..10 {
        population.breed(&[100], &[])?;
    }
    assert!(compact(&mut population)?);
    Ok(population)
}

#[test]
fn a_compacted_population_outlasts_a_generation_that_is_too_large() -> Result<()> {
    let trial = Trial::new(compacted_humans, Request::unordered(9000))?;
    trial.under(150_600_000)?;
    assert!(trial.close_in(100_000)?);
    Ok(())
}

/// A small generator, so that each past can be made again from its number.
struct Dice(u64);

impl Dice {
    fn below(&mut self, count: usize) -> usize {
        self.0 = self.0.wrapping_mul(6364136223846793005).wrapping_add(1442695040888963407);
        (self.0 >> 33) as usize % count
    }
}

/// Draws a population's past, of generations, refusals and compactions.
fn drawn_past(number: u64) -> Result<Population> {
    let mut dice = Dice(number);
    // A call may pass its limit by what the population holds, so children have to outweigh founders.
    let lengths = vec![1_000_000_000; 1 + dice.below(3)];
    let setup = Setup::with_defaults(vec![500 + dice.below(1000)], lengths, dice.below(4), number);
    let mut population = Population::new(&setup)?;
    for _ in 0..dice.below(10) {
        match dice.below(5) {
            0..=2 => _ = population.breed(&[40 + dice.below(40)], &[])?,
            3 => {
                assert!(limited(1 << 20, || outcome(population.breed(&[1 << 40], &[]))) == TooLarge)
            }
            _ => assert!(compact(&mut population)?),
        }
    }
    if dice.below(2) == 0 {
        assert!(compact(&mut population)?);
    }
    Ok(population)
}

#[test]
fn a_population_with_any_past_outlasts_a_limit_that_is_only_just_too_low() -> Result<()> {
    let (mut dice, mut refused) = (Dice(0), 0);
    for number in 0..24 {
        let people = drawn_past(number)?.people()?;
        let newest = people[people.len() - 1].generation;
        let woman = people.iter().position(|person| person.generation == newest).unwrap();
        let orders = vec![order(woman, Parent::DrawnFrom(0), 1); dice.below(2)];

        let request = Request { children: 400 + dice.below(800), orders };
        refused += Trial::new(|| drawn_past(number), request)?.close_in(10_000)? as usize;
    }
    assert!(refused >= 12, "only {refused} were ever refused");
    Ok(())
}

#[test]
fn a_generation_that_passes_a_memory_limit_leaves_the_population_as_it_was() {
    let mut population =
        Population::new(&Setup::with_defaults(vec![2, 2], vec![1_000_000_000], 1, 7)).unwrap();
    assert!(limited(8 << 20, || outcome(population.breed(&[100_000, 100_000], &[]))) == TooLarge);
    assert_eq!(population.breed(&[1, 1], &[]).unwrap(), [4, 5]);
}

#[test]
fn the_population_is_kept_wherever_the_memory_runs_out() {
    // The limit rises in small steps until the generation fits, so that it's reached at each stage.
    // With one short chromosome, the last stage takes a large part of the memory.
    let setup = Setup::with_defaults(vec![2, 2], vec![1000], 0, 7);
    let mut population = Population::new(&setup).unwrap();
    let mut direct = Population::new(&setup).unwrap();
    for children in [[1500, 1500], [15_000, 15_000]] {
        let before = population.people().unwrap();
        let mut bytes = 0;
        let ids = loop {
            bytes += 16 * children[0];
            match limited(bytes, || outcome(population.breed(&children, &[]))) {
                Bred(ids) => break ids,
                ending => assert_eq!(ending, TooLarge),
            }
            assert!(
                population.people().is_ok_and(|people| people == before),
                "lost at {bytes} bytes"
            );
        };

        assert!(bytes > 16 * children[0], "the limit was never reached");
        assert_eq!(ids, direct.breed(&children, &[]).unwrap());
        assert_eq!(population.genome(ids[0]).unwrap(), direct.genome(ids[0]).unwrap());
    }
}

/// Makes one request of this many founders under each of the limits, and returns how it ended.
fn endings(
    founders: usize,
    request: Request,
    limits: impl Iterator<Item = usize>,
) -> Result<Vec<Outcome<()>>> {
    let setup = Setup::with_defaults(vec![founders], vec![1], 1, 7);
    let trial = Trial::new(|| Ok(Population::new(&setup)?), request)?;
    limits.map(|bytes| trial.under(bytes)).collect()
}

#[test]
fn only_a_limit_too_small_for_the_ids_gives_an_error_after_the_generation_is_bred() -> Result<()> {
    // A call may pass its limit by more when the population holds more, but its answer may not.
    let mut seen = Vec::new();
    for founders in [2, 200, 20_000] {
        seen.extend(endings(founders, Request::unordered(2000), (6..22).map(|power| 1 << power))?);
    }

    assert!(seen.contains(&TooLarge) && seen.contains(&AnswerLost), "{seen:?}");
    Ok(())
}

#[test]
fn a_memory_limit_leaves_none_of_an_ordered_generation_or_all_of_it() -> Result<()> {
    const CHILDREN: usize = 2000;

    // Many small orders make the largest answer, but reach the limit before it can be lost.
    let cases = [2, 200, 20_000].map(|founders| [(founders, 1), (founders, CHILDREN)]);
    let named = cases.concat().into_iter().map(|case| (case, Parent::Named(1)));
    let open = [(2, CHILDREN), (4000, 1)].map(|case| (case, Parent::DrawnFrom(0)));
    let mut seen = Vec::new();
    for ((founders, children), father) in named.chain(open) {
        let orders = vec![order(0, father, children); CHILDREN / children];

        // Past the powers of two, the limit rises in small steps, so it's reached at each stage.
        let limits = (6..15).map(|power| 1 << power).chain((1..64).map(|step| step << 15));
        seen.extend(endings(founders, Request { children: CHILDREN, orders }, limits)?);
    }

    assert!(
        [Bred(()), TooLarge, AnswerLost].iter().all(|ending| seen.contains(ending)),
        "{seen:?}"
    );
    Ok(())
}
