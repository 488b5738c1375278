//! A call that's refused as too large leaves the population whole, whatever came before it.
use harness::{human_lengths, Result};
use stet_ancestors::stet::{compact, Error, ErrorKind, Limits};
use stet_ancestors::{Order, Parent, Population, Setup};

/// One generation of one group. With no orders it goes through `breed`.
struct Request {
    children: usize,
    orders: Vec<Order>,
}

impl Request {
    fn unordered(children: usize) -> Request {
        Request { children, orders: vec![] }
    }

    /// Returns whether the generation was bred. Any error but `TooLarge` fails the test.
    fn breed(&self, population: &mut Population) -> bool {
        if self.orders.is_empty() {
            fits(population.breed(&[self.children], &[]))
        } else {
            fits(population.breed_with_orders(&[self.children], &[], &self.orders))
        }
    }
}

fn fits<T, F: std::fmt::Debug>(answer: std::result::Result<T, Error<F>>) -> bool {
    match answer {
        Ok(_) => true,
        Err(Error::Call(call)) if call.kind == ErrorKind::TooLarge => false,
        Err(error) => panic!("{error:?}"),
    }
}

fn assert_same(population: &Population, expected: &Population) -> Result<()> {
    let people = population.people()?;
    assert!(people == expected.people()?);
    for id in 0..people.len() {
        assert!(population.genome(id)? == expected.genome(id)?, "person {id}");
    }
    Ok(())
}

/// Makes one request under different limits, each time of a population with the same past.
struct Trial<Past> {
    past: Past,
    request: Request,
    before: Population,
    after: Population,
}

impl<Past: Fn() -> Result<Population>> Trial<Past> {
    fn new(past: Past, request: Request) -> Result<Self> {
        let (before, mut after) = (past()?, past()?);
        assert!(request.breed(&mut after));
        Ok(Trial { past, request, before, after })
    }

    /// Returns whether the request fits. If it doesn't, it must have left no trace.
    fn under(&self, bytes: usize) -> Result<bool> {
        let mut population = (self.past)()?;
        let bred = Limits::new().memory(bytes as _).run(|| self.request.breed(&mut population));
        if !bred {
            assert!(population.people().is_ok(), "lost at {bytes} bytes");
            assert_same(&population, &self.before)?;
            assert!(self.request.breed(&mut population));
        }
        assert_same(&population, &self.after)?;
        Ok(bred)
    }

    /// Closes in on the least limit under which the request fits, to within `step` bytes. Just below
    /// it, the call's last allocation is the one that fails. Returns whether any limit was too low.
    fn close_in(&self, step: usize) -> Result<bool> {
        // README.md asks for this much, for the answer.
        let least = 16 * self.request.children + 32 * self.request.orders.len();
        let (mut low, mut high) = (least, 1 << 28);
        while high - low > step {
            let middle = (low + high) / 2;
            *(if self.under(middle)? { &mut high } else { &mut low }) = middle;
        }
        assert!(high < 1 << 28, "it never fitted");
        Ok(low > least)
    }
}

#[test]
fn sixty_thousand_people_outlast_a_sixth_generation_that_is_too_large() -> Result<()> {
    let past = || {
        let mut population =
            Population::new(&Setup::with_defaults(vec![10_000], vec![1000], 5, 1))?;
        for _ in 0..5 {
            population.breed(&[10_000], &[])?;
        }
        Ok(population)
    };

    let (mother, father) = (Parent::Named(50_000), Parent::DrawnFrom(0));
    for orders in [vec![], vec![Order { mother, father, group: 0, children: 1 }]] {
        let trial = Trial::new(past, Request { children: 10_000, orders })?;
        for bytes in [500_000, 1_000_000, 2_000_000, 4_000_000] {
            trial.under(bytes)?;
        }
    }
    Ok(())
}

fn compacted_humans() -> Result<Population> {
    let mut population =
        Population::new(&Setup::with_defaults(vec![10_000], human_lengths(), 1, 1))?;
    for _ in 0..10 {
        population.breed(&[100], &[])?;
    }
    assert!(compact(&mut population)?);
    Ok(population)
}

#[test]
fn a_compacted_population_outlasts_a_generation_that_is_too_large() -> Result<()> {
    let trial = Trial::new(compacted_humans, Request::unordered(9000))?;
    trial.under(150_600_000)?;
    assert!(trial.close_in(100_000)?);
    Ok(())
}

/// A small generator, so that each past can be made again from its number.
struct Dice(u64);

impl Dice {
    fn below(&mut self, count: usize) -> usize {
        self.0 = self.0.wrapping_mul(6364136223846793005).wrapping_add(1442695040888963407);
        (self.0 >> 33) as usize % count
    }
}

/// Draws a population's past, of generations, refusals and compactions.
fn drawn_past(number: u64) -> Result<Population> {
    let mut dice = Dice(number);
    // A call may pass its limit by what the population holds, so children have to outweigh founders.
    let lengths = vec![1_000_000_000; 1 + dice.below(3)];
    let setup = Setup::with_defaults(vec![500 + dice.below(1000)], lengths, dice.below(4), number);
    let mut population = Population::new(&setup)?;
    for _ in 0..dice.below(10) {
        match dice.below(5) {
            0..=2 => assert!(Request::unordered(40 + dice.below(40)).breed(&mut population)),
            3 => {
                let limits = Limits::new().memory(1 << 20);
                assert!(!limits.run(|| Request::unordered(1 << 40).breed(&mut population)));
            }
            _ => assert!(compact(&mut population)?),
        }
    }
    if dice.below(2) == 0 {
        assert!(compact(&mut population)?);
    }
    Ok(population)
}

#[test]
fn a_population_with_any_past_outlasts_a_limit_that_is_only_just_too_low() -> Result<()> {
    let (mut dice, mut refused) = (Dice(0), 0);
    for number in 0..24 {
        let people = drawn_past(number)?.people()?;
        let newest = people[people.len() - 1].generation;
        let woman = people.iter().position(|person| person.generation == newest).unwrap();
        let (mother, father) = (Parent::Named(woman), Parent::DrawnFrom(0));
        let orders = vec![Order { mother, father, group: 0, children: 1 }; dice.below(2)];

        let request = Request { children: 400 + dice.below(800), orders };
        refused += Trial::new(|| drawn_past(number), request)?.close_in(10_000)? as usize;
    }
    assert!(refused >= 12, "only {refused} were ever refused");
    Ok(())
}
