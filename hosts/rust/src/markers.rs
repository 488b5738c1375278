//! Turns true segments into what a laboratory would measure.
use stet_ancestors::{ChromosomePair, Person, Segment};

const MARKER_SPACING: usize = 500_000;

pub struct Marker {
    chromosome: usize,
    position: usize,
    /// How common the marker's variant is in each of the two founding groups.
    pub frequencies: [f64; 2],
}

/// Returns evenly spaced markers, with made-up frequencies.
pub fn panel(chromosome_lengths: &[usize]) -> Vec<Marker> {
    let mut markers = Vec::new();
    for (chromosome, &length) in chromosome_lengths.iter().enumerate() {
        for position in (0..length).step_by(MARKER_SPACING) {
            let frequencies = [0, 1].map(|group| noise(&[chromosome, position, group]));
            markers.push(Marker { chromosome, position, frequencies });
        }
    }
    markers
}

/// Returns how many of the person's two copies carry each marker's variant.
pub fn genotypes(genome: &[ChromosomePair], people: &[Person], panel: &[Marker]) -> Vec<u8> {
    let count = |marker: &Marker| {
        let pair = &genome[marker.chromosome];
        u8::from(carries(&pair.maternal, people, marker))
            + u8::from(carries(&pair.paternal, people, marker))
    };
    panel.iter().map(count).collect()
}

/// The answer depends only on the origin, so everyone who inherits a position gets the same one.
fn carries(copy: &[Segment], people: &[Person], marker: &Marker) -> bool {
    let origin = copy[copy.partition_point(|segment| segment.end <= marker.position)].origin;
    let draw = noise(&[marker.chromosome, marker.position, origin.founder, origin.side as usize]);
    draw < marker.frequencies[people[origin.founder].group]
}

/// Hashes a key to a number from 0 to 1, by the mixing steps of SplitMix64.
fn noise(key: &[usize]) -> f64 {
    let hash = key.iter().fold(0u64, |hash, &part| {
        let mut x = (hash ^ part as u64).wrapping_add(0x9e37_79b9_7f4a_7c15);
        x = (x ^ (x >> 30)).wrapping_mul(0xbf58_476d_1ce4_e5b9);
        x = (x ^ (x >> 27)).wrapping_mul(0x94d0_49bb_1331_11eb);
        x ^ (x >> 31)
    });
    (hash >> 11) as f64 / (1u64 << 53) as f64
}
