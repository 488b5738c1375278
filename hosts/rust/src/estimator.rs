//! A stand-in for the estimator being tested. It sees markers, and never segments or parents.
use crate::markers::Marker;

/// Estimates the share of a person's ancestry that's from group 0, by least squares.
pub fn estimate_share(genotypes: &[u8], panel: &[Marker]) -> f64 {
    let (mut agreement, mut spread) = (0.0, 0.0);
    for (&genotype, marker) in genotypes.iter().zip(panel) {
        let [first, second] = marker.frequencies;
        agreement += (f64::from(genotype) / 2.0 - second) * (first - second);
        spread += (first - second).powi(2);
    }
    (agreement / spread).clamp(0.0, 1.0)
}
