//! Checks the times that README.md gives. slow/times.sh runs these, on an optimized build.

mod random;

use random::Random;
use std::time::Instant;
use stet_shrimp_groups::{analyze_catches, Catch, JointAnalysis, NetPoint, PondFacts};

/// The chance rises from a fifth to 1 between two weights.
fn sloping_net(from_mg: u32, to_mg: u32) -> Vec<NetPoint> {
    vec![NetPoint { weight_mg: from_mg, chance: 0.2 }, NetPoint { weight_mg: to_mg, chance: 1.0 }]
}

fn reading(weight_mg: f64, step_mg: u32) -> u32 {
    (weight_mg / f64::from(step_mg)).round() as u32 * step_mg
}

fn analyze_within(seconds: f64, catches: &[Catch], step_mg: u32) -> JointAnalysis {
    let pond = PondFacts::with_defaults(100_000, step_mg, vec![10_000, 20_000]);
    let start = Instant::now();
    let analysis = analyze_catches(catches, &pond).unwrap();
    let taken = start.elapsed().as_secs_f64();
    print!("{taken:.2} s, ");
    assert!(taken <= seconds, "it took over {seconds} s");
    analysis
}

#[test]
#[ignore]
fn a_thousand_nets_that_differ_by_a_milligram() {
    let mut random = Random(1);
    let catches: Vec<Catch> = (0..1_000)
        .map(|at| Catch {
            weights_mg: (0..10).map(|_| reading(random.normal(12_000.0, 2_000.0), 100)).collect(),
            net: sloping_net(2_000 + at, 8_000),
        })
        .collect();

    let groups = analyze_within(20.0, &catches, 100).groups;
    assert_eq!(groups.len(), 1);
    assert!((groups[0].mean_mg - 12_000.0).abs() < 100.0);
    assert!((groups[0].spread_mg - 2_000.0).abs() < 100.0);
}

/// A pond has equal numbers in each group, which is a mean and a spread.
const PONDS: [&[(f64, f64)]; 2] =
    [&[(12_000.0, 2_000.0)], &[(7_000.0, 1_500.0), (16_000.0, 2_500.0)]];

/// Each net has its own slope across most of the pond's weights.
fn cast(pond: &[(f64, f64)], net: u32, size: usize, step_mg: u32, random: &mut Random) -> Catch {
    let (from_mg, to_mg) = (2_000 + net, 14_000 + 4 * net);
    let mut weights_mg = Vec::new();
    while weights_mg.len() < size {
        let (mean, spread) = pond[(random.uniform() * pond.len() as f64) as usize];
        let weight = random.normal(mean, spread);
        let along = (weight - f64::from(from_mg)) / f64::from(to_mg - from_mg);
        if reading(weight, step_mg) > 0 && random.uniform() < 0.2 + 0.8 * along.max(0.0) {
            weights_mg.push(reading(weight, step_mg));
        }
    }
    Catch { weights_mg, net: sloping_net(from_mg, to_mg) }
}

/// Times three samples from each pond, and checks that its groups are found.
fn expect_time(seconds: f64, catch_count: u32, size: usize, net_count: u32, step_mg: u32) {
    let mut random = Random(1);
    for pond in PONDS.repeat(3) {
        let catches: Vec<Catch> = (0..catch_count)
            .map(|at| cast(pond, at % net_count, size, step_mg, &mut random))
            .collect();
        assert_eq!(analyze_within(seconds, &catches, step_mg).groups.len(), pond.len());
    }
}

#[test]
#[ignore]
fn a_sample_of_200() {
    expect_time(2.0, 1, 200, 1, 100);
    expect_time(2.0, 1, 200, 1, 1);
}

#[test]
#[ignore]
fn a_million_weights_in_tenths_of_a_gram() {
    expect_time(6.0, 1, 1_000_000, 1, 100);
}

#[test]
#[ignore]
fn a_million_weights_in_milligrams() {
    expect_time(60.0, 1, 1_000_000, 1, 1);
}

#[test]
#[ignore]
fn a_million_catches_by_two_nets() {
    expect_time(6.0, 1_000_000, 1, 2, 100);
}

#[test]
#[ignore]
fn a_million_weights_from_100_nets() {
    expect_time(30.0, 100, 10_000, 100, 100);
}

#[test]
#[ignore]
fn a_thousand_nets_with_ten_shrimp_each() {
    expect_time(20.0, 1_000, 10, 1_000, 100);
}
