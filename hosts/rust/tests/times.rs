//! Checks the times that README.md gives. slow/times.sh runs these, on an optimized build.

use std::time::Instant;
use stet_shrimp_groups::{analyze_catches, Catch, JointAnalysis, NetPoint, PondFacts};

struct Random(u64);

impl Random {
    fn uniform(&mut self) -> f64 {
        self.0 = self.0.wrapping_mul(6_364_136_223_846_793_005).wrapping_add(1);
        (self.0 >> 11) as f64 / (1_u64 << 53) as f64
    }

    fn normal(&mut self, mean: f64, spread: f64) -> f64 {
        let radius = (-2.0 * (1.0 - self.uniform()).ln()).sqrt();
        mean + spread * radius * (std::f64::consts::TAU * self.uniform()).cos()
    }
}

fn ramp(from_mg: u32, to_mg: u32) -> Vec<NetPoint> {
    vec![NetPoint { weight_mg: from_mg, chance: 0.2 }, NetPoint { weight_mg: to_mg, chance: 1.0 }]
}

fn reading(weight_mg: f64, step_mg: u32) -> u32 {
    (weight_mg / f64::from(step_mg)).round() as u32 * step_mg
}

fn analyze_within(seconds: f64, catches: &[Catch], step_mg: u32) -> JointAnalysis {
    let pond = PondFacts::with_defaults(100_000, step_mg, vec![10_000, 20_000]);
    let start = Instant::now();
    let analysis = analyze_catches(catches, &pond).unwrap();
    let taken = start.elapsed().as_secs_f64();
    print!("{taken:.2} s, ");
    assert!(taken <= seconds, "it took over {seconds} s");
    analysis
}

#[test]
#[ignore]
fn a_thousand_nets_that_differ_by_a_milligram() {
    let mut random = Random(1);
    let catches: Vec<Catch> = (0..1_000)
        .map(|at| Catch {
            weights_mg: (0..10).map(|_| reading(random.normal(12_000.0, 2_000.0), 100)).collect(),
            net: ramp(2_000 + at, 8_000),
        })
        .collect();

    let groups = analyze_within(7.0, &catches, 100).groups;
    assert_eq!(groups.len(), 1);
    assert!((groups[0].mean_mg - 12_000.0).abs() < 100.0);
    assert!((groups[0].spread_mg - 2_000.0).abs() < 100.0);
}
