//! Calls the built library, as a farm's program would.

mod random;

use random::Random;
use stet_shrimp_groups::{
    analyze, analyze_catches, stet, Catch, NetPoint, Pond, PondFacts, Problem, Refusal,
};

const WEIGHTS: [u32; 8] = [20_000, 5_000, 5_500, 21_000, 19_000, 4_500, 5_000, 20_500];

/// A pond whose net catches a quarter of the runts, and all of the fast growers.
fn pond() -> Pond {
    Pond {
        population: 10_000,
        net: vec![
            NetPoint { weight_mg: 10_000, chance: 0.25 },
            NetPoint { weight_mg: 12_000, chance: 1.0 },
        ],
        scale_step_mg: 100,
        grade_limits_mg: vec![11_000],
        heaviest_believed_mg: None,
        smallest_lot: None,
    }
}

#[test]
fn each_caught_runt_stands_for_four() {
    let analysis = analyze(&WEIGHTS, &pond()).unwrap();
    let groups: Vec<usize> = analysis.shrimp.iter().map(|shrimp| shrimp.group).collect();
    let counts: Vec<i64> = analysis.grades.iter().map(|grade| grade.count).collect();
    assert_eq!(groups, [1, 0, 0, 1, 1, 0, 0, 1]);
    assert_eq!(counts, [8_000, 2_000]);
}

#[test]
fn a_net_that_takes_only_growers_leaves_the_counts_alone() {
    let Pond { population, net, scale_step_mg, grade_limits_mg, .. } = pond();
    let facts = PondFacts::with_defaults(population, scale_step_mg, grade_limits_mg);
    let mut catches = [
        Catch { weights_mg: WEIGHTS.to_vec(), net: net.clone() },
        Catch { weights_mg: vec![19_500, 20_000], net },
    ];
    catches[1].net[0].chance = 0.0;

    let analysis = analyze_catches(&catches, &facts).unwrap();
    assert_eq!(analysis.grades[0].count, 8_000);
    assert_eq!(analysis.shrimp.iter().map(Vec::len).collect::<Vec<_>>(), [8, 2]);

    catches[1].weights_mg[0] = 5_000;
    let error = analyze_catches(&catches, &facts).unwrap_err();
    assert!(matches!(error, stet::Error::Failed(Refusal::InCatch(1, Problem::Uncatchable(5_000)))));

    catches[1].weights_mg[0] = 0;
    let Err(stet::Error::Call(error)) = analyze_catches(&catches, &facts) else { panic!() };
    assert_eq!(error.kind, stet::ErrorKind::InvalidArgument);
}

#[test]
fn either_call_takes_a_smallest_lot_from_one_up() {
    let pond = Pond { smallest_lot: Some(2_001), ..pond() };
    let grades = analyze(&WEIGHTS, &pond).unwrap().grades;
    assert_eq!(grades.iter().map(|grade| grade.count).collect::<Vec<_>>(), [10_000, 0]);

    let catches = [Catch { weights_mg: WEIGHTS.to_vec(), net: pond.net }];
    let mut facts = PondFacts::with_defaults(10_000, 100, pond.grade_limits_mg);
    facts.smallest_lot = pond.smallest_lot;
    assert_eq!(analyze_catches(&catches, &facts).unwrap().grades, grades);

    facts.smallest_lot = Some(0);
    let Err(stet::Error::Call(error)) = analyze_catches(&catches, &facts) else { panic!() };
    assert_eq!(error.kind, stet::ErrorKind::InvalidArgument);
}

#[test]
fn every_rotation_of_the_sample_gets_the_same_answer() {
    let mut weights = WEIGHTS;
    let mut expected = analyze(&weights, &pond()).unwrap();
    for _ in 0..weights.len() {
        weights.rotate_left(1);
        expected.shrimp.rotate_left(1);
        assert_eq!(analyze(&weights, &pond()).unwrap(), expected);
    }
}

#[test]
fn threads_that_call_at_once_get_the_same_answer() {
    let expected = analyze(&WEIGHTS, &pond()).unwrap();
    std::thread::scope(|scope| {
        for _ in 0..8 {
            scope.spawn(|| assert_eq!(analyze(&WEIGHTS, &pond()).unwrap(), expected));
        }
    });
}

#[test]
fn a_bad_record_fails_with_its_problem() {
    let mut pond = pond();
    pond.net[1].chance = f64::NAN;
    let error = analyze(&WEIGHTS, &pond).unwrap_err();
    assert!(matches!(error, stet::Error::Failed(Problem::BadChance(1))));
    assert_eq!(error.to_string(), "the chance at net point 2 isn't from 0 to 1");
}

#[test]
fn a_number_outside_its_range_is_rejected() {
    for result in [
        analyze(&[5_000, 0, 6_000], &pond()),
        analyze(&WEIGHTS, &Pond { population: -1, ..pond() }),
        analyze(&WEIGHTS, &Pond { scale_step_mg: 0, ..pond() }),
        analyze(&WEIGHTS, &Pond { grade_limits_mg: vec![0], ..pond() }),
        analyze(&WEIGHTS, &Pond { heaviest_believed_mg: Some(0), ..pond() }),
        analyze(&WEIGHTS, &Pond { smallest_lot: Some(0), ..pond() }),
        analyze(&WEIGHTS, &Pond { smallest_lot: Some(-1), ..pond() }),
    ] {
        let Err(stet::Error::Call(error)) = result else { panic!("{result:?}") };
        assert_eq!(error.kind, stet::ErrorKind::InvalidArgument);
    }
}

/// Weights to the milligram seldom repeat, which makes this the slowest kind of sample.
#[test]
fn a_large_sample_on_a_fine_scale_is_fitted() {
    let mut random = Random(1);
    let weights: Vec<u32> = (0..100_000)
        .map(|index| {
            let mean = if index % 2 == 0 { 5_000.0 } else { 20_000.0 };
            random.normal(mean, mean / 8.0).round() as u32
        })
        .collect();

    let analysis = analyze(&weights, &Pond { scale_step_mg: 1, ..pond() }).unwrap();
    assert_eq!(analysis.groups.len(), 2);
    assert!((analysis.grades[0].count - 8_000).abs() <= 5, "{:?}", analysis.grades);
}
