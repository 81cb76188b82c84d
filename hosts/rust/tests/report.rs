//! Runs the built caller.

use std::fs;
use std::path::{Path, PathBuf};
use std::process::{Command, Output};
use std::sync::atomic::{AtomicUsize, Ordering};

const POND: &str = "population 100000\nscale_step 1\ngrade_limits 10 20";

/// Returns a `weights` line, from pairs of a count and grams.
fn tally(pairs: &[(usize, u32)]) -> String {
    let weights = pairs.iter().map(|(count, grams)| format!(" {grams}").repeat(*count));
    format!("weights{}", weights.collect::<String>())
}

/// These 97 shrimp are one group of 15 g.
fn even_sample() -> String {
    tally(&[(4, 12), (10, 13), (20, 14), (29, 15), (20, 16), (10, 17), (4, 18)])
}

fn example(name: &str) -> String {
    let examples = Path::new(env!("CARGO_MANIFEST_DIR")).join("../../examples");
    fs::read_to_string(examples.join(name)).unwrap()
}

fn scratch_file(name: &str) -> PathBuf {
    Path::new(env!("CARGO_TARGET_TMPDIR")).join(name)
}

fn run(arguments: &[&Path]) -> Output {
    Command::new(env!("CARGO_BIN_EXE_pond_report")).args(arguments).output().unwrap()
}

/// Returns the standard error of a run, which has to exit with this code and print no report.
fn complaint(output: Output, code: i32) -> String {
    assert_eq!(output.status.code(), Some(code));
    assert!(output.stdout.is_empty());
    String::from_utf8(output.stderr).unwrap()
}

/// Returns a record's report, or the reason that follows its file's name in a refusal.
fn report(record: &str) -> Result<String, String> {
    // Tests run side by side, so each record gets a file of its own.
    static WRITTEN: AtomicUsize = AtomicUsize::new(0);
    let path = scratch_file(&format!("record_{}.txt", WRITTEN.fetch_add(1, Ordering::Relaxed)));
    fs::write(&path, record).unwrap();

    let output = run(&[&path]);
    if output.status.success() {
        assert!(output.stderr.is_empty());
        return Ok(String::from_utf8(output.stdout).unwrap());
    }

    let printed = complaint(output, 1);
    let line = printed.strip_prefix(&format!("{}: ", path.display())).expect(&printed);
    Err(line.strip_suffix('\n').expect(&printed).to_string())
}

#[test]
fn each_example_gets_its_report() {
    assert_eq!(report(&example("pond.txt")), Ok(example("report.txt")));
    assert_eq!(report(&example("two_nets.txt")), Ok(example("two_nets_report.txt")));
}

#[test]
fn lines_may_end_in_a_carriage_return_and_limits_may_take_two() {
    let record = example("pond.txt");
    for other in [
        record.replace('\n', "\r\n"),
        record.replace("grade_limits 10 15 20", "grade_limits 10\ngrade_limits 15 20"),
    ] {
        assert_ne!(other, record);
        assert_eq!(report(&other), Ok(example("report.txt")));
    }
}

#[test]
fn anything_but_one_argument_gets_the_usage() {
    for count in [0, 2] {
        let output = run(&vec![Path::new("pond.txt"); count]);
        assert_eq!(complaint(output, 2), "usage: pond_report RECORD\n");
    }
}

#[test]
fn a_missing_file_is_named() {
    let path = scratch_file("missing.txt");
    let printed = complaint(run(&[&path]), 1);
    assert!(printed.starts_with(&format!("{}: ", path.display())), "{printed}");
}

#[test]
fn a_number_of_groups_with_no_fit_is_shown_as_collapsed() {
    let printed = report(&format!("{POND}\nnet 0 1\nweights 12 12 12.001")).unwrap();
    let evidence = "
  one group         -21.9
  two groups    collapsed
  three groups  collapsed
";
    assert!(printed.contains(evidence), "{printed}");
}

#[test]
fn a_single_catch_is_not_numbered() {
    let pond = "population 9\nscale_step 1";
    for lines in ["net 0 1\nweights 5 6 7", "net 0 2", "net 9 0\nnet 10 1\nweights 5 6 7"] {
        let plain = report(&format!("{pond}\n{lines}"));
        assert_eq!(report(&format!("{pond}\ncatch\n{lines}")), plain);
        assert!(!plain.unwrap_or_else(|reason| reason).contains("catch 1"));
    }
}

#[test]
fn a_refusal_numbers_the_catches_from_one_or_says_to_link_them() {
    let first = "population 9\nscale_step 1\ncatch\nnet 8 1\nnet 9 0\nweights 4 5 6";
    for (second, reason) in [
        ("net 0 2", "catch 2: the chance at net point 1 isn't from 0 to 1"),
        (
            "net 9 0\nnet 10 1\nweights 4",
            "catch 2: a shrimp of 4000 mg was caught, but the net's chance of that is 0",
        ),
        (
            "net 9 0\nnet 10 1\nweights 15",
            "the catches can't be compared, so add a catch from a net that overlaps them",
        ),
    ] {
        assert_eq!(report(&format!("{first}\ncatch\n{second}")).unwrap_err(), reason);
    }
}

#[test]
fn a_refused_record_gets_a_reason_and_no_report() {
    let record = "population 9\nscale_step 1\nnet 0 1\nweights 5 6";
    assert_eq!(report(record).unwrap_err(), "a sample needs at least three shrimp");
}

#[test]
fn a_step_in_the_wrong_unit_is_named_and_no_catch_is() {
    let catch = format!("catch\nnet 0 1\n{}\n", even_sample());
    for count in [1, 2] {
        let record = format!("population 100000\nscale_step 100\n{}", catch.repeat(count));
        assert_eq!(
            report(&record).unwrap_err(),
            "over half of the weights are under the scale's step of 100000 mg, so check its unit"
        );
    }
}

#[test]
fn weights_above_the_limit_only_add_their_own_lines() {
    let plain = format!("{POND}\nnet 0 1\n{}", even_sample());
    let mut expected = report(&plain).unwrap();
    for grams in [140, 150, 160] {
        expected += &format!("     {grams} g  group 1, a stray, so check its weight\n");
    }
    let with_typos = format!("{plain}\nheaviest_believed 60\nweights 140 150 160");
    assert_eq!(report(&with_typos), Ok(expected));
}

#[test]
fn too_many_strays_are_refused_with_their_number() {
    let record = format!("{POND}\nnet 0 1\n{}\nheaviest_believed 16", even_sample());
    assert_eq!(
        report(&record).unwrap_err(),
        "14 shrimp would be strays, so check the weights, the heaviest believed and the net"
    );
}

#[test]
fn each_warning_is_beside_its_group_and_says_what_to_do() {
    let hard = "; hard to catch, so use another net";
    let narrow = "; too narrow for the scale, so use a finer scale";
    let even_runts = tally(&[(2, 4), (28, 3)]);
    for (lines, expected) in [
        ("net 6 0\nnet 7 1\nweights 6 7 7 7 7 7 7 8 8 9".to_string(), hard.to_string()),
        (format!("net 0 1\n{even_runts}"), narrow.to_string()),
        (format!("net 9 0.05\nnet 10 1\n{even_runts}"), format!("{hard}{narrow}")),
    ] {
        let printed = report(&format!("{POND}\n{}\n{lines}", even_sample())).unwrap();
        let warnings: Vec<&str> =
            printed.lines().filter_map(|line| Some(line.split_once("% of the pond")?.1)).collect();
        assert_eq!(warnings, [expected.as_str(), ""]);
    }
}

/// Returns a record whose two catches leave 7 shrimp in the top grade. `lines` begin at line 11.
fn thin_top_grade(lines: &str) -> String {
    let runts = [(10, 4), (20, 5), (10, 6)];
    let growers = [(2, 12), (6, 13), (13, 14), (18, 15), (13, 16), (6, 17), (2, 18)];
    let fair = format!("catch\nnet 0 1\n{}", tally(&[&runts[..], &growers].concat()));
    let coarse = format!("catch\nnet 9 0\nnet 10 1\n{}", even_sample());
    format!("{POND}\n{fair}\n{coarse}\n{lines}")
}

#[test]
fn a_short_grade_keeps_its_line_and_only_the_harvest_changes() {
    let by_weight = "  10 to 20 g        59986 shrimp    899.8 kg
  20 g and up           7 shrimp      0.1 kg";
    let in_lots = "  10 to 20 g        59993 shrimp    899.9 kg
  20 g and up           0 shrimp      0.0 kg";

    let plain = report(&thin_top_grade("")).unwrap();
    assert!(plain.contains(by_weight), "{plain}");
    assert_eq!(report(&thin_top_grade("smallest_lot 500")), Ok(plain.replace(by_weight, in_lots)));
}

#[test]
fn a_bad_smallest_lot_is_refused_with_its_line() {
    for (lines, reason) in [
        ("smallest_lot 0", r#"line 11: "0" isn't a count from 1 up"#),
        ("smallest_lot 2.5", r#"line 11: "2.5" isn't a count from 1 up"#),
        ("smallest_lot 500\nsmallest_lot 500", "line 12: smallest_lot is repeated"),
    ] {
        assert_eq!(report(&thin_top_grade(lines)).unwrap_err(), reason);
    }
}
