//! Runs the built caller.

use std::process::{Command, Output};
use std::{fs, path::Path};

const POND: &str = "population 100000\nscale_step 1\ngrade_limits 10 20";

const EVEN_SAMPLE: [(usize, u32); 7] =
    [(4, 12), (10, 13), (20, 14), (29, 15), (20, 16), (10, 17), (4, 18)];

/// Writes so many shrimp of each weight, from pairs of a count and grams.
fn tally(pairs: &[(usize, u32)]) -> String {
    pairs.iter().map(|(count, grams)| format!(" {grams}").repeat(*count)).collect()
}

fn run(record: &Path) -> Output {
    Command::new(env!("CARGO_BIN_EXE_pond_report")).arg(record).output().unwrap()
}

/// Runs the caller on 97 shrimp of about 15 g, with more lines for their record.
fn run_on_even_sample(name: &str, lines: &str) -> Output {
    let record = format!("{POND}\nweights{}", tally(&EVEN_SAMPLE));
    let path = Path::new(env!("CARGO_TARGET_TMPDIR")).join(name);
    fs::write(&path, format!("{record}\n{lines}\n")).unwrap();
    run(&path)
}

#[test]
fn each_example_gets_its_report() {
    let examples = Path::new(env!("CARGO_MANIFEST_DIR")).join("../../examples");
    for (record, report) in [("pond.txt", "report.txt"), ("two_nets.txt", "two_nets_report.txt")] {
        let output = run(&examples.join(record));
        assert!(output.status.success());
        let expected = fs::read_to_string(examples.join(report)).unwrap();
        assert_eq!(String::from_utf8(output.stdout).unwrap(), expected);
    }
}

fn run_on_catches(name: &str, lines: &str) -> Output {
    let path = Path::new(env!("CARGO_TARGET_TMPDIR")).join(name);
    fs::write(&path, format!("population 9\nscale_step 1\n{lines}\n")).unwrap();
    run(&path)
}

#[test]
fn a_single_catch_is_not_numbered() {
    for lines in ["net 0 1\nweights 5 6 7", "net 0 2", "net 9 0\nnet 10 1\nweights 5 6 7"] {
        let plain = run_on_catches("single.txt", lines);
        assert_eq!(run_on_catches("single.txt", &format!("catch\n{lines}")), plain);
        assert!(!String::from_utf8(plain.stderr).unwrap().contains("catch 1"));
    }
}

#[test]
fn a_refusal_numbers_the_catches_from_one_or_says_to_link_them() {
    let first = "catch\nnet 8 1\nnet 9 0\nweights 4 5 6\ncatch";
    for (second, reason) in [
        ("net 0 2", "catch 2: the chance at net point 1 isn't from 0 to 1"),
        (
            "net 9 0\nnet 10 1\nweights 4",
            "catch 2: a shrimp of 4000 mg was caught, but the net's chance of that is 0",
        ),
        (
            "net 9 0\nnet 10 1\nweights 15",
            "the catches can't be compared, so add a catch from a net that overlaps them",
        ),
    ] {
        let output = run_on_catches("several.txt", &format!("{first}\n{second}"));
        assert_eq!(output.status.code(), Some(1));
        assert!(output.stdout.is_empty());
        let printed = String::from_utf8(output.stderr).unwrap();
        assert!(printed.ends_with(&format!("several.txt: {reason}\n")), "{printed}");
    }
}

#[test]
fn a_refused_record_gets_a_reason_and_no_report() {
    let path = Path::new(env!("CARGO_TARGET_TMPDIR")).join("two_shrimp.txt");
    fs::write(&path, "population 9\nscale_step 1\nnet 0 1\nweights 5 6\n").unwrap();
    let output = run(&path);
    assert_eq!(output.status.code(), Some(1));
    assert!(output.stdout.is_empty());
    let expected = format!("{}: a sample needs at least three shrimp\n", path.display());
    assert_eq!(String::from_utf8(output.stderr).unwrap(), expected);
}

#[test]
fn a_step_in_the_wrong_unit_is_named_and_no_catch_is() {
    let catch = format!("catch\nnet 0 1\nweights{}\n", tally(&EVEN_SAMPLE));
    let path = Path::new(env!("CARGO_TARGET_TMPDIR")).join("wrong_unit.txt");
    let reason =
        "over half of the weights are under the scale's step of 100000 mg, so check its unit";
    for catches in [catch.clone(), catch.repeat(2)] {
        fs::write(&path, format!("population 100000\nscale_step 100\n{catches}")).unwrap();
        let output = run(&path);
        assert_eq!(output.status.code(), Some(1));
        assert!(output.stdout.is_empty());
        let expected = format!("{}: {reason}\n", path.display());
        assert_eq!(String::from_utf8(output.stderr).unwrap(), expected);
    }
}

#[test]
fn weights_above_the_limit_only_add_their_own_lines() {
    let plain = run_on_even_sample("plain.txt", "net 0 1");
    let typos =
        run_on_even_sample("typos.txt", "net 0 1\nheaviest_believed 60\nweights 140 150 160");
    let mut expected = String::from_utf8(plain.stdout).unwrap();
    for grams in [140, 150, 160] {
        expected += &format!("     {grams} g  group 1, a stray, so check its weight\n");
    }
    assert_eq!(String::from_utf8(typos.stdout).unwrap(), expected);
}

#[test]
fn too_many_strays_are_refused_with_their_number() {
    let output = run_on_even_sample("low_limit.txt", "net 0 1\nheaviest_believed 16");
    assert_eq!(output.status.code(), Some(1));
    assert!(output.stdout.is_empty());
    let reason =
        ": 14 shrimp would be strays, so check the weights, the heaviest believed and the net\n";
    assert!(String::from_utf8(output.stderr).unwrap().ends_with(reason));
}

#[test]
fn each_warning_is_beside_its_group_and_says_what_to_do() {
    let hard = "; hard to catch, so use another net";
    let narrow = "; too narrow for the scale, so use a finer scale";
    let even_runts = format!("weights 4 4{}", " 3".repeat(28));
    for (lines, expected) in [
        ("net 6 0\nnet 7 1\nweights 6 7 7 7 7 7 7 8 8 9".to_string(), hard.to_string()),
        (format!("net 0 1\n{even_runts}"), narrow.to_string()),
        (format!("net 9 0.05\nnet 10 1\n{even_runts}"), format!("{hard}{narrow}")),
    ] {
        let report = String::from_utf8(run_on_even_sample("runts.txt", &lines).stdout).unwrap();
        let warnings: Vec<&str> =
            report.lines().filter_map(|line| Some(line.split_once("% of the pond")?.1)).collect();
        assert_eq!(warnings, [expected.as_str(), ""]);
    }
}

/// Runs the caller on two catches that leave 7 shrimp in the top grade. `lines` begin at line 11.
fn run_on_thin_top_grade(name: &str, lines: &str) -> Output {
    let runts = tally(&[(10, 4), (20, 5), (10, 6)]);
    let growers = tally(&[(2, 12), (6, 13), (13, 14), (18, 15), (13, 16), (6, 17), (2, 18)]);
    let fair = format!("catch\nnet 0 1\nweights{runts}{growers}");
    let coarse = format!("catch\nnet 9 0\nnet 10 1\nweights{}", tally(&EVEN_SAMPLE));

    let path = Path::new(env!("CARGO_TARGET_TMPDIR")).join(name);
    fs::write(&path, format!("{POND}\n{fair}\n{coarse}\n{lines}\n")).unwrap();
    run(&path)
}

#[test]
fn a_short_grade_keeps_its_line_and_only_the_harvest_changes() {
    let report = |lines| String::from_utf8(run_on_thin_top_grade("lot.txt", lines).stdout).unwrap();
    let by_weight = "  10 to 20 g        59986 shrimp    899.8 kg
  20 g and up           7 shrimp      0.1 kg";
    let in_lots = "  10 to 20 g        59993 shrimp    899.9 kg
  20 g and up           0 shrimp      0.0 kg";

    let plain = report("");
    assert!(plain.contains(by_weight), "{plain}");
    assert_eq!(report("smallest_lot 500"), plain.replace(by_weight, in_lots));
}

#[test]
fn a_bad_smallest_lot_is_refused_with_its_line() {
    for (lines, reason) in [
        ("smallest_lot 0", r#"line 11: "0" isn't a count from 1 up"#),
        ("smallest_lot 2.5", r#"line 11: "2.5" isn't a count from 1 up"#),
        ("smallest_lot 500\nsmallest_lot 500", "line 12: smallest_lot is repeated"),
    ] {
        let output = run_on_thin_top_grade("bad_lot.txt", lines);
        assert_eq!(output.status.code(), Some(1));
        assert!(output.stdout.is_empty());
        let printed = String::from_utf8(output.stderr).unwrap();
        assert!(printed.ends_with(&format!("bad_lot.txt: {reason}\n")), "{printed}");
    }
}
