//! Runs the built caller.

use std::process::{Command, Output};
use std::{fs, path::Path};

fn run(record: &Path) -> Output {
    Command::new(env!("CARGO_BIN_EXE_pond_report")).arg(record).output().unwrap()
}

#[test]
fn the_example_gets_its_report() {
    let examples = Path::new(env!("CARGO_MANIFEST_DIR")).join("../../examples");
    let output = run(&examples.join("pond.txt"));
    assert!(output.status.success());
    let expected = fs::read_to_string(examples.join("report.txt")).unwrap();
    assert_eq!(String::from_utf8(output.stdout).unwrap(), expected);
}

#[test]
fn a_refused_record_gets_a_reason_and_no_report() {
    let path = Path::new(env!("CARGO_TARGET_TMPDIR")).join("two_shrimp.txt");
    fs::write(&path, "population 9\nscale_step 1\nnet 0 1\nweights 5 6\n").unwrap();
    let output = run(&path);
    assert_eq!(output.status.code(), Some(1));
    assert!(output.stdout.is_empty());
    let expected = format!("{}: a sample needs at least three shrimp\n", path.display());
    assert_eq!(String::from_utf8(output.stderr).unwrap(), expected);
}
