//! Reads a pond's record, and prints its size groups, its harvest and each shrimp's likely group.

mod record;

use std::error::Error;
use std::io::{self, BufWriter, Write};
use std::{env, fs, process::ExitCode};
use stet_shrimp_groups::{analyze_catches, stet, JointAnalysis, Membership, Refusal};

fn main() -> ExitCode {
    let args: Vec<_> = env::args_os().skip(1).collect();
    let [path] = args.as_slice() else {
        eprintln!("usage: pond_report RECORD");
        return ExitCode::from(2);
    };

    match report(path.as_ref()) {
        Ok(()) => ExitCode::SUCCESS,
        Err(error) => {
            eprintln!("{}: {error}", path.to_string_lossy());
            ExitCode::FAILURE
        }
    }
}

fn report(path: &std::path::Path) -> Result<(), Box<dyn Error>> {
    let record = record::parse(&fs::read_to_string(path)?)?;
    let has_several = record.catches.len() > 1;
    let analysis = match analyze_catches(&record.catches, &record.pond) {
        Err(stet::Error::Failed(Refusal::InCatch(_, problem))) if !has_several => {
            return Err(problem.to_string().into())
        }
        other => other?,
    };

    let mut out = BufWriter::new(io::stdout().lock());
    write_groups(&mut out, &analysis)?;
    write_grades(&mut out, &analysis)?;
    write_evidence(&mut out, &analysis)?;
    for (number, (catch, shrimp)) in (1..).zip(record.catches.iter().zip(&analysis.shrimp)) {
        if has_several {
            writeln!(out, "\nSampled shrimp of catch {number}")?;
        } else {
            writeln!(out, "\nSampled shrimp")?;
        }
        write_shrimp(&mut out, shrimp, &catch.weights_mg)?;
    }
    Ok(out.flush()?)
}

fn write_groups(out: &mut impl Write, analysis: &JointAnalysis) -> io::Result<()> {
    writeln!(out, "Size groups")?;
    for (number, group) in (1..).zip(&analysis.groups) {
        let (mean, spread) = (grams(group.mean_mg), grams(group.spread_mg));
        let percent = 100.0 * group.share;
        write!(out, "  {number}: {mean:.1} g ± {spread:.1} g, {percent:.1}% of the pond")?;
        if group.is_hard_to_catch {
            write!(out, "; hard to catch, so use another net")?;
        }
        if group.is_too_narrow {
            write!(out, "; too narrow for the scale, so use a finer scale")?;
        }
        writeln!(out)?;
    }
    Ok(())
}

fn write_grades(out: &mut impl Write, analysis: &JointAnalysis) -> io::Result<()> {
    writeln!(out, "\nExpected harvest")?;
    for grade in &analysis.grades {
        let name = match grade.below_mg {
            Some(below) => format!("{} to {} g", grams(grade.from_mg), grams(below)),
            None => format!("{} g and up", grams(grade.from_mg)),
        };
        writeln!(out, "  {name:<14}{:>9} shrimp{:>9.1} kg", grade.count, grade.kilograms)?;
    }
    Ok(())
}

fn write_evidence(out: &mut impl Write, analysis: &JointAnalysis) -> io::Result<()> {
    let evidence = &analysis.evidence;
    writeln!(out, "\nLog-likelihood (an extra group has to add over {:.1})", evidence.penalty)?;
    for (name, fit) in
        ["one group", "two groups", "three groups"].iter().zip(evidence.log_likelihoods)
    {
        match fit {
            Some(fit) => writeln!(out, "  {name:<14}{fit:>9.1}")?,
            None => writeln!(out, "  {name:<14}collapsed")?,
        }
    }
    Ok(())
}

fn write_shrimp(
    out: &mut impl Write,
    sampled: &[Membership],
    weights_mg: &[u32],
) -> io::Result<()> {
    for (weight, shrimp) in weights_mg.iter().zip(sampled) {
        let note = if shrimp.is_stray {
            "a stray, so check its weight".to_string()
        } else {
            format!("{:.0}% sure", 100.0 * shrimp.confidence)
        };
        writeln!(out, "  {:>6} g  group {}, {note}", grams(*weight), shrimp.group + 1)?;
    }
    Ok(())
}

fn grams(milligrams: impl Into<f64>) -> f64 {
    milligrams.into() / 1000.0
}
