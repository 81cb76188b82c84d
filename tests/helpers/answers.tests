// Ways to read an answer, so that a test can compare it with the numbers of a worked case.

import /shrimp_groups { Analysis, JointAnalysis }
import /src/harvest { Grade }

// Returns one catch's answer in the shape that `analyze_catches` gives it.
pub fn as_joint(analysis: Analysis) -> JointAnalysis {
  Analysis { groups, shrimp, grades, evidence } = analysis
  JointAnalysis { groups, shrimp: [shrimp], grades, evidence }
}

// Returns each group with its warnings, and then the number of strays if there are any.
pub fn summary(analysis: JointAnalysis) -> List<Text> {
  var lines = analysis.groups.map(group => {
    (mean, spread) = (group.mean_mg / 1_000.0, group.spread_mg / 1_000.0)
    var line = "{mean.to_fixed(2)} ± {spread.to_fixed(2)} g, {(100.0 * group.share).to_fixed(1)}%"
    if group.is_hard_to_catch { line += ", hard" }
    if group.is_too_narrow { line += ", narrow" }
    line
  })

  strays = analysis.shrimp.flatten().count(shrimp => shrimp.is_stray)
  if strays > 0 { lines.push("strays: {strays}") }
  lines
}

// Returns each group's mean, to the nearest gram.
pub fn means(analysis: Analysis) -> List<F64> {
  analysis.groups.map(group => (group.mean_mg / 1_000.0).round())
}

pub fn counts_of(grades: [Grade]) -> List<Int> { grades.map(grade => grade.count) }

pub fn kilograms(grades: [Grade]) -> F64 { grades.sum(grade => grade.kilograms) }

// Each group is a mean and a spread, in grams.
pub fn expect_groups(analysis: JointAnalysis, groups: [(F64, F64)]) {
  expect analysis.groups.size == groups.size
  for at, (mean, spread) in groups {
    expect analysis.groups[at].mean_mg.is_near(1_000.0 * mean, 100.0)
    expect analysis.groups[at].spread_mg.is_near(1_000.0 * spread, 100.0)
  }
}

pub fn expect_counts(analysis: JointAnalysis, counts: [Int]) {
  for at, grade in analysis.grades { expect (grade.count - counts[at]).abs() <= 150 }
}
