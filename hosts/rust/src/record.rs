//! Reads a pond's record from text. The records in examples/ show the format.

use stet_shrimp_groups::{Catch, NetPoint, PondFacts};

#[derive(Debug, PartialEq)]
pub struct Record {
    pub pond: PondFacts,
    pub catches: Vec<Catch>,
}

pub fn parse(text: &str) -> Result<Record, String> {
    let (mut population, mut scale_step_mg, mut heaviest_believed_mg) = (None, None, None);
    let (mut catches, mut grade_limits_mg, mut smallest_lot) = (vec![], vec![], None);

    // A record with no `catch` line is all one catch.
    if !text.lines().any(|line| words(line).eq(["catch"])) {
        catches.push(empty_catch());
    }

    let mut read_line = |words: &[&str]| -> Result<(), String> {
        match *words {
            [] => {}
            ["catch"] => catches.push(empty_catch()),
            ["population", count] if population.is_none() => population = Some(shrimp(count)?),
            ["scale_step", step] if scale_step_mg.is_none() => scale_step_mg = Some(weight(step)?),
            ["heaviest_believed", limit] if heaviest_believed_mg.is_none() => {
                heaviest_believed_mg = Some(weight(limit)?)
            }
            ["smallest_lot", count] if smallest_lot.is_none() => smallest_lot = Some(lot(count)?),
            ["population" | "scale_step" | "heaviest_believed" | "smallest_lot", _] => {
                return Err(format!("{} is repeated", words[0]))
            }
            ["net", size, chance] => latest(&mut catches, "net")?.net.push(NetPoint {
                weight_mg: milligrams(size)?,
                chance: chance.parse().map_err(|_| format!("{chance:?} isn't a chance"))?,
            }),
            ["grade_limits", ref limits @ ..] => grade_limits_mg.extend(weights(limits)?),
            ["weights", ref sample @ ..] => {
                latest(&mut catches, "weights")?.weights_mg.extend(weights(sample)?)
            }
            _ => return Err(format!("can't read {:?}", words.join(" "))),
        }
        Ok(())
    };

    for (index, line) in text.lines().enumerate() {
        let words: Vec<&str> = words(line).collect();
        read_line(&words).map_err(|why| format!("line {}: {why}", index + 1))?;
    }

    let population = population.ok_or("the population is missing")?;
    let scale_step_mg = scale_step_mg.ok_or("the scale_step is missing")?;
    let pond = PondFacts {
        population,
        scale_step_mg,
        grade_limits_mg,
        heaviest_believed_mg,
        smallest_lot,
    };
    Ok(Record { pond, catches })
}

fn words(line: &str) -> impl Iterator<Item = &str> {
    line.split_once('#').map_or(line, |(content, _comment)| content).split_whitespace()
}

fn empty_catch() -> Catch {
    Catch { weights_mg: vec![], net: vec![] }
}

fn latest<'a>(catches: &'a mut [Catch], keyword: &str) -> Result<&'a mut Catch, String> {
    catches.last_mut().ok_or_else(|| format!("{keyword} comes before the first catch"))
}

fn shrimp(word: &str) -> Result<i64, String> {
    word.parse().ok().filter(|count| *count >= 0).ok_or(format!("{word:?} isn't a count"))
}

fn lot(word: &str) -> Result<i64, String> {
    word.parse().ok().filter(|count| *count >= 1).ok_or(format!("{word:?} isn't a count from 1 up"))
}

fn weights(words: &[&str]) -> Result<Vec<u32>, String> {
    words.iter().map(|word| weight(word)).collect()
}

fn weight(word: &str) -> Result<u32, String> {
    match milligrams(word)? {
        0 => Err(format!("{word:?} is less than a milligram")),
        weight => Ok(weight),
    }
}

/// Converts grams to the nearest milligram.
fn milligrams(word: &str) -> Result<u32, String> {
    match word.parse::<f64>().map(|grams| (grams * 1000.0).round()) {
        Ok(mg) if (0.0..=f64::from(u32::MAX)).contains(&mg) => Ok(mg as u32),
        _ => Err(format!("{word:?} isn't a weight in grams")),
    }
}

#[cfg(test)]
mod tests {
    use super::*;

    #[test]
    fn a_record_is_read_in_milligrams() {
        let text = "population 9 # stocked in May\n\nscale_step 0.1\nnet 0 0.5\ngrade_limits 8\n\
                    weights 1.005 2\nweights 3";
        let pond = PondFacts {
            population: 9,
            scale_step_mg: 100,
            grade_limits_mg: vec![8_000],
            heaviest_believed_mg: None,
            smallest_lot: None,
        };
        let catches = vec![Catch {
            weights_mg: vec![1_005, 2_000, 3_000],
            net: vec![NetPoint { weight_mg: 0, chance: 0.5 }],
        }];
        assert_eq!(parse(text), Ok(Record { pond, catches }));
    }

    #[test]
    fn each_catch_has_the_nets_and_weights_after_its_line() {
        let text = "scale_step 1\ncatch # tray\nweights 1\nnet 2 0.5\npopulation 9\nweights 3\n\
                    catch\ncatch\nweights 4";
        let net = vec![NetPoint { weight_mg: 2_000, chance: 0.5 }];
        let expected = [
            Catch { weights_mg: vec![1_000, 3_000], net },
            empty_catch(),
            Catch { weights_mg: vec![4_000], net: vec![] },
        ];
        assert_eq!(parse(text).unwrap().catches, expected);
    }

    #[test]
    fn the_heaviest_believed_weight_may_be_given() {
        let record = parse("population 9\nscale_step 1\nheaviest_believed 60.5").unwrap();
        assert_eq!(record.pond.heaviest_believed_mg, Some(60_500));
    }

    #[test]
    fn the_smallest_lot_may_be_given_anywhere() {
        let record = parse("population 9\ncatch\nsmallest_lot 1\nscale_step 1").unwrap();
        assert_eq!(record.pond.smallest_lot, Some(1));
    }

    #[test]
    fn a_mistake_is_named_with_its_line() {
        for (text, why) in [
            ("\nweights 5 x", r#"line 2: "x" isn't a weight in grams"#),
            ("weights NaN", r#"line 1: "NaN" isn't a weight in grams"#),
            ("weights -5", r#"line 1: "-5" isn't a weight in grams"#),
            ("weights 1e9", r#"line 1: "1e9" isn't a weight in grams"#),
            ("weights 0", r#"line 1: "0" is less than a milligram"#),
            ("net 4 half", r#"line 1: "half" isn't a chance"#),
            ("net 4", r#"line 1: can't read "net 4""#),
            ("population -1", r#"line 1: "-1" isn't a count"#),
            ("population 1\npopulation 2", "line 2: population is repeated"),
            ("heaviest_believed 0", r#"line 1: "0" is less than a milligram"#),
            ("heaviest_believed 5\nheaviest_believed 6", "line 2: heaviest_believed is repeated"),
            ("smallest_lot -1", r#"line 1: "-1" isn't a count from 1 up"#),
            ("smallest_lot", r#"line 1: can't read "smallest_lot""#),
            ("smallest_lot 1 000", r#"line 1: can't read "smallest_lot 1 000""#),
            ("\nnet 0 1\nweights 5\ncatch", "line 2: net comes before the first catch"),
            ("weights\n catch # tray\nweights x", "line 1: weights comes before the first catch"),
            ("weights 5\n# catch\ncatch 2", r#"line 3: can't read "catch 2""#),
            ("scale_step 1", "the population is missing"),
            ("population 1", "the scale_step is missing"),
        ] {
            assert_eq!(parse(text), Err(why.to_string()));
        }
    }
}
