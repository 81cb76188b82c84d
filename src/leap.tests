import ./mixture { start }
import ./ponds { Cohort, cast, coarse_net, sample_by }

test "no leap makes the fit worse, and sixty do more than five hundred rounds" {
  pond = [10.0, 13.0].map(mean => Cohort { share: mean, mean, spread: 1.8 })
  sample = sample_by(cast(pond, coarse_net, 2_000, each<u64>(1, 2, 3)), coarse_net)
  var mixture = start(sample, [9_000.0, 14_000.0]), leaper = Leaper()
  plain = mixture.improved(sample, 500)
  for _ in 0..60 {
    before = mixture.log_likelihood
    _ = leaper.leap(edit mixture, sample)
    expect mixture.log_likelihood >= before
  }

  expect mixture.log_likelihood > plain.log_likelihood
}
