import ./figure { Measured }

fn ring(height: Int, spread: F64 = 0.0) -> Ring {
  measured = Measured { focus: 0.0, ideal: 0.0, spread, readings: 2, has_unsure_step: false }
  Ring { measured, slope: 0.0, inner: height, outer: height }
}

fn verdict_on(rings: [Ring], wave: Wave = 8) -> Verdict {
  decide(Figure { rings, profile: [], correction: 100.0 }, assumes_parabola: false, wave: wave)
}

test "an eighth of a wave allows 34 nm of glass" {
  expect verdict_on([ring(34), ring(0)]) == :finished
  expect verdict_on([ring(35), ring(34), ring(68)]) == :polish([0, 2])
  expect verdict_on([ring(35), ring(34), ring(68)], wave: 4) == :finished
}

test "a doubt comes before polishing and before finishing" {
  other = ring(each(0, 500))
  expect verdict_on([other, Ring { ..ring(0), measured: none }]) == :measure_again([1])
  expect verdict_on([ring(0, spread: 0.26), other, ring(0, spread: 0.25)]) == :measure_again([0])
}
