test "up to 275 nm, N is rounded down" {
  expect text(7) == "1/39.2 wave"
  expect text(55) == "1/5.0 wave"
  expect text(69) == "1/3.9 wave"
  expect text(each(251, 275)) == "1/1.0 wave"
}

test "a peak of 0 nm is rated as 1 nm is" { expect text(each(0, 1)) == "1/275.0 wave" }

test "above 275 nm, N is rounded up" {
  expect text(each(276, 302)) == "1.1 waves"
  expect text(550) == "2.0 waves"
  expect text(551) == "2.1 waves"
  expect text(Int.max_value()) == "33539534679471912.1 waves"
}

test "a rating that's read back is no better than its nanometers, and within a tenth of them" {
  for peak in 1..=3000 {
    (number, unit) = text(peak).cut(' ')
    n = number.trim_prefix("1/").to_float() else panic("a rating has a number")
    if peak <= 275 {
      expect number.starts_with("1/") and unit == "wave"
      expect 275.0 / (n + 0.1) + 1e-9 < F64(peak) <= 275.0 / n + 1e-9
    } else {
      expect not number.starts_with("1/") and unit == "waves"
      expect 275.0 * (n - 0.1) + 1e-9 < F64(peak) <= 275.0 * n + 1e-9
    }
  }
}
