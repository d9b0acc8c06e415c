import ./notebook { Digits, Reading }

pub fn short_readings(all_digits: [Digits]) -> List<Reading> {
  all_digits.map(digits => Reading { digits })
}

pub fn last_line(text: Str) -> Text { text.lines().last() else panic("a section has lines") }
