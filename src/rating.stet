// Quotes a peak-to-valley error in waves, as mirror makers do.
import ./verdict

// Reflection doubles a fault in the glass, so this much of it makes a whole wave.
const nm_per_wave = verdict.wavelength_nm / 2

// A rating is 1/N wave or N waves. Each holds its N in tenths.
type Rating = fraction(Int) | waves(Int)

// The rating stands for at least this many nanometers.
spec fn covers(rating: Rating, peak: Int) -> Bool {
  match rating {
    :fraction(tenths) => tenths > 0 and 275 * 10 >= peak * tenths
    :waves(tenths) => 275 * tenths >= peak * 10
  }
}

fn rate(peak: Int) -> Rating {
  // A rating never makes the mirror sound better than its nanometers do.
  claim covers(result, peak)

  // Nor is it worse than it has to be, since a tenth better would.
  claim match result {
    :fraction(tenths) => {
      peak <= 275
        and if peak > 0 { not covers(:fraction(tenths + 1), peak) } else { tenths == 2750 }
    }
    :waves(tenths) => peak > 275 and not covers(:waves(tenths - 1), peak)
  }

  if peak <= nm_per_wave { return :fraction(10 * nm_per_wave / max(peak, 1)) }
  :waves(peak.mul_div(10, nm_per_wave, :up) else panic("it's less than the peak"))
}

fn one_place(tenths: Int) -> Text { "{tenths / 10}.{tenths % 10}" }

// A number of tenths, as it's written with one decimal place.
spec fn written(tenths: Int) -> [u8] {
  signed_decimal(tenths / 10) + "." + signed_decimal(tenths % 10)
}

pub fn text(peak: Int) -> Text {
  claim match rate(peak) {
    :fraction(tenths) => result == "1/".bytes + written(tenths) + " wave"
    :waves(tenths) => result == written(tenths) + " waves"
  }

  match rate(peak) {
    :fraction(tenths) => "1/{one_place(tenths)} wave"
    :waves(tenths) => "{one_place(tenths)} waves"
  }
}
