// A climate allowance, which adds a percentage to each row of the rainfall table.
import ./units { Minutes }

pub type Percent = Int where 0 <= it <= 200

// It covers the durations up to and including `longest` that no earlier band does.
pub data Band { longest: Minutes, percent: Percent }

pub data Uplift { bands: List<Band> }
  where bands.size > 0, every i in 1..bands.size { bands[i - 1].longest < bands[i].longest }

Uplift is Shown {
  fn text(self) -> Text {
    @bands.map(band => "{band.longest}:{band.percent}").join(",")
  }
}

Uplift is FromText {
  misfit = "must be pairs such as 60:40,1440:20, with whole minutes that rise, from 1 to 527040, and whole percents from 0 to 200"

  fn read(text: Str) -> Uplift? {
    var bands = List<Band>()
    for pair in text.split(',') {
      band = try read_band(pair)
      if bands.last() is some(before) and band.longest <= before.longest { return none }
      bands.push(band)
    }

    Uplift { bands }
  }
}

fn read_band(pair: Str) -> Band? {
  (minutes, some(percent)) = pair.cut(':') else return none
  Band {
    longest: try Minutes.of(try minutes.parse_digits(10)),
    percent: try Percent.of(try percent.parse_digits(10)),
  }
}

// The line that tells one scenario from another.
pub fn Uplift.summary(self) -> Text {
  "Uplift: {@bands.map(band => "{band.percent}% up to {band.longest} min").join(", ")}"
}
