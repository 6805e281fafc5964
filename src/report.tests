import random
import ./helpers { curved }
import ./terrain { Height, Profile }

expect [0, -1, 5, -64, 14_194].map(two_places) == ["0.00", "-0.01", "0.05", "-0.64", "141.94"]

expect heights([]) == "none"

expect heights([Run { first: 3, last: 3 }, Run { first: 7, last: 8 }, Run { first: 40, last: 300 }])
  == "3, 7-8, 40-300 m"

// The crest is a centimetre under the line of sight, so v is -0.0006.
test "a parameter that rounds to zero has no sign" {
  site = Site(Profile([0, 999, 0], 1000), 1000, 299.792458, 2)
  expect text(site, Budget {}, [Receiver { distance: 2000, height: 1000 }]).lines()[1]
    == "  edge at 1000 m: level 1, v 0.00, 6.03 dB"
}

// Reads a line of masts back, as a planner would.
fn listed(report: Str, label: Str) -> List<Int> {
  line = report.cut_text("{label} masts: ").1?.cut('\n').0 else panic("the line is missing")
  if line == "none" { return [] }
  line.trim_suffix(" m").split(',').list().flat_map(part => {
    ends = part.trim().split('-').map(end => end.to_int() else panic("{end} isn't a height"))
    List.filled_by(ends[ends.size - 1] - ends[0] + 1, i => ends[0] + i)
  })
}

test "a mast is listed just when a new site or receiver at that height has the need" {
  var rng = random.new(each(0..30))
  flat = Profile(List.filled_by(3 + rng.below(9), _ => Height(rng.below(15_000))), 700)
  profile = each(flat, curved(flat, 10))
  receivers = List.filled_by(1 + rng.below(3), _ => {
    Receiver { distance: 1 + rng.below(profile.length_in_metres()), height: rng.below(9000) }
  })

  (frequency, depth) = (F64(100 + rng.below(2000)), 1 + rng.below(3))
  site = Site(profile, rng.below(5000), frequency, depth)
  budget = Budget { power: rng.below(2001) - 1000, need: 1500 + rng.below(4000) }
  report = text(site, budget, receivers)
  all_heights = List.filled_by(301, height => height)
  expect listed(report, "receiver") == all_heights.filter(height => {
    has_need(site, budget, Receiver { ..receivers[0], height: 100 * height })
  })

  expect listed(report, "transmitter") == all_heights.filter(height => {
    again = Site(profile, 100 * height, frequency, depth)
    receivers.all(receiver => has_need(again, budget, receiver))
  })
}

// Goes by the field that's printed when no need is given.
fn has_need(site: Site, budget: Budget, receiver: Receiver) -> Bool {
  report = text(site, Budget { power: budget.power }, [receiver])
  field = report.cut_text("field ").1?.cut(' ').0 else panic("the report has a field")
  TwoPlaces.read(field) is some(number) and budget.need is some(need) and number.units >= need
}
