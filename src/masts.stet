// The masts on which a link works. A taller one isn't always better, so every height is tried.
import ./deygout { Mast, Site }
import ./link { Budget, Link, Receiver }

const tallest = 300  // metres

fn serves(site: Site, budget: Budget, receiver: Receiver) -> Bool {
  require receiver.is_on(site.profile)

  budget.accepts(Link.to(site, budget, receiver.point(site.profile)).field)
}

fn serves_all(site: Site, budget: Budget, receivers: [Receiver]) -> Bool {
  require receivers.all(receiver => receiver.is_on(site.profile))

  claim result == every receiver in receivers { serves(site, budget, receiver) }

  receivers.all(receiver => serves(site, budget, receiver))
}

// Whole metres, with both ends included.
pub data Run { first: Int, last: Int }

// The runs of heights that work, lowest first.
fn runs_where(works: pure fn(Mast) -> Bool) -> List<Run> {
  claim are_tidy(result)
  claim every metres in 0..=300 { lists(result, metres) == works(100 * metres) }

  var runs = List<Run>()
  for height in 0..tallest + 1 {
    invariant are_tidy(runs) and every run in runs { run.last < height }
    invariant every metres in 0..height { lists(runs, metres) == works(100 * metres) }

    if not works(100 * height) { continue }
    if edit runs.last() is some(run) and run.last == height - 1 {
      run.last = height
    } else {
      runs.push(Run { first: height, last: height })
    }
  }

  runs
}

pub fn for_receiver(site: Site, budget: Budget, receiver: Receiver) -> List<Run> {
  require receiver.is_on(site.profile)

  claim are_tidy(result)
  claim every metres in 0..=300 {
    lists(result, metres)
      == serves(site, budget, Receiver { distance: receiver.distance, height: 100 * metres })
  }

  runs_where(height => serves(site, budget, Receiver { ..receiver, height }))
}

pub fn for_transmitter(site: Site, budget: Budget, receivers: [Receiver]) -> List<Run> {
  require receivers.all(receiver => receiver.is_on(site.profile))

  // It's what a site that's made afresh with that mast would give.
  claim are_tidy(result)
  claim every metres in 0..=300 {
    if Site(site.profile, 100 * metres, site.frequency, site.depth) returns afresh {
      lists(result, metres) == serves_all(afresh, budget, receivers)
    }
  }

  runs_where(mast => serves_all(site.with_mast(mast), budget, receivers))
}

spec fn lists(runs: [Run], metres: Int) -> Bool {
  any run in runs { run.first <= metres <= run.last }
}

// They're in order, and no two could be joined.
spec fn are_tidy(runs: [Run]) -> Bool {
  every run in runs { 0 <= run.first <= run.last <= 300 }
    and every i in 1..runs.size { runs[i - 1].last + 1 < runs[i].first }
}
