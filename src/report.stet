// The link report's text.
import ./deygout { Edge, Site }
import ./hundredths
import ./link { Budget, Link, Receiver }
import ./masts { Run }

type TwoPlaces = Decimal(2)

// It starts from a whole number, so it's never -0.00.
fn two_places(count: Int) -> Text { TwoPlaces.units(count).text() }

fn edge_line(site: Site, edge: Edge) -> Text {
  distance = edge.point.x / site.profile.stride * site.profile.spacing
  v = two_places(hundredths.of(site.fresnel_parameter(edge.ray, edge.point)))
  "  edge at {distance} m: level {edge.level}, v {v}, {two_places(edge.loss)} dB\n"
}

fn heights(runs: [Run]) -> Text {
  if runs.is_empty() { return "none" }
  parts =
    runs.map(run => if run.first == run.last { "{run.first}" } else { "{run.first}-{run.last}" })
  "{parts.join(", ")} m"
}

fn receiver_lines(site: Site, budget: Budget, receiver: Receiver) -> Text {
  Link { edges, diffraction, path_loss, field } =
    Link.to(site, budget, receiver.point(site.profile))
  var lines = "receiver at {receiver.distance} m, {two_places(receiver.height)} m up\n"
  for edge in edges { lines.add(edge_line(site, edge)) }
  lines.add("  diffraction {two_places(diffraction)} dB, path loss {two_places(path_loss)} dB, ")
  lines.add("field {two_places(field)} dBuV/m\n")
  need = budget.need else return lines
  verdict = if budget.accepts(field) { "served" } else { "not served" }
  lines.add("  margin {two_places(field - need)} dB, {verdict}\n")
  lines.add("  receiver masts: {heights(masts.for_receiver(site, budget, receiver))}\n")
  lines
}

pub fn text(site: Site, budget: Budget, receivers: [Receiver]) -> Text {
  require receivers.all(receiver => receiver.is_on(site.profile))

  lines = receivers.map(receiver => receiver_lines(site, budget, receiver)).join("")
  if budget.need is none { return lines }
  "{lines}transmitter masts: {heights(masts.for_transmitter(site, budget, receivers))}\n"
}
