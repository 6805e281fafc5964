import ./terrain { Profile }

expect [0, -1, 5, -64, 14_194].map(two_places) == ["0.00", "-0.01", "0.05", "-0.64", "141.94"]

// The crest is a centimetre under the line of sight, so v is -0.0006.
test "a parameter that rounds to zero has no sign" {
  site = Site(Profile([0, 999, 0], 1000), 1000, 299.792458, 2)
  expect text(site, Budget {}, [Receiver { distance: 2000, height: 1000 }]).lines()[1]
    == "  edge at 1000 m: level 1, v 0.00, 6.03 dB"
}
