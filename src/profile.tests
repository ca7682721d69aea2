test "what weakens every signal alike drops out, and so does a stray reading" {
  expect slices([
    Location { bearing: 11, strengths: [-60.0, -70.0] },
    Location { bearing: 13, strengths: [-95.0, -105.0] },
    Location { bearing: 19, strengths: [-99.0, -65.0] },
  ]) == [Slice { bearing: 13.0, location_count: 3, levels: [0.0, -10.0] }]
}

test "a signal that's usually missing has no level" {
  expect slices([
    Location { bearing: 359, strengths: [-60.0, none] },
    Location { bearing: 355, strengths: [-60.0, none] },
    Location { bearing: 350, strengths: [-60.0, -61.0] },
    Location { bearing: 0, strengths: [-64.0, -60.0] },
  ])
    == [
      Slice { bearing: 0.0, location_count: 1, levels: [-4.0, 0.0] },
      Slice { bearing: 355.0, location_count: 3, levels: [0.0, none] },
    ]
}

test "a slice in which no signal is usually heard is left out" {
  expect slices([
    Location { bearing: 1, strengths: [-60.0, none] },
    Location { bearing: 2, strengths: [none, -60.0] },
  ]) == []
}
