fn joint(id: Str, parent_id: Text?) -> Joint { Joint { id, parent_id } }

test "each tip gets the same share of the circle, inside its parent's" {
  // There are four tips and two gaps, so each is 60 degrees.
  placed = limbs([
    joint("A", none),
    joint("B", none),
    joint("a1", "A"),
    joint("a2", "A"),
    joint("x", "a2"),
    joint("y", "a2"),
  ])

  expect placed.map(it => (it.start, it.end, it.parent_angle)) == [
    (30.0, 210.0, 120.0), (270.0, 330.0, 300.0), (30.0, 90.0, 120.0), (90.0, 210.0, 120.0),
    (90.0, 150.0, 150.0), (150.0, 210.0, 150.0),
  ]
  expect placed[1].path(1).ends_with("-225.2 -130.0")
}

expect limbs([]).is_empty()
