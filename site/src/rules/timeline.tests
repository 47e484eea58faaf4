import ./fixtures { ring_of, roster_of, shift_on }

test "a lane counts the shifts that other rings bring, and not those that they take away" {
  roster = roster_of([
    shift_on("Ann", 1),
    shift_on("Bo", 5),
    shift_on("Ann", 5, from: 22, to: 30),
    shift_on("Cy", 7),
  ])

  (ring, other) = (ring_of([1, 2]), ring_of([3, 4]))
  alone = timeline_of(roster, [ring], ring)
  expect (alone.first_day, alone.day_count) == (0, 7)
  expect alone.lanes.map(lane => lane.shortest_rest) == [some(120), none]
  expect alone.lanes[0].bars.map(bar => bar.kind) == [:given, :too_close, :received]

  together = timeline_of(roster, [ring, other], ring)
  expect together.lanes[0].shortest_rest == 36 * 60
  expect together.lanes[0].bars.map(bar => Int(bar.id)) == [1, 4, 2]
}
