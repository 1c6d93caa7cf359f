import ./rules/founding

expect [0, 31, 58, 59, 364].map(day => date(day)).join(", ")
  == "January 1, February 1, February 28, March 1, December 31"

expect [365, 719, 720, 790].map(clock).join(", ") == "6:05 am, 11:59 am, 12:00 pm, 1:10 pm"
expect [0, 59, 125].map(sunshine).join(", ") == "no sun, 59 min of sun, 2 h 5 min of sun"
expect percent(7) == "0.7%" and percent(1000) == "100.0%"

// A tree that's short of the roof is never rounded up to it.
expect length(2399) == "23.9 m"
expect [7, 400, 403, 2399].map(exact_length).join(", ") == "0.07 m, 4.00 m, 4.03 m, 23.99 m"

expect what_if(2, 2) == "Left alone, it would have gone the same way."
expect what_if(2, none) == "Left alone, it would have gone to the neighbors."

// A tie goes to the earlier plant, which README.md calls the name that's first in the alphabet.
expect names == names.sorted()

expect headline(:reached_roof, [0, 1, 11], []) == "Ada, Bo and Luz reached the roof."

expect [0.0, 11.2, 11.3, 67.0, 180.0, 290.0, 348.7, 348.8].map(it => compass_point(it.to_radians()))
  == [
    "north", "north", "north-northeast", "east-northeast", "south", "west-northwest",
    "north-northwest", "north",
  ]

test "in every gap, the neighbors run clockwise from north, and no two share a name" {
  for gap in 1..=9999 {
    points =
      founding.neighbors(gap).filter_map(it => compass_points.find(compass_point(it.bearing)))
    for index in 1..11 { expect points[index - 1] < points[index] }
  }
}
