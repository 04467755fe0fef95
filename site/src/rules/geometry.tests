expect Point(3, 4).unit() == Point(0.6, 0.8)
expect Point(0, 0).unit() == Point(0, 0)
expect Point(1, 0).across() == Point(0, 1)

expect Point(2, 7).share_along(Point(0, 0), Point(8, 0)) == 0.25
expect Point(20, 7).share_along(Point(0, 0), Point(8, 0)) == 1.0
expect Point(2, 7).share_along(Point(1, 1), Point(1, 1)) == 0.0

expect Point(0, 0).distance_to_any([Point(9, 9), Point(3, 4), Point(0, 6)]) == 5.0
expect distances_along([Point(0, 0), Point(3, 4), Point(3, 6)]) == [0.0, 5.0, 7.0]
expect length_of([]) == 0.0

expect steps_between(Point(0, 0), Point(8, 0), 5.0) == [Point(4, 0), Point(8, 0)]
expect steps_between(Point(1, 1), Point(1, 1), 5.0) == [Point(1, 1)]

// In floats, 1.1 + (0.1 - 1.1) isn't 0.1.
expect steps_between(Point(1.1, 0), Point(0.1, 0), 5.0) == [Point(0.1, 0)]
