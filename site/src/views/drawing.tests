expect points([in_hall(Vector { x: 1.0, y: 2.0 }), Vector { x: -0.25 }]) == "100.0,500.0 -0.3,0.0"
expect steps_along(Stretch { first: 3, last: 12 }) == [3, 7, 11, 12]
expect steps_along(Stretch { first: 5, last: 5 }) == [5]
