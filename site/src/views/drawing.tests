import test_tabs { BrowserTab, css }

pub fn read_pair(text: Str) -> Vector {
  (x, some(y)) = text.cut(',') else panic("a point has no comma")
  Vector { x: x.to_float() else panic("x isn't a number"), y: y.to_float() else panic("nor is y") }
}

// The corners of the polygon or polyline that a selector picks out.
pub fn drawn_points(tab: BrowserTab, selector: Str) -> List<Vector> {
  text = tab.attribute(css(selector), "points") else panic("it has no points")
  text.split(' ').list().map(read_pair)
}

expect points([in_hall(Vector { x: 1.0, y: 2.0 }), Vector { x: -0.25 }]) == "100.0,500.0 -0.3,0.0"
expect steps_between(3, 12) == [3, 7, 11, 12] and steps_between(5, 5) == [5]
