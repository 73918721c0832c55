fn corner(x: F64, y: F64, radius: F64 = 0) -> Corner { Corner { spot: vec2(x, y), radius } }

fn is_at_distance(outline: Outline, distance: F64, start: Spot, end: Spot) -> Bool {
  outline.comes_within(distance + 0.0001, start, end)
    and not outline.comes_within(distance - 0.0001, start, end)
}

test "two half circles make a circle, whichever way they run" {
  radius = each(50.0, -50.0, 49.99)
  circle = Outline([corner(-50, 0, radius), corner(50, 0, radius)])
  expect circle.encloses(each(vec2(0.0, 0.0), vec2(20.0, 0.0), vec2(0.0, 49.0), vec2(35.0, -35.0)))
  expect not circle.encloses(each(vec2(51.0, 0.0), vec2(36.0, 36.0)))
  expect is_at_distance(circle, 50, vec2(0.0, 0.0), vec2(0.0, 0.0))
  expect is_at_distance(circle, 10, vec2(-99.0, 60.0), vec2(99.0, 60.0))
  expect is_at_distance(circle, 0, vec2(-99.0, 30.0), vec2(99.0, 30.0))
}

test "a radius more than 0.02 mm over half its chord is taken as written" {
  (radius, rise) = each((50.02, 50.0), (50.020001, 48.6056))
  lens = Outline([corner(-50, 0, radius), corner(50, 0, radius)])
  expect is_at_distance(lens, 60 - rise, vec2(0.0, 60.0), vec2(0.0, 60.0))
}

test "a positive radius bulges to the right of its chord, and a negative one to the left" {
  rounded = Outline([corner(0, 0), corner(100, 0, 100), corner(0, 100)])
  hollowed = Outline([corner(0, 0), corner(100, 0, -100), corner(0, 100)])
  expect rounded.encloses(vec2(70.0, 70.0)) and not rounded.encloses(vec2(71.0, 71.0))
  expect hollowed.encloses(vec2(29.0, 29.0)) and not hollowed.encloses(vec2(30.0, 30.0))
}

// A small grid makes shared corners, parallel lines and half circles common.
type Grid = Int where -4 <= it <= 4
data GridSpot { x: Grid, y: Grid }

fn GridSpot.spot(self) -> Spot { vec2(F64(@x), F64(@y)) }

// The model walks the outline in tiny straight steps. It finds an arc by its heading and its
// curvature, and never works out a center.
fn walked(corners: [Corner]) -> List<Spot> {
  steps = 200
  var spots = List<Spot>()
  for index, from in corners {
    chord = corners[(index + 1) % corners.size].spot - from.spot
    half_angle = if from.radius == 0 {
      0.0
    } else {
      (chord.length() / 2 / from.radius).clamp(-1, 1).asin()
    }

    for step in 0..steps {
      part = F64(step) / F64(steps)
      scale = if half_angle == 0 { part } else { (half_angle * part).sin() / half_angle.sin() }
      heading = chord.y.atan2(chord.x) - half_angle * (1 - part)
      spots.push(from.spot + vec2(heading.cos(), heading.sin()) * (chord.length() * scale))
    }
  }

  spots
}

fn winding_by_ray(spots: [Spot], at: Spot) -> Int {
  var winding = 0
  for index, a in spots {
    b = spots[(index + 1) % spots.size]
    if (a.y > at.y) != (b.y > at.y) and a.x + (at.y - a.y) / (b.y - a.y) * (b.x - a.x) > at.x {
      winding += if b.y > a.y { 1 } else { -1 }
    }
  }

  winding
}

fn distance_by_steps(spots: [Spot], start: Spot, end: Spot) -> F64 {
  var least = F64.infinity()
  for step in 0..=100 {
    on_path = start.mix(end, F64(step) / 100)
    for spot in spots { least = min(least, (spot - on_path).length_squared()) }
  }

  least.sqrt()
}

test "an outline agrees with a walk along it" (
  shape: [(GridSpot, Grid); 4],
  start: GridSpot,
  end: GridSpot,
) {
  corners = shape.map(((at, radius)) => Corner { spot: at.spot(), radius: F64(radius) * 1.5 })
  outline = Outline(corners)
  spots = walked(corners)

  // The steps are at most 0.12 long on the path, and 0.09 on the outline.
  for to in [start.spot(), end.spot()] {
    distance = distance_by_steps(spots, start.spot(), to)
    expect outline.comes_within(distance + 0.0001, start.spot(), to)
    expect not outline.comes_within(distance - 0.11, start.spot(), to)
  }

  if not outline.comes_within(0.01, start.spot(), start.spot()) {
    expect outline.encloses(start.spot()) == (winding_by_ray(spots, start.spot()) != 0)
  }
}

test "two outlines are as far apart as walks along them" (shapes: [[(GridSpot, Grid); 2]; 2]) {
  corners = shapes.map(shape => {
    shape.map(((at, radius)) => Corner { spot: at.spot(), radius: F64(radius) * 1.5 })
  })

  var least = F64.infinity()
  facing = walked(corners[1])
  for spot in walked(corners[0]) {
    for other in facing { least = min(least, (spot - other).length_squared()) }
  }

  // The steps are at most 0.09 long.
  expect Outline(corners[0]).comes_near(least.sqrt() + 0.0001, Outline(corners[1]))
  expect not Outline(corners[0]).comes_near(least.sqrt() - 0.09, Outline(corners[1]))
}

test "two sides are as far apart as walks along them, and their boxes hide no meeting" (
  sides: [(GridSpot, Grid, GridSpot); 2],
) {
  corners = sides.map(((from, radius, to)) => {
    [Corner { spot: from.spot(), radius: F64(radius) * 1.5 }, Corner { spot: to.spot() }]
  })

  // The walk's first 200 steps take it along the side.
  var least = F64.infinity()
  facing = walked(corners[1])
  for spot in walked(corners[0])[..=200] {
    for other in facing[..=200] { least = min(least, (spot - other).length_squared()) }
  }

  boxed = corners.map(ends => BoxedSide(ends[0], ends[1].spot))
  expect boxed[0].is_within(least.sqrt() + 0.0001, boxed[1])
  expect not boxed[0].is_within(least.sqrt() - 0.09, boxed[1])
}

test "two arcs can cross or touch far from their ends" {
  circle = Outline([corner(0, -50, 50), corner(0, 50, 50)])
  (x, gap) = each((90.0, 0.0), (100.0, 0.0), (110.0, 10.0), (-110.0, 10.0))
  other = Outline([corner(x, -50, 50), corner(x, 50, 50)])
  expect circle.comes_near(gap + 0.0001, other) and not circle.comes_near(gap - 0.0001, other)
}

test "a level line meets an outline just where a walk along it does" (
  shape: [(GridSpot, Grid); 4],
  level: Grid,
  is_between: Bool,
) {
  corners = shape.map(((at, radius)) => Corner { spot: at.spot(), radius: F64(radius) * 1.5 })
  (outline, spots) = (Outline(corners), walked(corners))
  y = F64(level) + if is_between { 0.5 } else { 0 }
  crossings = outline.crossings(y)
  for x in crossings { expect outline.comes_within(0.0001, vec2(x, y), vec2(x, y)) }

  // The steps are at most 0.09 long.
  for index, spot in spots {
    next = spots[(index + 1) % spots.size]
    if min(spot.y, next.y) < y - 0.000001 and max(spot.y, next.y) >= y {
      expect crossings.any(x => (x - spot.x).abs() <= 0.09)
    }
  }
}

test "a level line may just touch a corner or an arc" {
  y = each(0.1, 0.3, 388.15)
  shape = Outline([corner(0, y + 50, 50), corner(100, y + 50), corner(200, y), corner(200, y + 99)])
  expect shape.crossings(y).sorted().map(x => x.round()).filter(x => x != 200) == [50.0]
  expect shape.crossings(y).has(200) and shape.crossings(y - 0.000001) == []
}
