// Measures from a hole's track: the spot, line or filled rectangle that the drill's center covers.
import ./faces { Plate }
import ./holes { Extent, Hole }
import ./numbers { Hundredths }
import ./outline { Circle, Corner, Outline, Spot, float_noise, spot_of }

pub type Track {
  pub readonly plate: Plate,
  pub readonly drill_radius: F64,
  pub readonly start: Spot,
  pub readonly outline: Outline,
}

pub fn Track.new(hole: Hole) -> Track {
  claim result.plate == hole.at.face.plate

  corners = hole.centers().map(center => Corner { spot: spot_of(center.x, center.y) })
  Track {
    plate: hole.at.face.plate,
    drill_radius: F64(hole.diameter) / 2,
    start: corners[0].spot,
    outline: Outline(corners),
  }
}

// Halves go up, even those that floating point has left a hair short.
fn rounded(distance: F64) -> Hundredths {
  count =
    ((distance + float_noise) * 100).round().to_int() else panic("a distance between Numbers fits")
  Hundredths.units(count)
}

// A track that's to be compared with many others, and the box that holds it.
pub type BoxedTrack { track: Track, extent: Extent }

pub fn BoxedTrack.new(hole: Hole) -> BoxedTrack {
  BoxedTrack { track: Track(hole), extent: hole.extent() }
}

// The distance to the other track, if it's less than `limit`.
pub fn BoxedTrack.distance_under(self, limit: Hundredths, other: BoxedTrack) -> Hundredths? {
  claim if result is some(distance) { distance < limit }

  // Nearly all pairs are settled here, with no geometry.
  (a, b, far) = (@extent, other.extent, limit.units * 10_000)
  if max(a.left - b.right, b.left - a.right).units >= far { return none }
  if max(a.bottom - b.top, b.bottom - a.top).units >= far { return none }

  (own, theirs) = (@track.outline, other.track.outline)
  is_nested = own.encloses(other.track.start) or theirs.encloses(@track.start)
  distance: Hundredths = if is_nested { 0 } else { rounded(own.distance_to(theirs)) }
  if distance < limit { distance } else { none }
}

// To the nearest of the outline and the circles.
pub fn Track.distance_to(self, outline: Outline, circles: [Circle]) -> Hundredths {
  var least = outline.distance_to(@outline)
  for circle in circles { least = min(least, @outline.gap_to(circle)) }
  rounded(least)
}

// Whether anything within `reach` of the track is inside the circle.
pub fn Track.reaches_into(self, reach: F64, circle: Circle) -> Bool {
  @outline.gap_to(circle) < reach - float_noise
}

// How far along x it is from a track's extent to where the outline meets the level line at `y`, if
// it does.
pub fn distance_along(extent: Extent, y: F64, outline: Outline) -> Hundredths? {
  (left, right) = (F64(extent.left), F64(extent.right))
  rounded(try outline.crossings(y).map(x => (x - x.clamp(left, right)).abs()).min())
}
