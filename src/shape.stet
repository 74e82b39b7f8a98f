// The outline of a label, or of the area for its text, in micrometers from its center. Every shape
// is a rectangle with rounded corners: a circle is a square whose corners meet.
part proofs/shape

// Ten meters is more than any printer takes, and keeps squares far from overflowing.
pub type Length = Int where 0 <= it <= 10_000_000

pub data Shape { half_width: Length, half_height: Length, radius: Length }
  where radius <= half_width and radius <= half_height

// Whether the point is inside the outline or on it. All four quarters are alike, so `x` and `y` are
// distances from the center lines.
pub spec fn Shape.contains(self, x: Int, y: Int) -> Bool {
  past_x = max(x - (@half_width - @radius), 0)
  past_y = max(y - (@half_height - @radius), 0)
  x <= @half_width and y <= @half_height and past_x * past_x + past_y * past_y <= @radius * @radius
}

pub proof fn has_no_holes(shape: Shape, x: Int, y: Int, far_x: Int, far_y: Int) {
  require x <= far_x and y <= far_y and shape.contains(far_x, far_y)
  claim shape.contains(x, y)
}

// How far the shape reaches to each side, at `y` above or below its center.
pub fn Shape.reach_at(self, y: Length) -> Length {
  require y <= @half_height
  claim @contains(result, y) and not @contains(result + 1, y)

  into_corner = max(y - (@half_height - @radius), 0)
  @half_width - @radius + (@radius * @radius - into_corner * into_corner).isqrt()
}

pub fn Shape.is_circle(self) -> Bool { @radius == @half_width == @half_height }

// The sides come in by the border's width. The corners keep their centers, until they're sharp.
pub spec fn Shape.is_inset(self, outer: Shape, border: Length) -> Bool {
  @half_width + border == outer.half_width
    and @half_height + border == outer.half_height
    and if outer.radius > border { @radius + border == outer.radius } else { @radius == 0 }
}

// From a point of the inner shape, a step of up to the border's width can't leave the outer one,
// whichever way it goes.
pub proof fn border_is_clear(
  outer: Shape,
  inner: Shape,
  border: Length,
  x: Int,
  y: Int,
  right: Size,
  down: Size,
) {
  require inner.is_inset(outer, border) and inner.contains(x, y)
  require right * right + down * down <= border * border
  claim outer.contains(x + right, y + down)

  prove right <= border and down <= border

  if outer.radius > border {
    past_x = max(x - (inner.half_width - inner.radius), 0)
    past_y = max(y - (inner.half_height - inner.radius), 0)
    triangle(past_x, past_y, inner.radius, right, down, border)
    nearer(
      max(x + right - (outer.half_width - outer.radius), 0),
      max(y + down - (outer.half_height - outer.radius), 0),
      past_x + right,
      past_y + down,
    )
  } else {
    sharp = border - outer.radius
    shortened(right, down, outer.radius, sharp)
  }
}

// What's left inside a border of that width, or none if that's nothing.
pub fn Shape.inset(self, border: Length) -> Shape? {
  claim (result is none) == (border >= min(@half_width, @half_height))
  claim if result is some(inner) { inner.is_inset(self, border) }

  if border >= @half_width or border >= @half_height { return none }
  Shape {
    half_width: @half_width - border,
    half_height: @half_height - border,
    radius: max(@radius - border, 0),
  }
}

test "a circle narrows away from its center, and a rectangle doesn't" {
  circle = Shape { half_width: 5000, half_height: 5000, radius: 5000 }
  expect [0, 3000, 4000, 5000].map(y => circle.reach_at(y)) == [5000, 4000, 3000, 0]
  expect Shape { ..circle, radius: 0 }.reach_at(5000) == 5000
  expect Shape { ..circle, radius: 1000 }.reach_at(5000) == 4000
}

test "a border shrinks the corners too" {
  card = Shape { half_width: 9000, half_height: 5000, radius: 2000 }
  expect card.inset(500) == Shape { half_width: 8500, half_height: 4500, radius: 1500 }
  expect card.inset(3000) == Shape { half_width: 6000, half_height: 2000, radius: 0 }
  expect card.inset(5000) is none
}
