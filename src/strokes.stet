// The path of a pen, in font units: thousandths of the type size, with y running up.

pub data Point { x: Int, y: Int }

pub type Segment = move(Point) | line(Point) | curve(Point, Point, Point)

pub data Bounds { left: Int, right: Int, bottom: Int, top: Int }

// A curve stays between its control points, so the bounds of these hold the whole path.
fn points(path: [Segment]) -> List<Point> {
  var found = List<Point>()
  for segment in path {
    match segment {
      :move(to) | :line(to) => found.push(to)
      :curve(first, second, to) => found.extend([first, second, to])
    }
  }

  found
}

// The box around the pen's center line. It's the origin if there are no strokes.
pub fn bounds(path: [Segment]) -> Bounds {
  all = points(path)
  xs = all.map(point => point.x)
  ys = all.map(point => point.y)
  Bounds {
    left: xs.min() else 0,
    right: xs.max() else 0,
    bottom: ys.min() else 0,
    top: ys.max() else 0,
  }
}

pub fn map_points(path: [Segment], f: fn(Point) -> Point) -> List<Segment> {
  path.map(segment => match segment {
    :move(to) => Segment.move(f(to))
    :line(to) => Segment.line(f(to))
    :curve(first, second, to) => Segment.curve(f(first), f(second), f(to))
  })
}

pub fn shifted(path: [Segment], right: Int, up: Int) -> List<Segment> {
  map_points(path, point => Point { x: point.x + right, y: point.y + up })
}

// A quarter ellipse that bends around `corner`. Its control points go 57% of the way there, a
// little more than a true ellipse's, which makes the letters' bowls fuller.
fn quarter(from: Point, corner: Point, to: Point) -> Segment {
  :curve(toward(from, corner), toward(to, corner), to)
}

fn toward(from: Point, to: Point) -> Point {
  Point { x: from.x + (to.x - from.x) * 57 / 100, y: from.y + (to.y - from.y) * 57 / 100 }
}

// A dot is a tiny ring, since one that's only as wide as the pen looks faint.
fn dot(center: Point) -> List<Segment> {
  ring = parse("M0,1 h1,0 v0,-1 h-1,0 v0,1")
  shifted(ring, center.x, center.y)
}

// Reads a path in the notation of glyphs.txt. Paths are part of the program, so a slip is a bug.
pub fn parse(notation: Str) -> List<Segment> {
  var path = List<Segment>(), pen = Point { x: 0, y: 0 }
  for command in notation.words() {
    numbers = command[1..].split(',').map(text => 10 * (text.to_int() else panic("a number")))
    to = Point { x: numbers[numbers.size - 2], y: numbers[numbers.size - 1] }
    match (command[0], numbers.size) {
      ('M', 2) => path.push(:move(to))
      ('L', 2) => path.push(:line(to))
      ('h', 2) => path.push(quarter(pen, Point { x: to.x, y: pen.y }, to))
      ('v', 2) => path.push(quarter(pen, Point { x: pen.x, y: to.y }, to))
      ('o', 2) => path.append(dot(to))
      ('C', 6) => path.push(
        :curve(Point { x: numbers[0], y: numbers[1] }, Point { x: numbers[2], y: numbers[3] }, to)
      )
      else => panic("a command that glyphs.txt describes")
    }

    pen = to
  }

  path
}

test "a quarter ellipse sets off the way that its letter says" {
  end = Point { x: 100, y: 100 }
  expect parse("M0,0 h10,10")[1] == :curve(Point { x: 57, y: 0 }, Point { x: 100, y: 43 }, end)
  expect parse("M0,0 v10,10")[1] == :curve(Point { x: 0, y: 57 }, Point { x: 43, y: 100 }, end)
}

expect bounds(parse("M1,2 L3,-4 o5,0")) == Bounds { left: 10, right: 60, bottom: -40, top: 20 }
