// The geometry behind `border_is_clear`.
part of shape

proof fn product_grows(a: Int, b: Int, big_a: Int, big_b: Int) {
  require 0 <= a <= big_a and 0 <= b <= big_b
  claim a * b <= big_a * big_b
}

proof fn root_grows(small: Int, large: Int) {
  require large >= 0 and small * small <= large * large
  claim small <= large
}

proof fn nearer(x: Int, y: Int, far_x: Int, far_y: Int) {
  require 0 <= x <= far_x and 0 <= y <= far_y
  claim x * x + y * y <= far_x * far_x + far_y * far_y
}

// Two steps take you no further than their lengths together.
proof fn triangle(a: Int, b: Int, first: Int, c: Int, d: Int, second: Int) {
  require a * a + b * b <= first * first and c * c + d * d <= second * second
  require first >= 0 and second >= 0
  claim (a + c) * (a + c) + (b + d) * (b + d) <= (first + second) * (first + second)

  along = a * c + b * d
  across = a * d - b * c

  // This is Lagrange's identity, which limits the cross term.
  prove along * along + across * across == (a * a + b * b) * (c * c + d * d)
  product_grows(a * a + b * b, c * c + d * d, first * first, second * second)
  prove along * along <= (first * second) * (first * second)
  root_grows(along, first * second)
}

// Taking `cut` off both of a step's sides takes at least that much off its length.
proof fn shortened(right: Int, down: Int, rest: Int, cut: Int) {
  require right >= 0 and down >= 0 and rest >= 0 and cut >= 0
  require right * right + down * down <= (rest + cut) * (rest + cut)

  spec x = max(right - cut, 0)
  spec y = max(down - cut, 0)
  claim x * x + y * y <= rest * rest
}
