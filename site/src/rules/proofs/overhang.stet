// The lemma about a footprint and the cake's edge.
part of overhang

// The core's furthest corner is one of its points, and none of the others is further out.
proof fn corner_decides(outline: Footprint, cake: Cake) {
  spec right = outline.center.x.abs() + outline.half_width
  spec front = outline.center.y.abs() + outline.half_depth
  claim fits(outline, cake) == disc_fits(cake, right, front, outline.radius)

  if fits(outline, cake) {
    x = if outline.center.x < 0 { -right } else { right }
    y = if outline.center.y < 0 { -front } else { front }
    prove disc_fits(cake, x, y, outline.radius)
  }

  prove every x: Int, y: Int {
    if x.abs() <= right and y.abs() <= front { x * x + y * y <= right * right + front * front }
  }
}
