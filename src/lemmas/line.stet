part of line

spec fn sign_of(n: Int) -> Int {
  if n < 0 { -1 } else if n == 0 { 0 } else { 1 }
}

// The sign of rise * x + base.
spec fn sign_at(rise: Int, base: Int, x: Ratio) -> Int { sign_of(rise * x.top + base * x.bottom) }

spec fn rise_difference(a: Line, b: Line) -> Int {
  a.rise.value() * b.scale.value() - b.rise.value() * a.scale.value()
}

spec fn base_difference(a: Line, b: Line) -> Int {
  a.base.value() * b.scale.value() - b.base.value() * a.scale.value()
}

proof fn scaling_keeps_sign(n: Int, factor: Int) {
  require factor > 0
  claim sign_of(n * factor) == sign_of(n)
}

// Two lines are in the order that the sign of their difference gives.
proof fn order_is_sign_of_difference(a: Line, b: Line, x: Ratio) {
  claim a.value(x).order(b.value(x)) == sign_at(rise_difference(a, b), base_difference(a, b), x)

  difference = rise_difference(a, b) * x.top + base_difference(a, b) * x.bottom
  scaling_keeps_sign(difference, x.bottom)
}

// A line's sign follows its slope, from one number to one that's no lower.
proof fn sign_follows_rise(rise: Int, base: Int, low: Ratio, high: Ratio) {
  require not high.is_below(low)
  claim if rise == 0 or low.equals(high) {
    sign_at(rise, base, low) == sign_at(rise, base, high)
  } else if rise > 0 {
    sign_at(rise, base, low) == -1 or sign_at(rise, base, high) == 1
  } else {
    sign_at(rise, base, low) == 1 or sign_at(rise, base, high) == -1
  }
}

spec fn is_settled(at_start: Int, inside: Int, at_end: Int, span: Span) -> Bool {
  if at_start == 0 and span.start.side == :above { return inside == at_end }
  if at_start == at_end or (at_end == 0 and span.end.side == :below) { return inside == at_start }
  true
}

// Two lines cross at most once, so their order at a span's ends settles it in between.
proof fn ends_settle_order(a: Line, b: Line, span: Span, x: Ratio) {
  require span.has(x)
  claim is_settled(
    a.value(span.start.at.value()).order(b.value(span.start.at.value())),
    a.value(x).order(b.value(x)),
    a.value(span.end.at.value()).order(b.value(span.end.at.value())),
    span,
  )

  order_is_sign_of_difference(a, b, span.start.at.value())
  order_is_sign_of_difference(a, b, x)
  order_is_sign_of_difference(a, b, span.end.at.value())
  sign_follows_rise(rise_difference(a, b), base_difference(a, b), span.start.at.value(), x)
  sign_follows_rise(rise_difference(a, b), base_difference(a, b), x, span.end.at.value())
}

proof fn order_follows_rise(line: Line, a: Ratio, b: Ratio) {
  require line.rise.value() != 0
  claim line.value(a).is_below(line.value(b))
    == if line.falls() { b.is_below(a) } else { a.is_below(b) }

  distance = a.top * b.bottom - b.top * a.bottom
  scaling_keeps_sign(line.rise.value() * distance, line.scale.value())
}
