import ./helpers { line, number }

test "a line gives exact amounts" {
  taper = line("-1/3", "100")
  expect taper.at(number("100")) == number("200/3")
  expect taper.slope() == number("-1/3") and taper.intercept() == number("100")
}

test "a line is the same however it was made" {
  expect line("1/6", "1/4").plus(line("1/3", "1/4")) == line("1", "1").times(number("0.5"))
  expect line("1/7", "3").times(number("0")) == Line.level(number("0"))
}

test "two lines have no order over a span in which they meet" {
  (rising, level) = (line("1", "0"), line("0", "10"))
  (five, ten, twenty) = (number("5"), number("10"), number("20"))
  expect rising.order_over(level, Span.between(five, twenty)) is none
  expect rising.order_over(level, Span.through(five, ten)) is none
  expect rising.order_over(level, Span.through(ten, twenty)) is none

  expect rising.order_over(level, Span.between(five, ten)) == -1
  expect rising.order_over(level, Span.through(ten, ten)) == 0
  expect rising.order_over(level, Span.between(ten, twenty)) == 1
}
