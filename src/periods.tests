import time

fn span(from: Int, to: Int) -> Period {
  Period { from: Moment.from_seconds(from), to: Moment.from_seconds(to) }
}

expect subtract(span(0, 9), [span(5, 7), span(1, 3), span(2, 4)])
  == [span(0, 1), span(4, 5), span(7, 9)]

expect subtract(span(3, 5), [span(0, 3), span(5, 9)]) == [span(3, 5)]
expect merge(span(1, 8), [span(6, 9), span(2, 4), span(0, 2)]) == [span(1, 4), span(6, 8)]
expect first_within(span(2, 8), [span(6, 9), span(0, 2), span(4, 5)]) == Moment.from_seconds(4)
expect time.parse("9999-12-31T23:59:59.999999Z") is some(last) and last < end_of_time
