import ./positions { Position }

fn span(start: Position, end: Position) -> Piece { Piece { timeline: 1, start, end } }

expect overlaps(span(0, 5), [span(4, 9)])
expect not overlaps(span(0, 5), [span(5, 9), Piece { timeline: 2, start: 0, end: 5 }])

expect subtract(span(0, 9), []) == [span(0, 9)]
expect subtract(span(2, 7), [span(0, 9)]).is_empty()
expect subtract(span(0, 9), [span(7, 12), span(1, 5), span(2, 3)]) == [span(0, 1), span(5, 7)]

expect merge(span(0, 9), [span(3, 5), span(7, 8), span(1, 3)]) == [span(1, 5), span(7, 8)]
