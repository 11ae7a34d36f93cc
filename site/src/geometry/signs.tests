import ./river { Frame }

fn corners(sign: Sign) -> (Point, Point) {
  half = Point { x: sign.width, y: sign.height } * 0.5
  (sign.at - half, sign.at + half)
}

test "on every course, each sign is in the picture and none overlaps another" {
  (frame, gates) = (each(Frame.all), each(1..=30))
  river = River.meandering(frame, gates + 1)
  boards = List.filled_by(gates, i => board(river, i + 1, bank_for(river, i + 1)))
  boxes = (boards + [banner(river, 0), banner(river, gates + 1)]).map(corners)
  for i, (from, to) in boxes {
    expect from.x > 0.0 and from.y > 0.0 and to.x < frame.width and to.y < frame.height
    for (start, end) in boxes[..i] {
      expect to.x < start.x or end.x < from.x or to.y < start.y or end.y < from.y
    }
  }
}
