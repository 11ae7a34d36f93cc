test "both poles of every gate are in the picture" {
  (frame, legs) = (each(Frame.wide, Frame.tall), each(2, 13, 31))
  river = River.meandering(frame, legs)
  for gate in 0..=legs {
    for bank in [-0.5, 0.5] {
      pole = river.at_gate(gate, across: bank).at
      expect 0.0 < pole.x < frame.width and 0.0 < pole.y < frame.height
    }
  }
}
