import ../rules/duel
import ../rules/figure { Figure, without_estimates }
import ../rules/fixtures { Effort, paddled }

fn between(ours: [Int?], theirs: [Int?]) -> List<Stretch> {
  duel.stretches(without_estimates(ours), without_estimates(theirs))
}

test "the bent river passes through every lead, inside the scale" (
  ours: [Effort; 7],
  theirs: [Effort; 7],
) {
  found = between(paddled(1, ours).checkpoints(), paddled(2, theirs).checkpoints())
  chart = Chart(:wide, 7, found)
  bent = chart.river()
  expect bent.points.size == River.meandering(:wide, 7).points.size
  for stretch in found {
    at = bent.at_gate(stretch.to).at
    expect at.distance_to(Point { x: chart.x(stretch.to), y: chart.y(stretch.lead.time) }) < 0.001
    expect chart.low <= stretch.lead.time <= chart.high
  }
}

test "a lead is drawn upward, on a scale of round numbers" {
  chart = Chart(:wide, 2, between([0, 1000, 2000], [0, 1230, 1990]))
  expect chart.ticks() == [-50, 0, 50, 100, 150, 200, 250]
  expect chart.y(250) == top_margin and chart.y(-50) == chart.bottom()
}

fn full_bar(gains: [Int]) -> Int {
  found = List.filled_by(gains.size, i => Stretch {
    from: i,
    to: i + 1,
    gained: Figure { time: gains[i] },
    lead: Figure { time: 0 },
  })

  Chart(:wide, 9, found).full_bar()
}

test "only bars that would flatten the others are cut short, however many there are" {
  expect full_bar([50, 0, -200, 5000]) == 250
  expect full_bar([5000, -5100, 10_000, 200]) == 250
  expect full_bar([1, -400]) == 400 and full_bar([700, 2000]) == 2000
  expect full_bar([0, 5000]) == 5000 and full_bar([0]) == 1
}

test "a crowded axis has letters for the start and the finish, and leaves out numbers" {
  (frame, legs, labels) = each(
    (Frame.wide, 3, "Start,1,2,Finish"),
    (Frame.tall, 10, "S,1,2,3,4,5,6,7,8,9,F"),
    (Frame.tall, 19, "S,,2,,4,,6,,8,,10,,12,,14,,16,,18,F"),
    (Frame.tall, 25, "S,,2,,4,,6,,8,,10,,12,,14,,16,,18,,20,,22,,,F"),
  )
  chart = Chart(frame, legs, [])
  expect List.filled_by(legs + 1, gate => chart.axis_label(gate)).join(",") == labels
}
