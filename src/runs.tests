import ./design
import ./network { GroundPoint }
import ./samples { main_at, pipe_between, pipe_crossing }
import ./survey

fn runs_of(text: Str) -> List<Run> {
  network = survey.parse(text)
  divide(network, design.lay_all(network))
}

const branching = """
  cover 1
  size 200 flattest 1:100 steepest 1:20
  manhole Short ground 10
  manhole Long ground 10
  manhole Junction ground 10
  manhole Alone ground 10
  plant Works ground 10 invert 5
  pipe Short Junction length 20 size 200
  pipe Long Junction length 80 size 200
  pipe Junction Works length 10 size 200
  pipe Alone Works length 30 size 200
  """

test "the longest line carries on through a junction, and comes first" {
  expect runs_of(branching).map(run => run.title())
    == ["Run 1: Long to Works", "Run 2: Alone to Works", "Run 3: Short to Junction"]
}

test "a junction shows the branch on the main run, and the drop on the branch" {
  runs = runs_of(branching)
  through = runs[0].stations[1]
  expect through.distance == 80_000 and through.drop_height() == 0
  expect through.branches == [Branch { from: "Short", invert: 8600, bore: 200 }]

  end = runs[2].stations[1]
  expect end.distance == 20_000 and end.inlet == 8600 and end.outlet == 8000
  expect end.drop_height() == 600 and end.depth_to(end.outlet) == 2000
}

test "a head has no inlet, and the plant has no outlet" {
  stations = runs_of(branching)[0].stations
  expect stations[0].inlet is none and stations[2].outlet is none
  expect stations[0].drop_height() is none and stations[2].drop_height() is none
}

fn span_of(pipe: Pipe) -> Span {
  Span { pipe, levels: Levels { start: 8800, end: 8300 }, distance: 0 }
}

test "the deepest trench may be under a rise" {
  pipe = pipe_between(10_000, 10_000)
  expect span_of(pipe).deepest() == 1700
  expect span_of(Pipe { ..pipe, surveyed: [GroundPoint { at: 10_050, level: 12_000 }] }).deepest()
    == 3301
}

test "a gap is measured where the pipe comes closest" {
  span = span_of(pipe_crossing([]))
  expect span.passing(main_at(20_000, 8000)) == Passing { is_under: false, gap: 599 }
  expect span.passing(main_at(20_000, 9500)) == Passing { is_under: true, gap: 499 }
}
