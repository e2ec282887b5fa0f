import ./design
import ./survey

// A line that arrives at 7.800 if `extra` adds nothing to its first pipe.
fn verdict_for(invert: Str, extra: Str = "", plant_ground: Str = "10") -> List<Text> {
  network = survey.parse("""
    cover 1
    clearance 0.3
    size 200 flattest 1:100 steepest 1:20
    manhole A ground 10
    manhole B ground 10
    plant Works ground {plant_ground} invert {invert}
    pipe B Works length 50 size 200
    pipe A B length 50 size 200
    {extra}
    """)
  arrival = arrivals(network, design.lay_all(network))[0]
  var sentences = arrival.reasons(network)
  sentences.insert(0, arrival.headline(network))
  sentences
}

test "a line that's level with the inlet or above it drains" {
  expect verdict_for("7.8")
    == ["DRAINS BY GRAVITY: the pipe from B reaches Works at 7.800, level with the inlet."]
  expect verdict_for("7.5")[0].ends_with("at 7.800, 0.300 above the inlet at 7.500.")
}

test "a millimeter too low is too low" {
  expect verdict_for("7.801") == [
    "TOO LOW: the pipe from B reaches Works at 7.800, 0.001 below the inlet at 7.801.",
    "Forced down by the cover of 1.000 at A, where the ground is 10.000.",
    "The line is down to 8.300 at B. From there, the flattest permitted slopes take 0.500, and "
      + "the least drops at manholes take 0.000.",
  ]
}

test "low ground is named by where it is" {
  expect verdict_for("7.5", "ground at 20 level 9")[1]
    == "Forced down by the cover of 1.000 at 20.000 along the pipe from A to B, where the ground "
      + "is 9.000."
  expect verdict_for("7.5", plant_ground: "8")[1..]
    == ["Forced down by the cover of 1.000 at Works, where the ground is 8.000."]
}

test "a crossing is named, with what moving it would gain" {
  sentences = verdict_for(
    "7.5",
    "crossing Cable at 9.9 top 8 size 200\ncrossing Gas at 40.1 top 8.4 size 200",
  )
  expect sentences[1]
    == "Forced down by Gas, at 40.100 along the pipe from A to B, which has to pass 0.300 under it."
  expect sentences[2] == "That pipe can't lie flatter, as it has to pass over Cable."
  expect sentences[4]
    == "Without Gas at 40.100, it would arrive at 7.800, 0.300 above the inlet at 7.500."
}

// The line would pass over this cable with 0.9 m to spare, but anything that takes it down by a
// meter runs it into the cable, which then costs it another 50 mm.
const cable = "crossing Cable at 45 top 7.45 size 50"

test "a main that forces the line too low is named, though it then has to go under a cable" {
  expect verdict_for("7.5", cable)[0].starts_with("DRAINS")
  sentences = verdict_for("7.5", "crossing Culvert at 20 top 8.6 size 900\n{cable}")
  expect sentences[1].starts_with("Forced down by Cable")
  expect sentences[4..] == [
    "Working downstream, the first crossing to force it too low is Culvert, at 20.000 along the "
      + "pipe from A to B.",
    "Without just that one, it would arrive at 7.800, 0.300 above the inlet at 7.500.",
  ]
}

test "a ditch that forces the line too low is named, though it then has to go under a cable" {
  sentences = verdict_for("7.5", "ground at 20 level 8.4\n{cable}")
  expect sentences[4..] == [
    "Even with no crossings, it would arrive at 6.400, 1.100 below the inlet at 7.500, forced down "
      + "by the cover of 1.000 at 20.000 along the pipe from A to B, where the ground is 8.400.",
  ]
}
