// Reads a survey's statements into a draft, and refuses what's wrong with each as it's read. The
// checks that have to wait for the whole survey are in survey.stet.
import ./network { Crossing, Drain, GroundPoint, Manhole, Pipe, PipeSize }
import ./refusals
import ./siting
import ./statements { Statement }
import ./units { Distance, Length, Level, meters }

// The line that gave a plant, a crossing or a drain.
pub data Source { line: Int, name: Text, is_confirmed: Bool }

pub data WrittenPlant { source: Source, manhole: Manhole, invert: Level }

// `pipe` is the position of its pipe, and `width` hasn't been rounded as the crossing's edges have.
pub data WrittenCrossing { source: Source, pipe: Size, crossing: Crossing, width: Length }

// It's to join the pipe that leaves `manhole`, which may be written below it.
pub data WrittenDrain { source: Source, manhole: Text, drain: Drain }

// All is in the order that it was written. The pipes don't yet have their drains, or their `next`.
pub data Draft {
  title: Text? = none,
  cover: Distance? = none,
  clearance: Distance? = none,
  step: Distance? = none,
  backdrop: Distance? = none,
  shaft: Distance? = none,
  matches_crowns: Bool? = none,
  plant: WrittenPlant? = none,
  sizes: Map<Int, PipeSize> = Map(),     // by bore
  manholes: Map<Text, Manhole> = Map(),  // with the plant
  pipes: List<Pipe> = [],
  outlets: Map<Text, Size> = Map(),  // the pipe that leaves each manhole
  crossings: List<WrittenCrossing> = [],
  drains: List<WrittenDrain> = [],
  drain_names: Set<Text> = Set(),
}

pub fn Draft.from_statements(take written: List<Statement>) -> Draft {
  var draft = Draft {}, pipework = List<Statement>()

  // Pipes are read last, so that they can use what's declared below them.
  for statement in take written {
    if statement.keyword is "pipe" | "ground" | "crossing" | "drain" {
      pipework.push(statement)
    } else {
      draft.add(statement)
    }
  }

  for statement in take pipework { draft.add(statement) }
  draft
}

fn Draft.add(edit self, take statement: Statement) {
  match statement.keyword {
    "title" => set_once(edit @title, statement.rest(), statement)
    "cover" => set_once(edit @cover, statement.next("a depth").distance(), statement)
    "clearance" => set_once(edit @clearance, statement.next("a gap").distance(), statement)
    "step" => set_once(edit @step, statement.next("a drop").distance(), statement)
    "backdrop" => set_once(edit @backdrop, statement.next("a drop").distance(), statement)
    "shaft" => set_once(edit @shaft, statement.next("a width").thickness(), statement)
    "match" => set_once(edit @matches_crowns, read_matches_crowns(edit statement), statement)
    "size" => @add_size(edit statement)
    "manhole" => _ = @add_manhole(edit statement)
    "plant" => @add_plant(edit statement)
    "pipe" => @add_pipe(edit statement)
    "ground" => @add_ground(edit statement)
    "crossing" => @add_crossing(edit statement)
    "drain" => @add_drain(edit statement)
    else => fail statement.mistake("no statement begins with '{statement.keyword}'")
  }

  statement.finish()
}

fn set_once<T>(edit setting: T?, take value: T, statement: Statement) {
  if setting is not none {
    fail statement.mistake("'{statement.keyword}' is given twice")
  }

  setting = value
}

fn read_matches_crowns(edit statement: Statement) -> Bool {
  if statement.has_flag("crowns") { return true }
  if statement.has_flag("inverts") { return false }
  fail statement.mistake("'match' needs 'crowns' or 'inverts'")
}

fn Draft.add_size(edit self, edit statement: Statement) {
  bore = statement.next("a diameter").diameter()
  if @sizes.has(bore) { fail statement.mistake("size {bore} is given twice") }
  @sizes[bore] = PipeSize {
    bore,
    wall: if statement.optional("wall") is some(wall) { wall.thickness() } else { 0 },
    flattest: statement.required("flattest").slope(),
    steepest: statement.required("steepest").slope(),
  }
}

fn Draft.add_manhole(edit self, edit statement: Statement) -> Manhole {
  name = statement.next("a name").text()
  if @manholes.has(name) { fail statement.mistake("the name '{name}' is already used") }
  manhole = Manhole { name, ground: statement.required("ground").level() }
  @manholes[name] = manhole
  manhole
}

fn Draft.add_plant(edit self, edit statement: Statement) {
  manhole = @add_manhole(edit statement)
  invert = statement.required("invert").level()
  source = read_source(edit statement, manhole.name)
  set_once(edit @plant, WrittenPlant { source, manhole, invert }, statement)
}

fn read_source(edit statement: Statement, name: Str) -> Source {
  Source { line: statement.line, name, is_confirmed: statement.has_flag("confirmed") }
}

fn Draft.add_pipe(edit self, edit statement: Statement) {
  from = @read_manhole(edit statement)
  to = @read_manhole(edit statement)
  if @plant?.manhole.name == from.name { fail statement.mistake("no pipe can leave the plant") }
  if @outlets.has(from.name) {
    fail statement.mistake("'{from.name}' already has an outlet")
  }

  length = statement.required("length").length()
  bore = statement.required("size").diameter()
  size = @sizes.get(bore) else fail statement.mistake("there's no 'size {bore}' line")
  if size.flattest.least_fall(length) > size.steepest.greatest_fall(length) {
    fail statement.mistake(
      "no fall in whole millimeters is between the flattest and steepest slopes of size {bore}"
    )
  }

  cover = own_or_default(edit statement, "cover", @cover)
  shaft_radius = (@shaft else 0).ceil_div(2)
  (step, matches_crowns) = (@step else 0, @matches_crowns else false)
  @outlets[from.name] = @pipes.size
  @pipes.push(Pipe { from, to, length, size, cover, shaft_radius, step, matches_crowns })
}

fn Draft.read_manhole(self, edit statement: Statement) -> Manhole {
  name = statement.next("the names of two manholes").text()
  @manhole_called(name, statement)
}

fn Draft.manhole_called(self, name: Str, statement: Statement) -> Manhole {
  @manholes.get(name) else fail statement.mistake("there's no manhole called '{name}'")
}

// Cover and clearance are safety limits, so none is assumed if the survey doesn't give it.
fn own_or_default(edit statement: Statement, key: Str, usual: Distance?) -> Distance {
  if statement.optional(key) is some(own) { return own.distance() }
  usual else fail statement.mistake("give '{key}' here, or on a line of its own")
}

fn Draft.add_ground(edit self, edit statement: Statement) {
  edit pipe = @pipes.last() else fail statement.mistake("'ground' has to follow a pipe")
  at = statement.required("at").distance()
  if not 0 < at < pipe.length {
    fail statement.mistake("'at' has to be between 0 and the pipe's length, {meters(pipe.length)}")
  }

  position = pipe.surveyed.partition_point(point => point.at < at)
  if pipe.surveyed.get(position)?.at == at {
    fail statement.mistake("the ground at {meters(at)} is given twice")
  }

  pipe.surveyed.insert(position, GroundPoint { at, level: statement.required("level").level() })
}

fn Draft.add_crossing(edit self, edit statement: Statement) {
  edit pipe = @pipes.last() else fail statement.mistake("'crossing' has to follow a pipe")
  name = statement.next("a name").text()
  at = statement.required("at").distance()
  height = statement.required("size").diameter()
  width = if statement.optional("width") is some(given) { given.diameter() } else { height }
  near_edge = at - width.ceil_div(2)
  far_edge = at + width.ceil_div(2)
  if near_edge < 0 or far_edge > pipe.length {
    fail statement.mistake("'{name}' has to fit between the manholes, {meters(pipe.length)} apart")
  }

  crossing = Crossing {
    name,
    near_edge,
    far_edge,
    top: statement.required("top").level(),
    height,
    clearance: own_or_default(edit statement, "clearance", @clearance),
    must_pass_under: statement.has_flag("under"),
  }

  if siting.crowded_manhole(pipe, crossing) is some(manhole) {
    room = siting.room_at_manhole(pipe, crossing)
    fail refusals.crossing_near_shaft(statement.line, crossing, manhole, room)
  }

  pipe.crossings.insert(pipe.crossings.partition_point(other => other.at() <= at), crossing)
  source = read_source(edit statement, name)
  @crossings.push(WrittenCrossing { source, pipe: @pipes.size - 1, crossing, width })
}

fn Draft.add_drain(edit self, edit statement: Statement) {
  name = statement.next("a name").text()
  if @drain_names.has(name) {
    fail statement.mistake("there's already a drain called '{name}'")
  }

  @drain_names.add(name)

  into = statement.optional_name("into")  // This is first, as a manhole may be named like a key.
  at = statement.optional("at")?.distance()
  if (at is none) == (into is none) {
    fail statement.mistake("'drain' needs either 'at' or 'into', and not both")
  }

  manhole = if into is some(given) {
    if @plant?.manhole.name == given { fail statement.mistake("no drain can go into the plant") }
    @manhole_called(given, statement)
  } else {
    @pipes.last()?.from else fail statement.mistake("'drain' with 'at' has to follow a pipe")
  }

  arrival = statement.required("invert").level() - read_fall(edit statement)
  bore = statement.required("size").diameter()
  drain = Drain { name, line: statement.line, at, arrival, bore }
  source = read_source(edit statement, name)
  @drains.push(WrittenDrain { source, manhole: manhole.name, drain })
}

// How far a drain falls on its way to the sewer, rounded up.
fn read_fall(edit statement: Statement) -> Int {
  match (statement.optional("length"), statement.optional("slope")) {
    (some(length), some(slope)) => slope.slope().least_fall(length.length())
    (none, none) => 0
    else => fail statement.mistake("'drain' needs both 'length' and 'slope', or neither")
  }
}
