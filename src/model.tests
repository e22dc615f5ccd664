// Runs random shifts on the node and on a slow model of README.md, and compares every reply. The
// model keeps plain lists, tries every bundle at every line, and calls none of the node's code.
import random
import ./floor { Floor }

const styles: List<Text> = ["polo", "tee"]
const operations: List<Text> = ["collar", "hem"]

data Pile { style: Text, operation: Text, pieces: Int, machines: Int, setup: Int }

data Cloth {
  ticket: Text,
  style: Text,
  operation: Text,
  pieces: Int,
  turn: Int,
  arrived: Int,
  refusals: Int = 0,
}

data Trip { id: Int, cloth: Cloth, line: Int, cart: Int, made: Int }

data Line {
  capacity: Int = 0,
  style: Text = "",
  changed: Int = -1_000,
  reported: Int = -1_000,
  revision: Int = 0,
  has_refused: Bool = false,  // Since its report.
  piles: List<Pile> = [],
  received: List<Cloth> = [],  // Since its report.
}

// Times are in minutes.
data Model {
  now: Int = 0,
  turns: Int = 0,
  offers: Int = 0,
  lines: List<Line> = [Line {}, Line {}, Line {}],
  queued: List<Cloth> = [],
  open: List<Trip> = [],
  away: List<Trip> = [],
  handoffs: List<Text> = [],
}

fn Line.receive(edit self, cloth: Cloth, at: Int) {
  @received.push(cloth)
  if cloth.style != @style { @changed = max(@changed, at) }
  @style = cloth.style
}

fn Pile.is_for(self, cloth: Cloth) -> Bool {
  @style == cloth.style and @operation == cloth.operation
}

fn Pile.pieces_among(self, cloths: [Cloth]) -> Int {
  cloths.sum(cloth => if @is_for(cloth) { cloth.pieces } else { 0 })
}

fn Line.room(self) -> Int {
  @capacity - @piles.sum(pile => pile.pieces) - @received.sum(cloth => cloth.pieces)
}

fn Line.length_of(self, pile: Pile) -> Int { pile.pieces + pile.pieces_among(@received) }

// The pieces that it has machines for.
fn Line.work(self) -> Int {
  @piles.filter(pile => pile.machines > 0).sum(pile => @length_of(pile))
}

fn Line.pile_for(self, cloth: Cloth) -> Pile? {
  @piles.first_where(pile => pile.is_for(cloth) and pile.machines > 0)
}

fn Model.line_with_trips(self, number: Int) -> Line {
  var line = copy @lines[number]
  for trip in @open {
    if trip.line == number { line.receive(trip.cloth, trip.made) }
  }

  line
}

fn Model.has_passed(self, minutes: Int, since: Int) -> Bool { @now - since >= minutes }

fn Model.is_overdue(self, cloth: Cloth) -> Bool { @has_passed(60, since: cloth.arrived) }

fn Model.is_silent(self, line: Line) -> Bool { @has_passed(10, since: line.reported) }

fn Model.allows_style(self, line: Line, style: Str) -> Bool {
  has_more = @queued.any(
    cloth => cloth.style == line.style
      and cloth.pieces <= line.room()
      and line.pile_for(cloth) is not none
  )
  style == line.style or @has_passed(30, since: line.changed) or (line.work() == 0 and not has_more)
}

// The overdue bundle that the line has to take before any other.
fn Model.promoted_at(self, line: Line) -> Cloth? {
  @queued
    .filter(cloth => @is_overdue(cloth) and cloth.pieces <= line.room() + line.work())
    .filter(cloth => line.pile_for(cloth) is not none and @allows_style(line, cloth.style))
    .min_by(cloth => cloth.turn)
}

data Choice { rank: List<Int>, cloth: Cloth, line: Int }

fn Model.choices_for(self, number: Int) -> List<Choice> {
  line = @line_with_trips(number)
  if line.has_refused or @is_silent(line) { return [] }

  promoted = @promoted_at(line)
  var choices = List<Choice>()
  for cloth in @queued {
    pile = line.pile_for(cloth) else continue
    if cloth.pieces > line.room() or not @allows_style(line, cloth.style) { continue }
    setup = if cloth.style == line.style { 0 } else { pile.setup }
    difference = pile.pieces_among(@queued) - line.length_of(pile)
    if promoted == cloth {
      crowding = 1_000 * line.length_of(pile) / pile.machines
      choices.push(Choice { rank: [0, cloth.turn, setup, crowding], cloth, line: number })
    } else if promoted is none and difference > 0 {
      weight = 60_000 * difference * pile.machines / (60 + setup)
      choices.push(Choice { rank: [1, -weight, cloth.turn], cloth, line: number })
    }
  }

  choices
}

// From the furthest from going to the nearest.
type Holdup = no_station | no_report | no_room | changeover | backed_up | no_cart

fn Model.holdup_at(self, line: Line, cloth: Cloth) -> Holdup {
  pile = line.pile_for(cloth) else return :no_station
  if line.has_refused or @is_silent(line) { return :no_report }
  if max(cloth.pieces, @promoted_at(line)?.pieces else 0) > line.room() { return :no_room }
  if not @allows_style(line, cloth.style) { return :changeover }
  if @is_overdue(cloth) or pile.pieces_among(@queued) > line.length_of(pile) { return :no_cart }
  :backed_up
}

// This node's queues, longest first, each with its oldest bundle first.
fn Model.queues(self) -> List<List<Cloth>> {
  @queued
    .sorted_by(cloth => cloth.turn)
    .group_by(cloth => "{cloth.style} {cloth.operation}")
    .values()
    .sorted_by(queue => -queue.sum(cloth => cloth.pieces))
}

fn Model.bottlenecks(self) -> List<Text> {
  lines = List.filled_by(3, number => @line_with_trips(number))
  queues = @queues()
  var stuck = List<Text>()
  for queue in queues {
    holdups = lines.map(line => @holdup_at(line, queue[0]))
    nearest = holdups.max_by(holdup => Int(holdup)) else panic("there are three lines")
    overdue = queue.count(cloth => @is_overdue(cloth))
    if nearest is :no_cart and overdue == 0 { continue }
    pieces = queue.sum(cloth => cloth.pieces)
    stuck.push("queue {queue[0].style} {queue[0].operation} {nearest.name} {pieces} {overdue}")
  }

  for number, line in lines {
    if line.revision == 0 { continue }
    if line.has_refused {
      stuck.push("station line-{number} refused")
    } else if @is_silent(line) {
      stuck.push("station line-{number} silent")
    } else if queues.any(queue => @holdup_at(line, queue[0]) is :no_room) {
      stuck.push("station line-{number} full")
    }
  }

  unanswered = @open.filter(trip => @has_passed(10, since: trip.made))
  stuck + unanswered.map(trip => "offer {trip.slip()}")
}

fn Model.enqueue(edit self, cloth: Cloth) {
  @turns += 1
  @queued.push(Cloth { ..cloth, turn: @turns, arrived: @now, refusals: 0 })
}

// Each of a Shift's methods takes one random step on both sides.
data Shift { rng: random.Rng, floor: Floor = Floor {}, model: Model = Model {} }

fn Shift.add(edit self) {
  cloth = Cloth {
    ticket: "b{@model.turns}",
    style: styles[@rng.below(2)],
    operation: operations[@rng.below(2)],
    pieces: 1 + @rng.below(6),
    turn: 0,
    arrived: 0,
  }

  @floor.add("{cloth.ticket} {cloth.style} {cloth.operation} {cloth.pieces}")
  @model.enqueue(cloth)
}

fn Shift.report(edit self) {
  var piles = List<Pile>()
  for style in styles {
    for operation in operations {
      if @rng.below(5) == 0 { continue }
      pieces = if @rng.below(3) == 0 { @rng.below(8) } else { 0 }
      piles.push(Pile {
        style,
        operation,
        pieces,
        machines: @rng.below(4),
        setup: 30 * @rng.below(3),
      })
    }
  }

  number = @rng.below(3)
  style = styles[@rng.below(2)]
  capacity = @rng.below(20)
  edit line = @model.lines[number]
  words = piles.map(p => "{p.style}:{p.operation}:{p.pieces}:{p.machines}:{p.setup}").join(" ")
  request = "REPORT {line.revision} {capacity} {style} {words}"
  changed = if line.revision > 0 and style != line.style { @model.now } else { line.changed }
  line = Line { capacity, style, changed, reported: @model.now, revision: line.revision + 1, piles }
  expect @floor.send("line-{number}", request) == "OK {line.revision}"
}

fn Shift.free_cart(edit self) {
  cart = @rng.below(4)
  reply = @floor.send("cutting", "CART c{cart}")
  choices = @model.choices_for(0) + @model.choices_for(1) + @model.choices_for(2)
  if @model.open.all(trip => trip.cart != cart)
      and choices.min_by(choice => choice.rank) is some(best) {
    @model.offers += 1
    @model.queued.retain(cloth => cloth != best.cloth)
    @model.open.push(Trip {
      id: @model.offers,
      cloth: best.cloth,
      line: best.line,
      cart,
      made: @model.now,
    })
  }

  expect reply == "OK {@model.open.first_where(trip => trip.cart == cart)?.slip() else "none"}"
}

fn Trip.slip(self) -> Text {
  "{@id} {@cloth.ticket} {@cloth.style} {@cloth.operation} {@cloth.pieces} line-{@line} c{@cart}"
}

// The line tries to accept an offer, or now and then refuses it.
fn Shift.answer(edit self) {
  if @model.open.is_empty() { return }
  index = @rng.below(@model.open.size)
  if @rng.below(4) == 0 { @refuse(index) } else { @accept(index) }
}

fn Shift.accept(edit self, index: Int) {
  trip = copy @model.open[index]
  reply = @floor.send("line-{trip.line}", "ACCEPT {trip.id}")
  edit line = @model.lines[trip.line]
  if line.pile_for(trip.cloth) is none {
    expect reply == "ERR unable"
  } else if trip.cloth.pieces > line.room() {
    expect reply == "ERR no_room"
  } else {
    line.receive(trip.cloth, @model.now)
    line.revision += 1
    expect reply == "OK {line.revision}"
    @model.away.push(@model.open.remove(index))
    @model.handoffs.push("{@model.handoffs.size + 1} {@floor.now} line-{trip.line} {trip.slip()}")
  }
}

fn Shift.refuse(edit self, index: Int) {
  trip = @model.open.remove(index)
  expect @floor.send("line-{trip.line}", "REFUSE {trip.id}") == "OK"
  @model.lines[trip.line].has_refused = true
  if trip.cloth.refusals == 0 {
    @model.queued.push(Cloth { ..trip.cloth, refusals: 1 })
  } else {
    @model.enqueue(trip.cloth)
  }
}

fn Shift.bring_back(edit self) {
  if @model.away.is_empty() { return }
  trip = @model.away.remove(@rng.below(@model.away.size))
  operation = operations[@rng.below(2)]
  expect @floor.send("line-{trip.line}", "RETURN {trip.id} {operation}") == "OK queued"
  @model.enqueue(Cloth { ..trip.cloth, operation })
}

fn Shift.expect_listing(edit self, request: Str, lines: List<Text>) {
  expect @floor.send("cutting", request)
    == "OK {lines.size}" + lines.map(line => "\n{line}").join("")
}

fn Shift.read_everything(edit self) {
  @expect_listing("BOTTLENECKS", @model.bottlenecks())
  after = @rng.below(@model.handoffs.size + 1)
  @expect_listing("HANDOFFS {after}", copy @model.handoffs[after..].first_items(100))
  for number in 0..3 { @read_line(number) }
}

fn Shift.read_line(edit self, number: Int) {
  line = @model.line_with_trips(number)
  reply = @floor.send("cutting", "STATION line-{number}")
  if line.revision == 0 {
    expect reply == "ERR missing"
    expect @floor.send("cutting", "OFFERS line-{number}") == "ERR missing"
  } else {
    expect reply == "OK {line.revision} {line.room()} {line.style}"
    trips = @model.open.filter(trip => trip.line == number)
    @expect_listing("OFFERS line-{number}", trips.map(trip => trip.slip()))
  }
}

fn Shift.expect_place(edit self, cloth: Cloth, place: Str) {
  expect @floor.send("cutting", "BUNDLE {cloth.ticket}")
    == "OK {cloth.style} {cloth.operation} {cloth.pieces} {place}"
}

test "the node agrees with the model through a shift" (seed: u32) {
  var shift = Shift { rng: random.new(seed) }
  for _ in 0..450 {
    match shift.rng.below(18) {
      0..=1 => shift.add()
      2..=5 => shift.report()
      6..=9 => shift.free_cart()
      10..=12 => shift.answer()
      13 => shift.bring_back()
      14..=15 => shift.read_everything()
      else => {
        shift.model.now += 5
        shift.floor.now += 5m
      }
    }
  }

  model = copy shift.model
  for cloth in model.queued { shift.expect_place(cloth, "queued") }
  for trip in model.open {
    shift.expect_place(trip.cloth, "offered {trip.id} line-{trip.line}")
  }

  for trip in model.away {
    shift.expect_place(trip.cloth, "handed_over {trip.id} line-{trip.line}")
  }
}
