// Runs random shifts on the node and on a slow model of README.md, and compares every reply. The
// model keeps plain lists, tries every bundle at every line, and calls none of the node's code.
import random
import ./floor { Floor }

const styles: List<Text> = ["polo", "tee"]
const operations: List<Text> = ["collar", "hem"]

data Pile { style: Text, operation: Text, pieces: Int, machines: Int, setup: Int }

data Cloth {
  ticket: Text,
  style: Text,
  operation: Text,
  pieces: Int,
  turn: Int,
  arrived: Int,
  refusals: Int = 0,
}

data Trip { id: Int, cloth: Cloth, line: Int, cart: Int, made: Int }

data Line {
  capacity: Int = 0,
  style: Text = "",
  changed: Int = -1_000,
  reported: Int = -1_000,
  revision: Int = 0,
  piles: List<Pile> = [],
  received: List<Cloth> = [],  // Since its report.
}

// Times are in minutes.
data Model {
  now: Int = 0,
  turns: Int = 0,
  offers: Int = 0,
  lines: List<Line> = [Line {}, Line {}, Line {}],
  queued: List<Cloth> = [],
  open: List<Trip> = [],
  away: List<Trip> = [],
}

fn Line.receive(edit self, cloth: Cloth, at: Int) {
  @received.push(cloth)
  if cloth.style != @style { @changed = max(@changed, at) }
  @style = cloth.style
}

fn Pile.is_for(self, cloth: Cloth) -> Bool {
  @style == cloth.style and @operation == cloth.operation
}

fn Pile.pieces_among(self, cloths: [Cloth]) -> Int {
  cloths.sum(cloth => if @is_for(cloth) { cloth.pieces } else { 0 })
}

data Choice { rank: List<Int>, cloth: Cloth, line: Int }

fn Model.choices_for(self, number: Int) -> List<Choice> {
  var line = copy @lines[number]
  for trip in @open {
    if trip.line == number { line.receive(trip.cloth, trip.made) }
  }

  if @now - line.reported >= 10 { return [] }

  room =
    line.capacity - line.piles.sum(pile => pile.pieces) - line.received.sum(cloth => cloth.pieces)
  staffed = line.piles.filter(pile => pile.machines > 0)
  work = staffed.sum(pile => pile.pieces + pile.pieces_among(line.received))
  has_more = @queued.any(
    cloth => cloth.style == line.style
      and cloth.pieces <= room
      and staffed.any(pile => pile.is_for(cloth))
  )
  may_change = @now - line.changed >= 30 or (work == 0 and not has_more)

  var overdue = List<Choice>(), ordinary = List<Choice>()
  for cloth in @queued {
    pile = staffed.first_where(each => each.is_for(cloth)) else continue
    if cloth.style != line.style and not may_change { continue }
    setup = if cloth.style == line.style { 0 } else { pile.setup }
    theirs = pile.pieces + pile.pieces_among(line.received)
    difference = pile.pieces_among(@queued) - theirs
    if @now - cloth.arrived >= 60 and cloth.pieces <= room + work {
      overdue.push(Choice {
        rank: [0, cloth.turn, setup, 1_000 * theirs / pile.machines],
        cloth,
        line: number,
      })
    } else if difference > 0 and cloth.pieces <= room {
      weight = 60_000 * difference * pile.machines / (60 + setup)
      ordinary.push(Choice { rank: [1, -weight, cloth.turn], cloth, line: number })
    }
  }

  oldest = overdue.min_by(choice => choice.cloth.turn) else return ordinary
  if oldest.cloth.pieces <= room { [oldest] } else { [] }
}

fn Model.enqueue(edit self, cloth: Cloth) {
  @turns += 1
  @queued.push(Cloth { ..cloth, turn: @turns, arrived: @now, refusals: 0 })
}

// Each of a Shift's methods takes one random step on both sides.
data Shift { rng: random.Rng, floor: Floor = Floor {}, model: Model = Model {} }

fn Shift.add(edit self) {
  cloth = Cloth {
    ticket: "b{@model.turns}",
    style: styles[@rng.below(2)],
    operation: operations[@rng.below(2)],
    pieces: 1 + @rng.below(6),
    turn: 0,
    arrived: 0,
  }

  @floor.add("{cloth.ticket} {cloth.style} {cloth.operation} {cloth.pieces}")
  @model.enqueue(cloth)
}

fn Shift.report(edit self) {
  var piles = List<Pile>()
  for style in styles {
    for operation in operations {
      if @rng.below(5) == 0 { continue }
      pieces = if @rng.below(3) == 0 { @rng.below(8) } else { 0 }
      piles.push(Pile {
        style,
        operation,
        pieces,
        machines: @rng.below(4),
        setup: 30 * @rng.below(3),
      })
    }
  }

  number = @rng.below(3)
  style = styles[@rng.below(2)]
  capacity = @rng.below(20)
  edit line = @model.lines[number]
  words = piles.map(p => "{p.style}:{p.operation}:{p.pieces}:{p.machines}:{p.setup}").join(" ")
  request = "REPORT {line.revision} {capacity} {style} {words}"
  changed = if line.revision > 0 and style != line.style { @model.now } else { line.changed }
  line = Line { capacity, style, changed, reported: @model.now, revision: line.revision + 1, piles }
  expect @floor.send("line-{number}", request) == "OK {line.revision}"
}

fn Shift.free_cart(edit self) {
  cart = @rng.below(4)
  reply = @floor.send("cutting", "CART c{cart}")
  choices = @model.choices_for(0) + @model.choices_for(1) + @model.choices_for(2)
  if @model.open.all(trip => trip.cart != cart)
      and choices.min_by(choice => choice.rank) is some(best) {
    @model.offers += 1
    @model.queued.retain(cloth => cloth != best.cloth)
    @model.open.push(Trip {
      id: @model.offers,
      cloth: best.cloth,
      line: best.line,
      cart,
      made: @model.now,
    })
  }

  expect reply == "OK {@model.open.first_where(trip => trip.cart == cart)?.slip() else "none"}"
}

fn Trip.slip(self) -> Text {
  "{@id} {@cloth.ticket} {@cloth.style} {@cloth.operation} {@cloth.pieces} line-{@line} c{@cart}"
}

// The line tries to accept an offer, or now and then refuses it.
fn Shift.answer(edit self) {
  if @model.open.is_empty() { return }
  index = @rng.below(@model.open.size)
  if @rng.below(4) == 0 { @refuse(index) } else { @accept(index) }
}

fn Shift.accept(edit self, index: Int) {
  trip = copy @model.open[index]
  reply = @floor.send("line-{trip.line}", "ACCEPT {trip.id}")
  edit line = @model.lines[trip.line]
  held = line.piles.sum(pile => pile.pieces) + line.received.sum(cloth => cloth.pieces)
  if not line.piles.any(pile => pile.is_for(trip.cloth) and pile.machines > 0) {
    expect reply == "ERR unable"
  } else if held + trip.cloth.pieces > line.capacity {
    expect reply == "ERR no_room"
  } else {
    line.receive(trip.cloth, @model.now)
    line.revision += 1
    expect reply == "OK {line.revision}"
    @model.away.push(@model.open.remove(index))
  }
}

fn Shift.refuse(edit self, index: Int) {
  trip = @model.open.remove(index)
  expect @floor.send("line-{trip.line}", "REFUSE {trip.id}") == "OK"
  @model.lines[trip.line].reported = -1_000
  if trip.cloth.refusals == 0 {
    @model.queued.push(Cloth { ..trip.cloth, refusals: 1 })
  } else {
    @model.enqueue(trip.cloth)
  }
}

fn Shift.bring_back(edit self) {
  if @model.away.is_empty() { return }
  trip = @model.away.remove(@rng.below(@model.away.size))
  operation = operations[@rng.below(2)]
  expect @floor.send("line-{trip.line}", "RETURN {trip.id} {operation}") == "OK queued"
  @model.enqueue(Cloth { ..trip.cloth, operation })
}

fn Shift.expect_place(edit self, cloth: Cloth, place: Str) {
  expect @floor.send("cutting", "BUNDLE {cloth.ticket}")
    == "OK {cloth.style} {cloth.operation} {cloth.pieces} {place}"
}

test "the node agrees with the model through a shift" (seed: u32) {
  var shift = Shift { rng: random.new(seed) }
  for _ in 0..400 {
    match shift.rng.below(16) {
      0..=1 => shift.add()
      2..=5 => shift.report()
      6..=9 => shift.free_cart()
      10..=12 => shift.answer()
      13 => shift.bring_back()
      else => {
        shift.model.now += 5
        shift.floor.now += 5m
      }
    }
  }

  model = copy shift.model
  for cloth in model.queued { shift.expect_place(cloth, "queued") }
  for trip in model.open {
    shift.expect_place(trip.cloth, "offered {trip.id} line-{trip.line}")
  }

  for trip in model.away {
    shift.expect_place(trip.cloth, "handed_over {trip.id} line-{trip.line}")
  }
}
