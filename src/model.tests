// Runs random shifts on the node and on a slow model of README.md, and compares every reply. The
// model keeps plain lists, tries every bundle at every line, and calls none of the node's code.
import random
import ./floor { Floor, listing }

const styles: List<Text> = ["polo", "tee"]
const operations: List<Text> = ["collar", "hem"]

data Pile { style: Text, operation: Text, pieces: Int, machines: Int, setup: Int }

data Cloth {
  ticket: Text,
  style: Text,
  operation: Text,
  pieces: Int,
  turn: Int,
  arrived: Int,
  has_kept_turn: Bool = false,  // Through a refusal.
}

data Trip { id: Int, cloth: Cloth, line: Int, cart: Int, made: Int }

// How a trip ended, and what its line was told.
data Ending { trip: Trip, was_accepted: Bool, at: Int, reply: Text }

data Target { style: Text, pieces: Int }  // A step of a plan.

data Change { style: Text, at: Int }

data Line {
  capacity: Int = 0,
  style: Text = "-",
  changes: List<Change> = [],  // Its last change of style, and those that its open trips make.
  reported: Int = 0,
  revision: Int = 0,
  has_refused: Bool = false,  // Since its report.
  piles: List<Pile> = [],
  received: List<Cloth> = [],  // Since its report.
  plan_number: Int = 0,
  targets: List<Target> = [],
}

// Times are in minutes.
data Model {
  min_run: Int = 30,
  now: Int = 0,
  turns: Int = 0,
  offers: Int = 0,
  lines: List<Line> = [Line {}, Line {}, Line {}],
  queued: List<Cloth> = [],
  open: List<Trip> = [],
  away: List<Trip> = [],
  endings: List<Ending> = [],
  handoffs: List<Text> = [],
}

fn Line.receive(edit self, cloth: Cloth, at: Int) {
  @received.push(cloth)
  if cloth.style != @style { @changes.push(Change { style: cloth.style, at }) }
  @style = cloth.style
  if edit @targets.first_where(each => each.style == cloth.style) is some(target) {
    target.pieces -= cloth.pieces
  }

  @targets.retain(target => target.pieces > 0)
}

fn Pile.is_for(self, cloth: Cloth) -> Bool {
  @style == cloth.style and @operation == cloth.operation
}

fn Pile.pieces_among(self, cloths: [Cloth]) -> Int {
  cloths.sum(cloth => if @is_for(cloth) { cloth.pieces } else { 0 })
}

fn Line.room(self) -> Int {
  @capacity - @piles.sum(pile => pile.pieces) - @received.sum(cloth => cloth.pieces)
}

fn Line.length_of(self, pile: Pile) -> Int { pile.pieces + pile.pieces_among(@received) }

// The pieces that it has machines for.
fn Line.work(self) -> Int {
  @piles.filter(pile => pile.machines > 0).sum(pile => @length_of(pile))
}

fn Line.pile_for(self, cloth: Cloth) -> Pile? {
  @piles.first_where(pile => pile.is_for(cloth) and pile.machines > 0)
}

fn Model.line_with_trips(self, number: Int) -> Line {
  var line = copy @lines[number]
  for trip in @open {
    if trip.line != number { continue }
    if @has_passed(10, since: trip.made) {
      line.capacity -= trip.cloth.pieces
    } else {
      line.receive(trip.cloth, trip.made)
    }
  }

  line
}

fn Model.has_passed(self, minutes: Int, since: Int) -> Bool { (@now - since).abs() >= minutes }

fn Model.is_overdue(self, cloth: Cloth) -> Bool { @has_passed(60, since: cloth.arrived) }

fn Model.is_silent(self, line: Line) -> Bool { @has_passed(10, since: line.reported) }

fn Model.is_doubted(self, number: Int) -> Bool {
  endings = @endings.filter(ending => ending.trip.line == number)
  [earlier, later] = endings.last_items(2) else return false
  not earlier.was_accepted and not later.was_accepted and not @has_passed(10, since: later.at)
}

fn Model.is_fed(self, line: Line) -> Bool {
  target = line.targets.first() else return false
  @queued.any(
    cloth => cloth.style == target.style
      and cloth.pieces <= line.room() + line.work()
      and line.pile_for(cloth) is not none
  )
}

fn Model.plan_keeps_out(self, line: Line, style: Str) -> Bool {
  target = line.targets.first() else return false
  if @is_fed(line) { style != target.style } else { line.work() > 0 and style != line.style }
}

fn Model.is_in_run(self, line: Line) -> Bool {
  line.style != "-" and line.changes.any(change => {
    piles = line.piles.filter(pile => pile.style == change.style and pile.machines > 0)
    not @has_passed(@min_run + (piles.map(pile => pile.setup).max() else 0), since: change.at)
  })
}

fn Model.allows_style(self, line: Line, style: Str) -> Bool {
  if @plan_keeps_out(line, style) { return false }
  if line.work() == 0 and @is_fed(line) { return true }
  has_more = @queued.any(
    cloth => cloth.style == line.style
      and cloth.pieces <= line.room()
      and line.pile_for(cloth) is not none
  )
  style == line.style or not @is_in_run(line) or (line.work() == 0 and not has_more)
}

// The overdue bundle that the line has to take before any other.
fn Model.promoted_at(self, line: Line) -> Cloth? {
  @queued
    .filter(cloth => @is_overdue(cloth) and cloth.pieces <= line.room() + line.work())
    .filter(cloth => line.pile_for(cloth) is not none and @allows_style(line, cloth.style))
    .min_by(cloth => cloth.turn)
}

// The pieces that are queued for that pile, in bundles that the line could hold.
fn Model.pieces_here(self, line: Line, pile: Pile) -> Int {
  pile.pieces_among(@queued.filter(cloth => cloth.pieces <= line.room() + line.work()))
}

data Choice { rank: List<Int>, cloth: Cloth, line: Int }

fn Model.choices_for(self, number: Int) -> List<Choice> {
  line = @line_with_trips(number)
  if line.has_refused or @is_silent(line) { return [] }

  promoted = @promoted_at(line)
  var choices = List<Choice>()
  for cloth in @queued {
    pile = line.pile_for(cloth) else continue
    if cloth.pieces > line.room() or not @allows_style(line, cloth.style) { continue }
    setup = if cloth.style == line.style { 0 } else { pile.setup }
    difference = @pieces_here(line, pile) - line.length_of(pile)
    if promoted == cloth {
      delay =
        1_000 * (line.length_of(pile) + cloth.pieces + 2 * setup * pile.machines) / pile.machines
      choices.push(Choice { rank: [0, cloth.turn, delay], cloth, line: number })
    } else if promoted is none and difference > 0 {
      weight = 60_000 * difference * pile.machines / (60 + setup)
      choices.push(Choice { rank: [1, -weight, cloth.turn], cloth, line: number })
    }
  }

  choices
}

// From the furthest from going to the nearest.
type Holdup = no_station | no_report | no_room | planned | changeover | backed_up | no_cart

fn Model.holdup_at(self, line: Line, cloth: Cloth) -> Holdup {
  pile = line.pile_for(cloth) else return :no_station
  if line.has_refused or @is_silent(line) { return :no_report }
  if max(cloth.pieces, @promoted_at(line)?.pieces else 0) > line.room() { return :no_room }
  if @plan_keeps_out(line, cloth.style) { return :planned }
  if not @allows_style(line, cloth.style) { return :changeover }
  if @is_overdue(cloth) or @pieces_here(line, pile) > line.length_of(pile) { return :no_cart }
  :backed_up
}

// This node's queues, longest first, each with its oldest bundle first.
fn Model.queues(self) -> List<List<Cloth>> {
  @queued
    .sorted_by(cloth => cloth.turn)
    .group_by(cloth => "{cloth.style} {cloth.operation}")
    .values()
    .sorted_by(queue => -queue.sum(cloth => cloth.pieces))
}

// Whether what the line holds keeps out a bundle that would be next for it if it were empty.
fn Model.is_full(self, line: Line) -> Bool {
  next = @queues().filter_map(queue => queue.first_where(cloth => cloth.pieces <= line.capacity))
  next.any(cloth => @holdup_at(line, cloth) is :no_room)
}

fn Model.bottlenecks(self) -> List<Text> {
  lines = List.filled_by(3, number => @line_with_trips(number))
  queues = @queues()
  var stuck = List<Text>()
  for queue in queues {
    holdups = lines.map(line => @holdup_at(line, queue[0]))
    nearest = holdups.max_by(holdup => Int(holdup)) else panic("there are three lines")
    overdue = queue.count(cloth => @is_overdue(cloth))
    if nearest is :no_cart and overdue == 0 { continue }
    pieces = queue.sum(cloth => cloth.pieces)
    stuck.push("queue {queue[0].style} {queue[0].operation} {nearest.name} {pieces} {overdue}")
  }

  for number, line in lines {
    if line.revision == 0 { continue }
    if line.has_refused or @is_doubted(number) {
      stuck.push("station line-{number} refused")
    } else if @is_silent(line) {
      stuck.push("station line-{number} silent")
    } else if @is_full(line) {
      stuck.push("station line-{number} full")
    }
  }

  var unfed = List<Text>()
  for number, line in lines {
    target = line.targets.first() else continue
    if not @is_fed(line) { unfed.push("unfed line-{number} {target.style}") }
  }

  unanswered = @open.filter(trip => @has_passed(10, since: trip.made))
  stuck + unanswered.map(trip => "offer {trip.slip()}") + @refused_bundles() + unfed
}

// A bundle that's here again after a handoff has been returned since.
fn Model.refusals_of(self, cloth: Cloth) -> Int {
  var refusals = 0
  for ending in @endings {
    if ending.trip.cloth.ticket != cloth.ticket { continue }
    refusals = if ending.was_accepted { 0 } else { refusals + 1 }
  }

  refusals
}

fn Model.refused_bundles(self) -> List<Text> {
  (@queued + @open.map(trip => trip.cloth))
    .filter(cloth => @refusals_of(cloth) >= 2)
    .sorted_by(cloth => cloth.ticket)
    .sorted_by(cloth => -@refusals_of(cloth))
    .map(cloth => "bundle {cloth.ticket} {@refusals_of(cloth)}")
}

fn spell_out(targets: [Target]) -> Text {
  targets.map(target => " {target.style}:{target.pieces}").join("")
}

fn Model.plans(self) -> List<Text> {
  var plans = List<Text>()
  for number, line in @lines {
    if line.plan_number > 0 {
      plans.push("line-{number} {line.plan_number}{spell_out(line.targets)}")
    }
  }

  plans
}

fn Trip.slip(self) -> Text {
  "{@id} {@cloth.ticket} {@cloth.style} {@cloth.operation} {@cloth.pieces} line-{@line} c{@cart}"
}

fn Trip.answers_to(self, caller: Str) -> Bool { caller == "line-{@line}" or caller == "supervisor" }

// Each bundle, with its place.
fn Model.places(self) -> List<(Cloth, Text)> {
  @queued.map(cloth => (cloth, "queued"))
    + @open.map(trip => (trip.cloth, "offered {trip.id} line-{trip.line}"))
    + @away.map(trip => (trip.cloth, "handed_over {trip.id} line-{trip.line}"))
}

fn Model.locate(self, ticket: Str) -> (Cloth, Text)? {
  @places().first_where(((cloth, _)) => cloth.ticket == ticket)
}

// ## The requests that write. Each returns its reply.

fn Model.enqueue(edit self, cloth: Cloth) {
  @turns += 1
  @queued.push(Cloth { ..cloth, turn: @turns, arrived: @now, has_kept_turn: false })
}

fn Model.add(edit self, cloth: Cloth) -> Text {
  (known, place) = @locate(cloth.ticket) else {
    @enqueue(cloth)
    return "OK queued"
  }

  is_same = known.style == cloth.style
    and known.operation == cloth.operation
    and known.pieces == cloth.pieces
  if is_same { "OK {place}" } else { "ERR exists" }
}

// `counted` has the revision that the report quotes.
fn Model.report(edit self, number: Int, counted: Line) -> Text {
  edit line = @lines[number]
  if counted.revision != line.revision { return "ERR stale" }
  style: Text = if counted.style == "-" and counted.work() > 0 { line.style } else { counted.style }
  changes: List<Change> = if line.revision > 0 and style != line.style {
    [Change { style, at: @now }]
  } else {
    line.changes
  }

  line = Line {
    ..counted,
    style,
    changes,
    reported: @now,
    revision: line.revision + 1,
    plan_number: line.plan_number,
    targets: line.targets,
  }

  "OK {line.revision}"
}

fn Model.plan(edit self, caller: Str, number: Int, quoted: Int, targets: List<Target>) -> Text {
  edit line = @lines[number]
  if caller != "supervisor" { return "ERR not_yours" }
  if line.revision == 0 { return "ERR missing" }
  if quoted != line.plan_number { return "ERR stale" }
  line.targets = targets
  line.plan_number += 1
  "OK {line.plan_number}"
}

fn Model.load(edit self, cart: Int) -> Text {
  if @open.first_where(trip => trip.cart == cart) is some(trip) { return "OK {trip.slip()}" }
  choices = @choices_for(0) + @choices_for(1) + @choices_for(2)
  best = choices.min_by(choice => (@is_doubted(choice.line), choice.rank)) else return "OK none"
  @offers += 1
  trip = Trip { id: @offers, cloth: best.cloth, line: best.line, cart, made: @now }
  @queued.retain(cloth => cloth != best.cloth)
  @open.push(trip)
  "OK {trip.slip()}"
}

fn Model.settle(edit self, caller: Str, id: Int, accepts: Bool) -> Text {
  ending = @endings.first_where(each => each.trip.id == id)
  trip = ending?.trip else @open.first_where(each => each.id == id) else return "ERR missing"
  if not trip.answers_to(caller) { return "ERR not_yours" }
  if ending is some(earlier) {
    return if earlier.was_accepted == accepts { earlier.reply } else { "ERR settled" }
  }

  reply = if accepts { @accept(caller, trip) } else { @refuse(trip) }
  if reply.starts_with("OK") {
    @open.retain(each => each.id != id)
    @endings.push(Ending { trip, was_accepted: accepts, at: @now, reply })
  }

  reply
}

fn Model.accept(edit self, caller: Str, trip: Trip) -> Text {
  edit line = @lines[trip.line]
  if line.pile_for(trip.cloth) is none { return "ERR unable" }
  if trip.cloth.pieces > line.room() { return "ERR no_room" }
  if trip.cloth.style != line.style { line.changes.clear() }
  line.receive(trip.cloth, @now)
  line.revision += 1
  @away.push(trip)
  @handoffs.push("{@handoffs.size + 1} {Moment.epoch() + 1m * @now} {caller} {trip.slip()}")
  "OK {line.revision}"
}

fn Model.refuse(edit self, trip: Trip) -> Text {
  @lines[trip.line].has_refused = true
  if trip.cloth.has_kept_turn {
    @enqueue(trip.cloth)
  } else {
    @queued.push(Cloth { ..trip.cloth, has_kept_turn: true })
  }

  "OK"
}

fn Model.bring_back(edit self, caller: Str, id: Int, operation: Str) -> Text {
  ending =
    @endings.first_where(each => each.trip.id == id and each.was_accepted) else return "ERR missing"
  if not ending.trip.answers_to(caller) { return "ERR not_yours" }
  if @away.find_where(trip => trip.id == id) is some(index) {
    trip = @away.remove(index)
    @enqueue(Cloth { ..trip.cloth, operation })
    return "OK queued"
  }

  (cloth, place) = @locate(ending.trip.cloth.ticket) else panic("no bundle is lost")
  if cloth.operation == operation { "OK {place}" } else { "ERR exists" }
}

fn Cloth.label(self) -> Text { "{@style}:{@operation}:{@pieces}" }

// Only the label of `wanted` matters.
fn Model.correct(edit self, caller: Str, quoted: Cloth, wanted: Cloth) -> Text {
  if caller != "supervisor" { return "ERR not_yours" }
  (known, place) = @locate(quoted.ticket) else return "ERR missing"
  if known.label() == wanted.label() { return "OK {place}" }
  if place.starts_with("handed_over") { return "ERR away" }
  if known.label() != quoted.label() { return "ERR stale" }
  if place.starts_with("offered") { return "ERR offered" }

  @queued.retain(each => each != known)
  @queued.push(Cloth {
    ..known,
    style: wanted.style,
    operation: wanted.operation,
    pieces: wanted.pieces,
  })

  "OK {place}"
}

// ## Random shifts

type Request =
  | add(Cloth)
  | report(number: Int, counted: Line)
  | cart(Int)
  | settle(caller: Text, id: Int, accepts: Bool)
  | bring_back(caller: Text, id: Int, operation: Text)
  | correct(caller: Text, quoted: Cloth, wanted: Cloth)
  | plan(caller: Text, number: Int, quoted: Int, targets: List<Target>)

data Shift {
  rng: random.Rng,
  refuses_one_in: Int,
  floor: Floor = Floor {},
  model: Model = Model {},
  sent: List<Request> = [],
}

// Sends a request to both sides, which have to give the same reply.
fn Shift.send(edit self, request: Request) {
  match request {
    :add(cloth) => {
      line = "ADD {cloth.ticket} {cloth.style} {cloth.operation} {cloth.pieces}"
      expect @floor.send("cutting", line) == @model.add(cloth)
    }
    :report(number, counted) => {
      piles = counted.piles.map(p => "{p.style}:{p.operation}:{p.pieces}:{p.machines}:{p.setup}")
      line = "REPORT {counted.revision} {counted.capacity} {counted.style} {piles.join(" ")}"
      expect @floor.send("line-{number}", line) == @model.report(number, counted)
    }
    :cart(cart) => expect @floor.send("cutting", "CART c{cart}") == @model.load(cart)
    :settle(caller, id, accepts) => {
      line = if accepts { "ACCEPT {id}" } else { "REFUSE {id}" }
      expect @floor.send(caller, line) == @model.settle(caller, id, accepts)
    }
    :bring_back(caller, id, operation) => {
      line = "RETURN {id} {operation}"
      expect @floor.send(caller, line) == @model.bring_back(caller, id, operation)
    }
    :correct(caller, quoted, wanted) => {
      line = "CORRECT {quoted.ticket} {quoted.label()} {wanted.label()}"
      expect @floor.send(caller, line) == @model.correct(caller, quoted, wanted)
    }
    :plan(caller, number, quoted, targets) => {
      line = "PLAN line-{number} {quoted}{spell_out(targets)}"
      expect @floor.send(caller, line) == @model.plan(caller, number, quoted, targets)
    }
  }

  @sent.push(request)
}

fn Shift.one_in(edit self, times: Int) -> Bool { @rng.below(times) == 0 }

// Now and then the ticket is one that's already known.
fn Shift.add(edit self) {
  number = if @one_in(8) { @rng.below(@model.turns + 1) } else { @model.turns }
  cloth = Cloth {
    ticket: "b{number}",
    style: styles[@rng.below(2)],
    operation: operations[@rng.below(2)],
    pieces: 1 + @rng.below(6),
    turn: 0,
    arrived: 0,
  }

  @send(:add(cloth))
}

fn Shift.report(edit self) {
  var piles = List<Pile>()
  for style in styles {
    for operation in operations {
      if @one_in(5) { continue }
      pieces = if @one_in(3) { @rng.below(8) } else { 0 }
      piles.push(Pile {
        style,
        operation,
        pieces,
        machines: @rng.below(4),
        setup: if @one_in(3) { @rng.below(4) } else { 30 * @rng.below(3) },
      })
    }
  }

  number = @rng.below(3)
  style: Text = if @one_in(6) { "-" } else { styles[@rng.below(2)] }
  current = @model.lines[number].revision
  revision = if @one_in(10) { @rng.below(current + 3) } else { current }
  @send(:report(number, Line { capacity: @rng.below(20), style, revision, piles }))
}

// Any offer that has been made, or the next.
fn Shift.any_id(edit self) -> Int { 1 + @rng.below(@model.offers + 1) }

// A caller, and the offer that it names. Usually that's one of these trips, and its own.
fn Shift.pick(edit self, trips: [Trip]) -> (Text, Int) {
  var id = @any_id(), line = @rng.below(4)
  if not trips.is_empty() and not @one_in(6) {
    trip = trips[@rng.below(trips.size)]
    id = trip.id
    if not @one_in(8) { line = trip.line }
  }

  (if @one_in(4) { "supervisor" } else { "line-{line}" }, id)
}

fn Shift.answer(edit self) {
  (caller, id) = @pick(@model.open)
  @send(:settle(caller, id, accepts: not @one_in(@refuses_one_in)))
}

fn Shift.bring_back(edit self) {
  (caller, id) = @pick(@model.away)
  @send(:bring_back(caller, id, operations[@rng.below(2)]))
}

// Each part of the label may change, or none.
fn Shift.retype(edit self, take cloth: Cloth) -> Cloth {
  if @one_in(2) { cloth.style = styles[@rng.below(2)] }
  if @one_in(2) { cloth.operation = operations[@rng.below(2)] }
  if @one_in(2) { cloth.pieces = 1 + @rng.below(12) }
  cloth
}

// Any bundle may be named, but those that are queued or on carts are picked more often.
fn Shift.correct(edit self) {
  cloths = match @rng.below(3) {
    0 => @model.places().map(((cloth, _)) => cloth)
    1 => @model.open.map(trip => trip.cloth)
    else => copy @model.queued
  }

  var quoted = copy (@rng.choice(cloths) else return)
  wanted = @retype(quoted)
  if @one_in(8) { quoted = @retype(quoted) }
  if @one_in(20) { quoted.ticket = "unknown" }
  @send(:correct(if @one_in(10) { "cutting" } else { "supervisor" }, quoted, wanted))
}

// Now and then a step is for caps, which are never cut.
fn Shift.plan(edit self) {
  var targets = List<Target>()
  for _ in 0..@rng.below(5) {
    style: Text = if @one_in(8) { "cap" } else { styles[@rng.below(2)] }
    targets.push(Target { style, pieces: 1 + @rng.below(12) })
  }

  number = @rng.below(3)
  current = @model.lines[number].plan_number
  quoted = if @one_in(10) { @rng.below(current + 3) } else { current }
  caller: Text = if @one_in(10) { "line-{number}" } else { "supervisor" }
  @send(:plan(caller, number, quoted, targets))
}

// A client that got no reply sends its request again, at once or much later.
fn Shift.repeat(edit self) {
  if @sent.is_empty() { return }
  index = if @one_in(2) { @sent.size - 1 } else { @rng.below(@sent.size) }
  @send(@sent[index])
}

// Now and then the clock is set back.
fn Shift.pass_time(edit self) {
  minutes = if @one_in(25) { -5 * @rng.below(25) } else { 5 }
  @model.now += minutes
  @floor.now += 1m * minutes
}

fn Shift.expect_listing(edit self, request: Str, lines: List<Text>) {
  expect @floor.send("cutting", request) == listing(lines)
}

fn Shift.read_everything(edit self) {
  stuck = @model.bottlenecks()
  @expect_listing("BOTTLENECKS", stuck)

  // Whatever the rule, a line that holds nothing and expects nothing isn't called full.
  for number in 0..3 {
    line = @model.line_with_trips(number)
    if line.room() == line.capacity { expect not stuck.has("station line-{number} full") }
  }

  @expect_listing("PLANS", @model.plans())
  after = @rng.below(@model.handoffs.size + 1)
  @expect_listing("HANDOFFS {after}", copy @model.handoffs[after..].first_items(100))
  for number in 0..3 { @read_line(number) }
}

fn Shift.read_line(edit self, number: Int) {
  line = @model.line_with_trips(number)
  reply = @floor.send("cutting", "STATION line-{number}")
  if line.revision == 0 {
    expect reply == "ERR missing"
    expect @floor.send("cutting", "OFFERS line-{number}") == "ERR missing"
  } else {
    expect reply == "OK {line.revision} {line.room()} {line.style}"
    trips = @model.open.filter(trip => trip.line == number)
    @expect_listing("OFFERS line-{number}", trips.map(trip => trip.slip()))
  }
}

test "the node agrees with the model through a shift" (seed: u32) {
  var shift = Shift { rng: random.new(seed), refuses_one_in: each(4, 2) }
  has_plans = each(false, true)
  has_corrections = shift.one_in(2)

  // A run that's shorter than --max-silence can end while the cart that began it is on its way.
  if shift.one_in(3) { shift.model.min_run = 5 * shift.rng.below(2) }
  shift.floor.policy.min_run = 1m * shift.model.min_run
  for _ in 0..600 {
    if has_plans and shift.one_in(20) { shift.plan() }
    if has_corrections and shift.one_in(5) { shift.correct() }
    match shift.rng.below(21) {
      0..=1 => shift.add()
      2..=5 => shift.report()
      6..=9 => shift.send(:cart(shift.rng.below(4)))
      10..=12 => shift.answer()
      13 => shift.bring_back()
      14..=15 => shift.repeat()
      16..=17 => shift.read_everything()
      else => shift.pass_time()
    }
  }

  for (cloth, place) in shift.model.places() {
    expect shift.floor.send("cutting", "BUNDLE {cloth.ticket}")
      == "OK {cloth.style} {cloth.operation} {cloth.pieces} {place}"
  }
}
