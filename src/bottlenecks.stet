// Finds where work is stuck, and why.
import ./backlogs { Backlog, Backlogs, Waiting }
import ./bundles { Job }
import ./intake { Intake }
import ./names { Name }
import ./policy { Policy }
import ./state { State }
import ./stations { Queue }
import ./views

const max_lines_of_a_kind = 100

// Why a queue's oldest bundle isn't going to a station. The later the case, the nearer it is to
// going, and a queue is reported with its nearest.
type Cause =
  | no_station  // The station has no machines for it.
  | no_report   // The station has to report again before it gets offers.
  | no_room     // The bundle doesn't fit, or the room is being saved for an overdue one.
  | planned     // The station's plan keeps that style out.
  | changeover  // The station is in its minimum run of another style.
  | backed_up   // The station's own queue is at least as long as what it could hold of this one.
  | no_cart     // It could go now.

// Returns the lines of the report: queues, stations, offers, bundles and then unfed stations.
pub fn report(state: State, policy: Policy, now: Moment) -> List<Text> {
  backlogs = views.all_backlogs(state, policy, now)
  outlooks = views.all_outlooks(state, policy, now)
  var intakes = List<(Name, Intake)>()
  for name, outlook in outlooks { intakes.push((name, Intake(outlook, backlogs))) }

  queue_lines(intakes, backlogs, policy, now)
    + station_lines(intakes, backlogs, policy, now)
    + offer_lines(state, policy, now)
    + bundle_lines(state)
    + unfed_lines(intakes)
}

// The longest queues that are stuck, or that have overdue bundles for want of carts.
fn queue_lines(
  intakes: [(Name, Intake)],
  backlogs: Backlogs,
  policy: Policy,
  now: Moment,
) -> List<Text> {
  causes = nearest_causes(intakes, backlogs, policy, now)
  var lines = List<Text>()
  for entry in backlogs.entry_list().sorted_by(entry => -entry.value.pieces) {
    cause = causes.get(entry.key) else :no_station
    overdue = entry.value.overdue_bundles
    if cause is :no_cart and overdue == 0 { continue }
    lines.push("queue {entry.key.describe()} {cause.name} {entry.value.pieces} {overdue}")
    if lines.size == max_lines_of_a_kind { break }
  }

  lines
}

// A job is left out if no station has machines for it.
fn nearest_causes(
  intakes: [(Name, Intake)],
  backlogs: Backlogs,
  policy: Policy,
  now: Moment,
) -> Map<Job, Cause> {
  var causes = Map<Job, Cause>()
  for (_, intake) in intakes {
    for job, queue in intake.outlook.expected.queues {
      backlog = backlogs.get(job) else continue
      cause = cause_at(intake, job, queue, backlog, policy, now)
      if Int(cause) > Int(causes.get(job) else :no_station) { causes[job] = cause }
    }
  }

  causes
}

fn cause_at(
  intake: Intake,
  job: Job,
  queue: Queue,
  backlog: Backlog,
  policy: Policy,
  now: Moment,
) -> Cause {
  oldest = backlog.bundles.first() else panic("a backlog has a bundle")
  if queue.machines == 0 { return :no_station }
  if not policy.believes(intake.outlook.expected, now) { return :no_report }
  if lacks_room(intake, oldest) { return :no_room }
  if not intake.plan_allows(job) { return :planned }
  if not intake.is_open_to(job) { return :changeover }
  if not oldest.is_overdue and intake.difference(backlog, queue) <= 0 { return :backed_up }
  :no_cart
}

fn lacks_room(intake: Intake, bundle: Waiting) -> Bool {
  bundle.pieces > intake.room
    or (intake.promoted is some((_, promoted)) and promoted.pieces > intake.room)
}

// The stations that have refused, are silent or are full. Each is listed as the first that applies.
fn station_lines(
  intakes: [(Name, Intake)],
  backlogs: Backlogs,
  policy: Policy,
  now: Moment,
) -> List<Text> {
  var lines = List<Text>()
  for (name, intake) in intakes {
    station = intake.outlook.expected
    if station.has_refused or policy.is_doubted(station, now) {
      lines.push("station {name} refused")
    } else if policy.is_silent(station, now) {
      lines.push("station {name} silent")
    } else if is_full(intake, backlogs) {
      lines.push("station {name} full")
    }
  }

  lines
}

// A bundle that the station couldn't hold even if it were empty doesn't make it full.
fn is_full(intake: Intake, backlogs: Backlogs) -> Bool {
  outlook = intake.outlook
  outlook.expected.queues.any((job, queue) => {
    queue.machines > 0
      and backlogs.get(job)?.oldest_that_fits(outlook.room_when_empty()) is some(next)
      and lacks_room(intake, next)
  })
}

// The oldest offers that nobody has answered.
fn offer_lines(state: State, policy: Policy, now: Moment) -> List<Text> {
  unanswered = state.offered
    .all_by(it => it.id)
    .to_list()
    .filter(((_, offer)) => policy.is_unanswered(offer, now))
  unanswered.first_items(max_lines_of_a_kind).map(((ticket, offer)) => "offer {offer.slip(ticket)}")
}

// The bundles here that have been refused the most, which may themselves be bad.
fn bundle_lines(state: State) -> List<Text> {
  var refused = state.queued.all().map(row => (row.key(), row.read(bundle => bundle.refusals)))
    + state.offered.all().map(row => (row.key(), row.read(offer => offer.bundle.refusals)))
  refused.retain(((_, refusals)) => refusals >= 2)
  refused.sort_by(((ticket, refusals)) => (-refusals, ticket[..]))
  refused.first_items(max_lines_of_a_kind).map(((ticket, refusals)) => "bundle {ticket} {refusals}")
}

// The stations that have a planned style, and aren't fed.
fn unfed_lines(intakes: [(Name, Intake)]) -> List<Text> {
  intakes.filter_map(((name, intake)) => {
    style = try intake.outlook.expected.plan.style()
    if intake.allowed is :planned_style(_) { none } else { "unfed {name} {style}" }
  })
}
