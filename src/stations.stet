// What this node knows about a neighboring station.
import server/store
import ./bundles { Bundle, Job }
import ./names { Name }
import ./plans { Plan }
import ./rejection { Rejection }

pub const max_queues = 64

pub type Pieces = Int where 0 <= it <= 10_000_000
pub type Machines = Int where 0 <= it <= 1_000
pub type SetupMinutes = Int where 0 <= it <= 1_440

// A station's queue for one job.
pub data Queue {
  pieces: Size,
  machines: Machines,
  setup_minutes: SetupMinutes,  // How long it takes to change to this job from another style.
}

pub data Report {
  capacity: Pieces,  // For all of its queues together.
  style: Name?,      // What it will be set up for once it has sewn all that it holds.
  queues: Map<Job, Queue>,
}

// How many offers a station has refused since its last handoff.
pub type RefusalStreak = zero | one | several(latest: Moment)

// A station's latest report, with the bundles that it has received since, and its plan.
pub data Station {
  capacity: Int,
  style: Name?,
  run_started: Moment?,  // When it changed to that style, if this node saw it change.
  queues: Map<Job, Queue>,
  reported: Moment,
  revision: Int,              // Counts its reports and handoffs.
  has_refused: Bool = false,  // Whether it has refused an offer since its report.
  refusal_streak: RefusalStreak = :zero,
  plan: Plan = Plan {},
}

pub Station is store.Row { refusal_streak as "refusals" }  // The name that it's saved under.

pub fn Station.from_report(take report: Report, previous: Station?, now: Moment) -> Station {
  Report { capacity, style, queues } = take report
  var station = Station { capacity, style, run_started: none, queues, reported: now, revision: 1 }
  if previous is some(earlier) {
    station.revision = earlier.revision + 1
    station.refusal_streak = earlier.refusal_streak
    station.plan = earlier.plan

    // Otherwise a busy station that doesn't name its style could change it with every cart.
    if station.style is none and station.workable_load() > 0 { station.style = earlier.style }
    station.run_started = if station.style == earlier.style { earlier.run_started } else { now }
  }

  station
}

// The pieces that it holds.
pub fn Station.load(self) -> Int { @queues.values().sum(queue => queue.pieces) }

pub spec fn Station.load_spec(self) -> Int { @queues.values().sum(queue => queue.pieces) }

// The part of its load that it has machines for.
pub fn Station.workable_load(self) -> Int {
  claim result == @load_spec() - @pieces_stuck()
  claim (result > 0) == @is_busy()

  @queues.values().sum(queue => if queue.machines > 0 { queue.pieces } else { 0 })
}

// This is negative if the station holds more than it should.
pub fn Station.room(self) -> Int { @capacity - @load() }

pub fn Station.can_do(self, job: Job) -> Bool {
  @queues.get(job) is some(queue) and queue.machines > 0
}

pub fn Station.is_set_up_for(self, job: Job) -> Bool { @style == job.style }

// The longest that it takes to set up for its own style, among the jobs that it has machines for.
pub fn Station.longest_setup(self) -> SetupMinutes {
  claim every job: Job {
    if @style == job.style and @machines_for(job) > 0 { @reported_setup(job) <= result }
  }

  claim result == 0 or any job: Job {
    @style == job.style and @machines_for(job) > 0 and @reported_setup(job) == result
  }

  setups = @queues.filter_map((job, queue) => if queue.machines > 0 and @is_set_up_for(job) {
    queue.setup_minutes
  } else {
    none
  })

  setups.max() else 0
}

// These are for claims, which share no arithmetic with the code that they check.
pub spec fn Station.machines_for(self, job: Job) -> Int { @queues.get(job)?.machines else 0 }
pub spec fn Station.pieces_for(self, job: Job) -> Int { @queues.get(job)?.pieces else 0 }
pub spec fn Station.reported_setup(self, job: Job) -> Int { @queues.get(job)?.setup_minutes else 0 }
pub spec fn Station.has_room_for(self, pieces: Int) -> Bool { @load_spec() + pieces <= @capacity }

// What it would still hold after sewing all that it has machines for.
pub spec fn Station.pieces_stuck(self) -> Int {
  @queues.values().sum(queue => if queue.machines == 0 { queue.pieces } else { 0 })
}

pub spec fn Station.planned_style(self) -> Name? {
  if @plan.steps.size == 0 { none } else { @plan.steps[0].style }
}

pub spec fn Station.is_busy(self) -> Bool {
  any job: Job { @machines_for(job) > 0 and @pieces_for(job) > 0 }
}

// Whether the record is just what the report says, and is believed from `now`. A busy station that
// names no style keeps its last.
pub spec fn Station.repeats(self, report: Report, last_style: Name?, now: Moment) -> Bool {
  @capacity == report.capacity
    and @style == (if report.style is none and @is_busy() { last_style } else { report.style })
    and identical(@queues, report.queues)
    and @reported == now
    and not @has_refused
}

// Whether the record is `earlier` with one more bundle, in the right queue.
pub spec fn Station.has_gained(self, earlier: Station, bundle: Bundle) -> Bool {
  @capacity == earlier.capacity
    and @style == bundle.job.style
    and @reported == earlier.reported
    and @has_refused == earlier.has_refused
    and @load_spec() == earlier.load_spec() + bundle.pieces
    and every job: Job {
      @pieces_for(job)
          == earlier.pieces_for(job) + (if job == bundle.job { bundle.pieces } else { 0 })
        and @machines_for(job) == earlier.machines_for(job)
        and @reported_setup(job) == earlier.reported_setup(job)
    }
}

// The bundle has to fit beside that many `reserved` pieces.
pub fn Station.check_can_take(self, bundle: Bundle, reserved: Int = 0) {
  claim succeeds == (@machines_for(bundle.job) > 0 and @has_room_for(reserved + bundle.pieces))

  if not @can_do(bundle.job) { fail Rejection.unable }
  if bundle.pieces > @room() - reserved { fail Rejection.no_room }
}

pub fn Station.refuse(edit self, now: Moment) {
  @has_refused = true
  @refusal_streak = if @refusal_streak is :zero { :one } else { :several(now) }
}

// A job that the station has stopped reporting still takes up room, in a queue with no machines.
pub fn Station.receive(edit self, bundle: Bundle, at: Moment) {
  claim @has_gained(old self, bundle)
    and @revision == old @revision
    and @refusal_streak == old @refusal_streak
  claim @run_started == (if old @style == bundle.job.style { old @run_started } else { at })
  claim @plan.number == (old @plan).number
    and @plan.steps == plans.steps_after((old @plan).steps, bundle)

  queue = @queues.get(bundle.job) else Queue { pieces: 0, machines: 0, setup_minutes: 0 }
  @queues[bundle.job] = Queue { ..queue, pieces: queue.pieces + bundle.pieces }
  @plan.count(bundle)
  if not @is_set_up_for(bundle.job) {
    @style = bundle.job.style
    @run_started = at
  }
}
