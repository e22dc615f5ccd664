// What one station will take from this node at the moment, going by its outlook.
import ./backlogs { Backlog, Backlogs, Waiting, lists }
import ./bundles { Job }
import ./names { Name }
import ./outlook { Outlook }
import ./stations { Queue }

// Which styles a station's plan lets in.
pub type Allowed =
  | any_style            // It has no step left, or it's idle and isn't fed.
  | planned_style(Name)  // It's fed.
  | current_style        // It's busy and isn't fed.

pub type Intake {
  pub readonly outlook: read Outlook,
  pub readonly room: Int,
  pub readonly room_when_done: Int,  // Once it has sewn all that it has machines for.
  pub readonly keeps_style: Bool,
  pub readonly allowed: Allowed,

  // The oldest overdue bundle that it can take, now or once it has sewn what it holds. It takes
  // nothing else first, or small bundles could keep a large one out for ever.
  pub readonly promoted: (Job, Waiting)? = none,
}
  claim if @promoted is some((job, _)) { @is_open_to(job) }

// The check on `Intake.is_open_to`. The station has machines for the job, and neither its plan nor
// a minimum run keeps it to another style.
pub spec fn welcomes(outlook: Outlook, job: Job, backlogs: Backlogs) -> Bool {
  station = outlook.expected
  station.machines_for(job) > 0
    and suits_plan(outlook, job, backlogs)
    and (station.style == job.style
      or not outlook.is_in_run
      or (not station.is_busy()
        and (is_fed(outlook, backlogs) or not can_continue_style_spec(outlook, backlogs))))
}

// The check on `Intake.plan_allows`.
pub spec fn suits_plan(outlook: Outlook, job: Job, backlogs: Backlogs) -> Bool {
  station = outlook.expected
  if is_fed(outlook, backlogs) { return station.planned_style() == job.style }
  station.planned_style() is none or not station.is_busy() or station.style == job.style
}

// Whether a bundle of its planned style is queued that it can take, now or once it has sewn what it
// holds.
pub spec fn is_fed(outlook: Outlook, backlogs: Backlogs) -> Bool {
  station = outlook.expected
  any job: Job {
    station.planned_style() == job.style and station.machines_for(job) > 0 and any bundle: Waiting {
      lists(backlogs, job, bundle) and bundle.pieces <= outlook.room_when_done_spec()
    }
  }
}

spec fn can_continue_style_spec(outlook: Outlook, backlogs: Backlogs) -> Bool {
  station = outlook.expected
  any job: Job {
    station.style == job.style and station.machines_for(job) > 0 and any bundle: Waiting {
      lists(backlogs, job, bundle) and bundle.pieces <= outlook.room_spec()
    }
  }
}

// Whether this is an overdue bundle that the station can take, now or once it has sewn what it
// holds.
pub spec fn is_owed(outlook: Outlook, job: Job, bundle: Waiting, backlogs: Backlogs) -> Bool {
  lists(backlogs, job, bundle)
    and bundle.is_overdue
    and welcomes(outlook, job, backlogs)
    and bundle.pieces <= outlook.room_when_done_spec()
}

pub fn Intake.new(outlook: Outlook, backlogs: Backlogs) -> Intake {
  claim identical(result.outlook, outlook)
    and result.room == outlook.room_spec()
    and result.room_when_done == outlook.room_when_done_spec()
  claim every job: Job { result.is_open_to(job) == welcomes(outlook, job, backlogs) }

  claim every job: Job {
    result.plan_allows(job) == suits_plan(outlook, job, backlogs)
  }

  // The promoted bundle is the oldest that the station is owed.
  claim if result.promoted is some((job, bundle)) { is_owed(outlook, job, bundle, backlogs) }

  claim every job: Job {
    every bundle: Waiting {
      if is_owed(outlook, job, bundle, backlogs) {
        result.promoted is some((_, first)) and first.turn <= bundle.turn
      }
    }
  }

  allowed = allowed_by_plan(outlook, backlogs)

  // During its minimum run, only an idle station changes style: to follow its plan, or if it would
  // otherwise stay idle.
  keeps_style = outlook.is_in_run
    and (outlook.expected.workable_load() > 0
      or (allowed is not :planned_style(_) and can_continue_style(outlook, backlogs)))

  var intake = Intake {
    outlook,
    room: outlook.room(),
    room_when_done: outlook.room_when_done(),
    keeps_style,
    allowed,
  }

  intake.promoted = intake.oldest_overdue(backlogs)
  intake
}

spec fn Intake.may_promote(self, job: Job, bundle: Waiting, backlogs: Backlogs) -> Bool {
  lists(backlogs, job, bundle)
    and bundle.is_overdue
    and @is_open_to(job)
    and bundle.pieces <= @room_when_done
}

fn Intake.oldest_overdue(self, backlogs: Backlogs) -> (Job, Waiting)? {
  claim if result is some((job, bundle)) { @may_promote(job, bundle, backlogs) }
  claim every job: Job {
    every bundle: Waiting {
      if @may_promote(job, bundle, backlogs) {
        result is some((_, first)) and first.turn <= bundle.turn
      }
    }
  }

  var overdue = List<(Job, Waiting)>()
  for job, _ in @outlook.expected.queues {
    invariant every (each, bundle) in overdue { @may_promote(each, bundle, backlogs) }
    invariant every each: Job {
      every bundle: Waiting {
        if @may_promote(each, bundle, backlogs) and not _rest.has(each) {
          any (_, first) in overdue { first.turn <= bundle.turn }
        }
      }
    }

    if not @is_open_to(job) { continue }
    bundle = backlogs.get(job)?.oldest_overdue_that_fits(@room_when_done) else continue
    overdue.push((job, bundle))
  }

  overdue.min_by(((_, bundle)) => bundle.turn)
}

// Whether a bundle is queued here that the station could take with no change of style.
fn can_continue_style(outlook: Outlook, backlogs: Backlogs) -> Bool {
  claim result == can_continue_style_spec(outlook, backlogs)

  outlook.expected.style is some(style) and has_bundle_for(outlook, style, outlook.room(), backlogs)
}

fn allowed_by_plan(outlook: Outlook, backlogs: Backlogs) -> Allowed {
  claim (result is :planned_style(_)) == is_fed(outlook, backlogs)

  style = outlook.expected.plan.style() else return :any_style
  if has_bundle_for(outlook, style, outlook.room_when_done(), backlogs) {
    return :planned_style(style)
  }

  if outlook.expected.workable_load() > 0 { :current_style } else { :any_style }
}

// Whether a bundle of that style is queued that fits in `room`, and that the station can sew.
fn has_bundle_for(outlook: Outlook, style: Name, room: Int, backlogs: Backlogs) -> Bool {
  outlook.expected.queues.any((job, _) => {
    job.style == style
      and outlook.expected.can_do(job)
      and backlogs.get(job)?.oldest_that_fits(room) is not none
  })
}

pub fn Intake.plan_allows(self, job: Job) -> Bool {
  match @allowed {
    :any_style => true
    :planned_style(style) => job.style == style
    :current_style => @outlook.expected.is_set_up_for(job)
  }
}

pub fn Intake.is_open_to(self, job: Job) -> Bool {
  station = @outlook.expected
  station.can_do(job) and @plan_allows(job) and (station.is_set_up_for(job) or not @keeps_style)
}

// How much longer this node's queue is than the station's own. A bundle that the station could
// never hold is no reason to send it others, so that doesn't count.
pub fn Intake.difference(self, backlog: Backlog, queue: Queue) -> Int {
  backlog.pieces_that_fit(@room_when_done) - queue.pieces
}
