// What one station will take from this node at the moment.
import ./backlogs { Backlogs, Waiting, lists }
import ./bundles { Job }
import ./policy { Policy }
import ./stations { Station }

pub type Intake {
  pub readonly station: read Station,
  pub readonly room: Int,
  pub readonly keeps_style: Bool,

  // The oldest overdue bundle that it can take, now or once it has sewn what it holds. It takes
  // nothing else first, or small bundles could keep a large one out for ever.
  pub readonly promoted: (Job, Waiting)? = none,
}
  claim if @promoted is some((job, _)) { @is_open_to(job) }

pub fn Intake.new(station: Station, backlogs: Backlogs, policy: Policy, now: Moment) -> Intake {
  // During its minimum run, a station changes style only if it would otherwise stand idle.
  keeps_style = policy.is_in_minimum_run(station, now)
    and (station.workable_load() > 0 or can_continue_style(station, backlogs))

  var intake = Intake { station, room: station.room(), keeps_style }
  intake.promoted = intake.oldest_overdue(backlogs)
  intake
}

fn Intake.oldest_overdue(self, backlogs: Backlogs) -> (Job, Waiting)? {
  claim if result is some((job, bundle)) { @is_open_to(job) and lists(backlogs, job, bundle) }

  room_when_done = @room + @station.workable_load()
  var overdue = List<(Job, Waiting)>()
  for job, _ in @station.queues {
    if not @is_open_to(job) { continue }
    bundle = backlogs.get(job)?.oldest_overdue_that_fits(room_when_done) else continue
    overdue.push((job, bundle))
  }

  overdue.min_by(((_, bundle)) => bundle.turn)
}

// Whether a bundle is queued here that the station could take with no change of style.
fn can_continue_style(station: Station, backlogs: Backlogs) -> Bool {
  room = station.room()
  station.queues.any((job, _) => {
    station.is_set_up_for(job)
      and station.can_do(job)
      and backlogs.get(job)?.oldest_that_fits(room) is not none
  })
}

pub fn Intake.is_open_to(self, job: Job) -> Bool {
  @station.can_do(job) and (@station.is_set_up_for(job) or not @keeps_style)
}
