// What one station will take from this node at the moment.
import ./backlogs { Backlogs }
import ./bundles { Job }
import ./policy { Policy }
import ./stations { Station }

pub data Intake { station: read Station, room: Int, keeps_style: Bool }

// During its minimum run, a station changes style only if it would otherwise stand idle.
pub fn Intake.new(station: Station, backlogs: Backlogs, policy: Policy, now: Moment) -> Intake {
  keeps_style = policy.is_in_minimum_run(station, now)
    and (station.workable_load() > 0 or can_continue_style(station, backlogs))
  Intake { station, room: station.room(), keeps_style }
}

// Whether a bundle is queued here that the station could take with no change of style.
fn can_continue_style(station: Station, backlogs: Backlogs) -> Bool {
  room = station.room()
  station.queues.any((job, _) => {
    station.is_set_up_for(job)
      and station.can_do(job)
      and backlogs.get(job)?.oldest_that_fits(room) is not none
  })
}

pub fn Intake.is_open_to(self, job: Job) -> Bool {
  @station.can_do(job) and (@station.is_set_up_for(job) or not @keeps_style)
}
