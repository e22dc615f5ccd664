// The time limits that a factory can set for itself.
import cli
import ./bundles { Job }
import ./names { Name }
import ./offers { Offer }
import ./stations { Station }

pub data Policy {
  max_silence: Duration = 10m,  // how long a station's report is believed
  min_run: Duration = 30m,      // how long a station keeps a new style, on top of its setup
  max_wait: Duration = 1h,      // how long a bundle waits before it's promoted
} where max_silence > 0s, "--max-silence has to be more than 0"

pub Policy is cli.Cli

// A start in the far future means that the clock was set back, so it counts as long past.
fn is_recent(start: Moment, limit: Duration, now: Moment) -> Bool { (now - start).abs() < limit }

// A name that ends in `_spec` is the check on the function that's named without it. Claims use the
// check, which shares no arithmetic with the code, so that one slip can't change both.
pub spec fn is_recent_spec(start: Moment, limit: Duration, now: Moment) -> Bool {
  now - start < limit and start - now < limit
}

pub fn Policy.is_silent(self, station: Station, now: Moment) -> Bool {
  not is_recent(station.reported, @max_silence, now)
}

// A refusal shows that the station's report was wrong, so it gets no offers until its next one.
pub fn Policy.believes(self, station: Station, now: Moment) -> Bool {
  not station.has_refused and not @is_silent(station, now)
}

pub spec fn Policy.believes_spec(self, station: Station, now: Moment) -> Bool {
  not station.has_refused and is_recent_spec(station.reported, @max_silence, now)
}

// Its last two offers to end were both refused, and the later one lately. Its reports have been no
// guide to what it will take, so they don't end the doubt.
pub fn Policy.is_doubted(self, station: Station, now: Moment) -> Bool {
  station.refusal_streak is :several(latest) and is_recent(latest, @max_silence, now)
}

pub spec fn Policy.is_doubted_spec(self, station: Station, now: Moment) -> Bool {
  station.refusal_streak is :several(latest) and is_recent_spec(latest, @max_silence, now)
}

// Whether the run that began with the station's last change of style is still going.
pub fn Policy.is_in_minimum_run(self, station: Station, now: Moment) -> Bool {
  claim result
    == (station.run_started is some(start) and @run_lasts(station, station.style, start, now))

  station.run_started is some(start)
    and is_recent(start, @min_run + 1m * station.longest_setup(), now)
}

// Whether a run of that style, from `start`, has yet to allow for the minimum on top of each setup
// that the station needs for it.
pub spec fn Policy.run_lasts(
  self,
  station: Station,
  style: Name?,
  start: Moment,
  now: Moment,
) -> Bool {
  is_recent_spec(start, @min_run, now) or any job: Job {
    style == job.style
      and station.machines_for(job) > 0
      and is_recent_spec(start, @min_run + 1m * station.reported_setup(job), now)
  }
}

pub fn Policy.is_overdue(self, arrived: Moment, now: Moment) -> Bool {
  not is_recent(arrived, @max_wait, now)
}

// Such an offer stays reserved, but its bundle is no longer expected at its station.
pub fn Policy.is_unanswered(self, offer: Offer, now: Moment) -> Bool {
  not is_recent(offer.made, @max_silence, now)
}
