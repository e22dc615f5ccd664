// The time limits that a factory can set for itself.
import cli
import ./stations { Station }

pub data Policy {
  max_silence: Duration = 10m,  // how long a station's report is believed
} where max_silence > 0s, "--max-silence has to be more than 0"

pub Policy is cli.Cli

// A report from the far future means that the clock was set back, so its age isn't known.
pub fn Policy.is_silent(self, station: Station, now: Moment) -> Bool {
  (now - station.reported).abs() >= @max_silence
}

// A refusal shows that the station's report was wrong, so it gets no offers until its next one.
pub fn Policy.believes(self, station: Station, now: Moment) -> Bool {
  not station.has_refused and not @is_silent(station, now)
}
