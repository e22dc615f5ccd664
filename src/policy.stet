// The time limits that a factory can set for itself.
import ./stations { Station }

pub data Policy {
  max_silence: Duration = 10m,  // How long a report is believed.
}

// A report from the far future means that the clock was set back, so its age isn't known.
pub fn Policy.is_silent(self, station: Station, now: Moment) -> Bool {
  (now - station.reported).abs() >= @max_silence
}
