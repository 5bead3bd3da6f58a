// The mean motions of the sun and the moon, from Meeus, "Astronomical Algorithms", chapters 25
// and 47. Dates are in days from the epoch, which is noon at Greenwich on 1 January 2000.
import time { Date }
import ./builder { Builder, Operand }
import ./numerics { angle, angle_word }

// An angle that grows steadily. Both fields are in degrees.
pub data Motion { at_epoch: F64, per_day: F64 }

// Light takes eight minutes to arrive, so the sun seems to lag by this many degrees.
pub const aberration = 0.00569

pub const sun_longitude = Motion { at_epoch: 280.46646 - aberration, per_day: 0.98564736 }
pub const sun_anomaly = Motion { at_epoch: 357.5291092, per_day: 0.98560028 }
pub const mean_elongation = Motion { at_epoch: 297.8501921, per_day: 12.190749114 }
pub const moon_anomaly = Motion { at_epoch: 134.9633964, per_day: 13.064992950 }
pub const moon_from_node = Motion { at_epoch: 93.2720950, per_day: 13.229350240 }

// Where a run takes up its year. The year began at `new_year`, and `days_gone` of its days come
// before the run's first. `true_noon` is the word that the sun's last midnight in those days left
// for the next one to start from.
pub data Start { new_year: F64, days_gone: Int = 0, true_noon: i32 = 0 }

// The year begins by a clock that's `zone` hours ahead of Greenwich.
pub fn Start.of_year(year: time.Year, zone: F64) -> Start {
  date = Date { year, month: 1, day: 1 }
  days = time.days_between(Date { year: 2000, month: 1, day: 1 }, date)
  Start { new_year: F64(days) - 0.5 - zone / 24.0 }
}

// A word on the drum that follows a Motion, a day at a time.
pub type Dial { angle: Operand, per_day: F64 }

// The dial is set for `time_of_day`, a fraction of a day after midnight. It's as it would be if it
// were set at New Year, and advanced for each day that's gone. A day's turn is rounded, so that's
// not quite the same as setting it on the later day.
pub fn Dial.new(edit code: Builder, motion: Motion, start: Start, time_of_day: F64) -> Dial {
  setting = angle_word(motion.at_epoch + motion.per_day * (start.new_year + time_of_day))
  Dial {
    angle: code.variable(i32.wrap(setting + start.days_gone * angle_word(motion.per_day))),
    per_day: motion.per_day,
  }
}

// Loads the angle as it will be after a fraction of a day.
pub fn Dial.load_after(self, edit code: Builder, days: Operand) {
  code.load(days)
  code.multiply(angle(@per_day))
  code.add(@angle)
}

pub fn Dial.advance(self, edit code: Builder) {
  code.load(@angle)
  code.add(angle(@per_day))
  code.store(@angle)
}
