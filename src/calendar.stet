// Time in the city is counted in steps, so that fractions of a day are exact.

pub const steps_per_day = 60

// Counts one more step of something that lasts for `days`. It's none once they have all run.
pub fn count_step(steps_run: Size, days: Size) -> Size? {
  if steps_run + 1 < days * steps_per_day { steps_run + 1 } else { none }
}
