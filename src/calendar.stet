// Time in the city is counted in steps, so that fractions of a day are exact.

pub const steps_per_day = 60
