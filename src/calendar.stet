// The business's own days, in the time zone that main gives.
import settings
import time { Date }
import zone { Zone }

pub fn today() -> Date { settings.Given<Zone>.get().to_local(Clock.now()).date }

pub fn start_of(day: Date) -> Moment { settings.Given<Zone>.get().start_of_day(day) }
