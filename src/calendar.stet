// Numbers the periods of a calendar, and makes starting points from dates. All of it is in UTC. For
// local time or working days, number the periods yourself, and make each Origin by hand.
import time
import ./forecast { Origin }

pub type Step = Int where it >= 1

// A week begins on Monday. Period 0 is the one that holds the start of 1970.
pub type Calendar = hourly | daily | weekly | monthly | quarterly | yearly

// Returns the period that holds this hour of this date.
pub fn Calendar.period(self, date: time.Date, hour: time.Hour = 0) -> Int {
  months = (date.year - 1970) * 12 + date.month - 1
  match self {
    :hourly => date.day_number() * 24 + hour
    :daily => date.day_number()
    :weekly => (date.day_number() + 3).floor_div(7)  // 1970 began on a Thursday.
    :monthly => months
    :quarterly => months.floor_div(3)
    :yearly => date.year - 1970
  }
}

// Returns a starting point from which horizon 1 is the period that's under way.
pub fn Calendar.origin(self, date: time.Date, hour: time.Hour = 0) -> Origin {
  Origin { at: date.start_of_day() + 1h * hour, period: @period(date, hour) - 1 }
}

// Returns a starting point at the first moment of every `step`th period that begins on the dates
// from `first` through `last`.
pub fn Calendar.origins(self, first: time.Date, last: time.Date, step: Step = 1) -> List<Origin> {
  var starts = List<Origin>()
  for date in first.through(last) {
    if self is :hourly {
      for hour in 0..24 { starts.push(@origin(date, hour)) }
    } else if @begins_on(date) {
      starts.push(@origin(date))
    }
  }

  starts.chunks(step).map(group => group[0])
}

fn Calendar.begins_on(self, date: time.Date) -> Bool {
  match self {
    :hourly | :daily => true
    :weekly => date.weekday() == 1
    :monthly => date.day == 1
    :quarterly => date.day == 1 and date.month % 3 == 1
    :yearly => date.day == 1 and date.month == 1
  }
}
