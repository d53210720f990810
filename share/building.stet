// The building's settings. A form shows the message that follows each `where`.
import json { Json }
import time { TimeOfDay }
import zone

pub type Name = Text
  where not it.is_blank() and it.char_count() <= 80, "Enter a name of up to 80 characters."

pub type Remark = Text where it.char_count() <= 500, "Keep this to 500 characters."

// The number of whole days between the day of posting and the day of the visit.
pub type NoticeDays = Int where 1 <= it <= 60, "Enter from 1 to 60 days."

// The most apartments that the technician can enter in a day.
pub type DailyLimit = Int where 1 <= it <= 1000, "Enter from 1 to 1,000, or leave it blank."

pub type Weekday = Int where 1 <= it <= 7  // Monday is 1.
pub type Workdays = List<Weekday> where 1 <= it.size <= 7, "Choose at least one day."

pub data Hours { from: TimeOfDay, until: TimeOfDay }
  where from < until, "The visit has to end after it starts."

pub fn Hours.text(self) -> Text { "{clock_text(@from)} to {clock_text(@until)}" }

fn clock_text(at: TimeOfDay) -> Text {
  zone.format("%-I:%M %p", Moment.from_ms(at.ms_since_midnight()))
}

pub data Building {
  name: Name = "Our building",
  contact: Remark = "",
  zone: Text = "UTC",
  notice_days: NoticeDays = 2,
  workdays: Workdays = [1, 2, 3, 4, 5],
  hours: Hours = Hours { from: on_the_hour(9), until: on_the_hour(13) },
  daily_limit: DailyLimit? = none,
}

pub Building is Json

pub fn Building.has_room_for(self, load: Int) -> Bool {
  limit = @daily_limit else return true
  load <= limit
}

pub fn on_the_hour(hour: time.Hour) -> TimeOfDay { TimeOfDay { hour, minute: 0, second: 0, ms: 0 } }
