// How the page puts things into words.
import locale
import time { Date }
import ../../share/schedule { Schedule }
import ../../src/pickings { Kilos }
import ../../src/plots { Details }
import ../../src/roles { Role }

pub table role_title(role: Role) -> Str {
  :farmer      => "Farmer"
  :crew_leader => "Crew leader"
  :clerk       => "Clerk"
}

// As in "Hill of Ann".
pub fn plot_of_farmer(details: Details) -> Text { "{details.name} of {details.farmer}" }

// As in "Ann's Hill", which is how a swap's refusals name it too.
pub fn farmers_plot(details: Details) -> Text { "{details.farmer}'s {details.name}" }

pub fn bush_count(count: Int) -> Text {
  if count == 1 { "1 bush" } else { "{count.with_commas()} bushes" }
}

pub fn weight(kilos: Kilos) -> Text { "{locale.number(kilos, decimals: 1)} kg" }

// The sum may be more than one picking can weigh, so it's added up in tenths of a kilo.
pub fn total_weight(weights: [Kilos]) -> Text {
  tenths = weights.sum(kilos => kilos.units)
  "{(tenths / 10).with_commas()}.{tenths % 10} kg"
}

// As in "yesterday" or "in 4 days".
pub fn from_today(today: Date, day: Date) -> Text {
  count = time.days_between(today, day)
  match count {
    -1 => "yesterday"
    0 => "today"
    1 => "tomorrow"
    else => if count < 0 { "{-count} days ago" } else { "in {count} days" }
  }
}

// How long the shoots will have grown by that day.
pub fn growth_by(schedule: Schedule, day: Date) -> Text {
  count = time.days_between(schedule.last_picked, day)
  "{count.with_noun("day", "days")} after the last picking"
}
