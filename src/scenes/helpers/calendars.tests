// Writes the calendars that the scenes run with.
import ../../helpers { march }

pub const every_day = `"days": ["mon", "tue", "wed", "thu", "fri", "sat", "sun"]`
pub const to_done = `"moved_to": "done"`

// Lets one date have several files in a folder, such as orders_2027-03-01_again.csv.
pub const any_suffix = `orders_{YYYY-MM-DD}*.csv`

// Returns a feed that's due at 10:00, and has these optional fields too. With no pattern, its files
// are named as in NAME_2027-03-01.csv.
pub fn feed(
  fields: Str = "",
  name: Str = "orders",
  folder: Str = "in",
  pattern: Str? = none,
  from: Str = "2027-03-01",
) -> Text {
  usual_pattern = "{name}_\{YYYY-MM-DD}.csv"
  required = "\"name\": \"{name}\", \"folder\": \"{folder}\", \"from\": \"{from}\", "
    + "\"pattern\": \"{pattern else usual_pattern}\", \"due\": \"10:00\""
  if fields.is_empty() { "\{{required}}" } else { "\{{required}, {fields}}" }
}

// `holidays` are days in March.
pub fn calendar(feeds: [Text], zone: Str? = "UTC", holidays: [Int] = []) -> Text {
  zone_field: Text = if zone is some(name) { "\"zone\": \"{name}\", " } else { "" }
  "\{{zone_field}\"holidays\": {dates(holidays)}, \"feeds\": [{feeds.join(", ")}]}"
}

// Returns these days in March as a JSON list.
pub fn dates(days: [Int]) -> Text { "[{days.map(day => "\"{march(day)}\"").join(", ")}]" }
