// A species' limits as people read and type them.
import ./species { ChurnLimit, DropLimit, Limits, Room, RunLimit, SpeedLimit }
import ./units { Meters, MetersPerSecond }

pub table Limit | label: Str                | unit: Str  | accepts: Str {
  drop          | "Highest drop"            | "mm"       | "a whole number from 10 to 3000"
  speed         | "Fastest jet"             | "m/s"      | "0.10 to 10.00, with up to two decimals"
  churn         | "Most churn"              | "W/m³"     | "a whole number from 10 to 1000"
  run           | "Most between rests"      | "openings" | "a whole number from 1 to 99"
  width         | "Narrowest opening"       | "m"        | "0.01 to 20.00, with up to two decimals"
  sill          | "Least water over a sill" | "m"        | "0.01 to 20.00, with up to two decimals"
  depth         | "Shallowest pool"         | "m"        | "0.01 to 20.00, with up to two decimals"
  length        | "Shortest pool"           | "m"        | "0.01 to 20.00, with up to two decimals"
}

pub fn Limit.text_in(self, limits: Limits) -> Text {
  match self {
    :drop => "{limits.max_drop}"
    :speed => "{limits.max_speed}"
    :churn => "{limits.max_churn}"
    :run => "{limits.max_run}"
    :width => "{limits.min_opening_width}"
    :sill => "{limits.min_water_over_sill}"
    :depth => "{limits.min_pool_depth}"
    :length => "{limits.min_pool_length}"
  }
}

// Returns the limits with this one changed, or none if the text doesn't fit it.
pub fn Limit.entered(self, limits: Limits, text: Str) -> Limits? {
  var changed = limits
  typed = text.trim()
  match self {
    :drop => changed.max_drop = try DropLimit.of(try typed.to_int())
    :speed => changed.max_speed = try SpeedLimit.of(try MetersPerSecond.read(with_point(typed)))
    :churn => changed.max_churn = try ChurnLimit.of(try typed.to_int())
    :run => changed.max_run = try RunLimit.of(try typed.to_int())
    :width => changed.min_opening_width = try read_room(typed)
    :sill => changed.min_water_over_sill = try read_room(typed)
    :depth => changed.min_pool_depth = try read_room(typed)
    :length => changed.min_pool_length = try read_room(typed)
  }

  changed
}

fn read_room(text: Str) -> Room? { Room.of(try Meters.read(with_point(text))) }

// In many countries, a phone's number pad has only a comma.
fn with_point(text: Str) -> Text { text.replace(",", ".") }

expect read_room("0,3") == 0.3 and read_room(".3") == 0.3 and read_room("2") == 2
expect read_room("0") is none and read_room("0.305") is none and read_room("") is none
