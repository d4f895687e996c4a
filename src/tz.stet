// The variable TZ as a value that can be saved, and the time zone that it stands for.
import io
import system
import zone { Zone }

pub type Tz = unset | set(Text)

pub fn Tz.of_this_run() -> Tz {
  if Env.get("TZ") is some(value) { :set(copy Str(value)) } else { :unset }
}

// Returns the zone that `system.time_zone` would give a run with this TZ.
pub fn Tz.zone(self) -> Zone {
  :set(value) = self else {
    return machine_zone() catch io.Error { reason: :missing, .. } { Zone.new_utc() }
  }

  name = value.trim_prefix(":")
  if name.is_empty() { return Zone.new_utc() }
  if name == "/etc/localtime" { return machine_zone() }
  found = system.time_zone_named(name.trim_prefix("/usr/share/zoneinfo/"))
  if found.is_empty() { zone.local(name) } else { zone.local(found) }
}

fn machine_zone() -> Zone { zone.local(io.read("/etc/localtime")) }
