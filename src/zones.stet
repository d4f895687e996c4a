// Chooses the time zone. It's the calendar's `zone`, or else that of the TZ that the state folder
// keeps, or else that of this run's own TZ.
import settings
import tzdata
import zone { Zone }
import ./store
import ./tz { Tz }

// `own_tz` is this run's TZ, if the zone came from that.
pub data Choice { zone: Zone, own_tz: Tz? = none }

// `named` is the calendar's zone, and `kept` is the state folder's TZ.
pub fn choose(named: Text?, kept: Tz?) -> Choice {
  // This run's own TZ is the last resort.
  claim if named is not none or kept is not none { Env.get never called }

  if named is some(name) {
    found = tzdata.load(name) else fail settings.invalid("zone", "there's no time zone {name}")
    return Choice { zone: found }
  }

  if kept is some(first) {
    found = first.zone() catch e { fail settings.invalid("the state folder's TZ", "{e}") }
    return Choice { zone: found }
  }

  own_tz = Tz.of_this_run()
  found = own_tz.zone() catch e { fail settings.invalid("TZ", "{e}") }
  Choice { zone: found, own_tz }
}

// Refuses a wrong zone before the state folder is made or locked, unless that may keep another.
pub fn check_early(named: Text?, state: Path) {
  if named is not none or not store.has_ledger(state) { _ = choose(named, none) }
}
