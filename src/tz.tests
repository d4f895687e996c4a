import system { FakeDisk, FakeEnv }
import tzdata
import ./helpers { at }

with Fs, Disk, FileInfo, FileControl = FakeDisk.new(), Env = FakeEnv.new()

fn install(path: Str, name: Str) {
  Fs.files[path] = tzdata.tzif(name) else panic("no such zone")
}

// Shows a day before the clocks go forward in America, and one after.
fn readings(found: Zone) -> List<Text> {
  [1, 20].map(day => found.format("%F %T %z %Z", at(day, "12:00")))
}

test "a TZ that's kept stands for the zone that the system would take it for" {
  install("/usr/share/zoneinfo/America/New_York", "America/New_York")
  install("/usr/share/zoneinfo/EST5EDT", "Europe/Paris")  // A file comes before a rule.
  install("/usr/share/zoneinfo/UTC", "UTC")
  install("/elsewhere", "Europe/Paris")
  if each(false, true) { install("/etc/localtime", "Asia/Tokyo") }
  values: List<Text> = [
    "",
    "UTC",
    "America/New_York",
    "/usr/share/zoneinfo/America/New_York",
    "/usr/share/zoneinfo/UTC",
    "/etc/localtime",
    "EST5EDT",
    "<+0530>-5:30",
    "PST8PDT,M3.2.0,M11.1.0",
    "America",
    "America//New_York",
    "./America/New_York",
    ":America/New_York",
    "/usr/share/zoneinfo//America/New_York",
    "/usr/share/zoneinfo/",
    "Mars/Olympus",
    "/elsewhere",
    "../../../elsewhere",
  ]

  if each(false, true) { Env.vars["TZ"] = "{each("", ":")}{each(values)}" }
  expected: List<Text> = readings(zone.local(system.time_zone())) catch _ { [] }
  kept = Tz.of_this_run()
  Env.vars["TZ"] = "CET-1"
  expect (readings(kept.zone()) catch _ { [] }) == expected
}
