fn berlin() -> Zone {
  zone.parse_posix("CET-1CEST,M3.5.0,M10.5.0/3") else panic("that's a zone")
}

fn at(text: Str) -> Time { parse(text, berlin()) }

test "a time is local unless it has an offset" {
  expect at("1970-01-01T01:00") == 0
  expect at("2027-01-07T06:00") == at("2027-01-07T05:00:00Z")
  expect at("2027-07-07 06:00") == at("2027-07-07T05:00+01:00")
  expect at("2027-01-07T06:00:00.9") == at("2027-01-07T06:00")
}

test "a time that isn't one exact moment is refused" {
  expect at(each("", "06:00", "2027-01-07", "2027-02-30T06:00")) fails :malformed
  expect at("2027-10-31T02:30") fails :ambiguous
  expect at("2027-03-28T02:30") fails :skipped
  expect at("1969-12-31T23:59:59Z") fails :out_of_range
}

test "a time shows its date, year and zone only where they differ" {
  start = at("2027-10-30T22:00")
  expect in_full(start, berlin()) == "Sat 30 Oct 2027 22:00:00 CEST"
  expect relative_to(start, at("2027-10-30T23:59:59"), berlin()) == "23:59:59"
  expect relative_to(start, at("2027-10-31T02:30+02:00"), berlin()) == "31 Oct 02:30:00"
  expect relative_to(start, at("2027-10-31T02:30+01:00"), berlin()) == "31 Oct 02:30:00 CET"
  expect relative_to(start, at("2028-07-01T08:00"), berlin()) == "1 Jul 2028 08:00:00"
}

test "any time can be shown" (reference: Time, time: Time) {
  expect relative_to(reference, time, berlin()).has(':')
}

type DayAndNight = Int where 0 <= it < 36 * 3600

// This spans a midnight, and the hour that comes twice.
test "a time is shown as a wall clock would show it" (elapsed: DayAndNight) {
  start = at("2027-10-30T00:00")
  for later in [elapsed, 36 * 3600 - 1 - elapsed, 25 * 3600 + elapsed % (3 * 3600)] {
    is_winter = later >= 27 * 3600
    wall = if is_winter { later - 3600 } else { later }
    digits = [wall / 3600 % 24, wall / 60 % 60, wall % 60].map(n => n.zero_pad(2)).join(":")
    day = if wall >= 24 * 3600 { "31 Oct " } else { "" }
    shown = "{day}{digits}{if is_winter { " CET" } else { "" }}"
    expect relative_to(start, Time(start + later), berlin()) == shown
  }
}

test "two times never look alike, in either of the hours that come twice" {
  start = at(each("2027-10-30T22:00", "2027-10-31T02:10+02:00", "2027-10-31T02:10+01:00"))
  var seen = Set<Text>()
  for hours in -48..400 * 24 {
    expect seen.add(relative_to(start, Time(start + hours * 3600), berlin()))
  }
}
