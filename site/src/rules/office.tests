import ./calendar { yearly }
import ./helpers { day, utc }

const greenwich = Office { id: OfficeId(1), name: "Greenwich", clock: Clock { standard: 0 } }

const apia = Office {
  id: OfficeId(2),
  name: "Apia",
  clock: Clock { standard: 13 * 60 },
  holidays: [Holiday { name: "Independence Day", date: :yearly(yearly(6, 1)) }],
}

// These are for an hour's call on a Wednesday.
fn verdict_at(time: Str) -> Verdict { greenwich.judge(utc("2027-01-13 {time}"), 60) }

fn strain_at(time: Str) -> Int {
  greenwich.strain(greenwich.span(utc("2027-01-13 {time}"), 60))
}

expect ["09:00", "16:00"].map(verdict_at) == [:in_hours, :in_hours]
expect ["07:00", "08:59", "16:01", "22:00"].map(verdict_at) == [:early, :early, :late, :late]
expect ["22:01", "02:00", "06:59"].map(verdict_at) == [:night, :night, :night]

expect ["12:00", "08:30", "16:30", "20:00"].map(strain_at) == [0, 30, 30, 4 * 60]
expect ["23:00", "01:00", "03:00", "06:00"].map(strain_at) == [9 * 60, 15 * 60, 14 * 60, 5 * 60]

test "a weekend is judged by the office's own date" {
  sunday_evening = utc("2027-01-10 20:00")
  expect apia.judge(sunday_evening, 60) == :in_hours
  expect greenwich.judge(sunday_evening, 60) == :weekend
  expect apia.judge(utc("2027-01-15 12:00"), 60) == :weekend
  expect apia.strain(apia.span(utc("2027-01-15 21:00"), 60)) == 24 * 60
}

test "a holiday is judged by the office's own date" {
  expect apia.judge(utc("2027-05-31 20:00"), 60) == :holiday
  expect apia.judge(utc("2027-06-01 20:00"), 60) == :in_hours
}

test "a holiday that's given one date doesn't come round again" {
  move = Holiday { name: "Moving day", date: :once(day("2027-02-02")) }
  expect move.falls_on(day("2027-02-02")) and not move.falls_on(day("2028-02-02"))
  expect not move.falls_on(day("2027-02-01")) and not move.falls_on(day("2027-02-03"))
}

test "a call that runs past midnight into Saturday is on the weekend" {
  expect greenwich.judge(utc("2027-01-15 23:00"), 60) == :night
  expect greenwich.judge(utc("2027-01-15 23:30"), 60) == :weekend
}

test "a call is early or late by the nearest working day, which may be tomorrow's" {
  dawn = Office { ..greenwich, hours: Hours { opens: 0, closes: 4 * 60 } }
  expect ["08:00", "22:00"].map(time => dawn.judge(utc("2027-01-13 {time}"), 60)) == [:late, :early]
}

test "a call that's longer than the working day strains both of its ends" {
  office = Office { ..greenwich, hours: Hours { opens: 10 * 60, closes: 12 * 60 } }
  expect office.strain(office.span(utc("2027-01-13 09:00"), 4 * 60)) == 2 * 60
}

test "strain is what a walk through the minutes finds" (
  hours: Hours,
  start: Minute,
  length: Length,
) {
  office = Office { ..greenwich, hours }
  cost = [-1, 0, 1].map(shift => {
    (opens, closes) = (hours.opens + shift * 1440, hours.closes + shift * 1440)
    var total = 0
    for minute in min(start, opens)..max(start + length, closes) {
      if not (opens <= minute < closes) {
        total += if 7 * 60 <= minute.floor_mod(1440) < 23 * 60 { 1 } else { 3 }
      }
    }

    total
  })

  expect office.strain(office.span(utc("2027-01-13 00:00").plus(start), length)) == cost.min()
}
