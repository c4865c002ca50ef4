import ./helpers { day }

const apia = City.apia.office(OfficeId(1))

fn problem_with(draft: Draft) -> Text {
  _ = draft.finish([City.london.office(OfficeId(2)), apia]) catch problem { return problem.text }
  ""
}

test "an office whose form isn't touched stays as it was" (city: City, closed_on: SavedDay) {
  var office = city.office(OfficeId(1))
  office.holidays.push(Holiday { name: "Closed", date: :once(closed_on) })
  expect Draft(office).finish([office]) == office
}

test "any clock and hours pass through the form unchanged" (clock: Clock, hours: Hours) {
  office = Office { ..apia, clock, hours }
  if clock.summer is some(summer) and summer.begins.day.month == summer.ends.day.month {
    expect Draft(office).finish([office]) fails Problem { .. }
  } else {
    expect Draft(office).finish([office]) == office
  }
}

test "each mistake is explained" {
  draft = Draft(apia)
  one_month = Summer { ..draft.summer, ends: draft.summer.begins }
  expect [
    Draft { ..draft, name: " " },
    Draft { ..draft, name: "LONDON " },
    Draft { ..draft, has_summer: true, summer: one_month },
    Draft { ..draft, has_summer: false, summer: one_month },
    Draft { ..draft, workdays: [] },
    Draft { ..draft, opens: 17 * 60 },
    Draft { ..draft, holidays: [HolidayDraft {}] },
    Draft { ..draft, holidays: [HolidayDraft { name: "Fair", is_yearly: false }] },
    Draft {
      ..draft,
      holidays: [
        HolidayDraft { name: "Fair", is_yearly: false, date: calendar.date_of(day("0027-01-01")) },
      ],
    },
  ].map(problem_with)
    == [
      "Give the office a name.",
      "There's already an office called LONDON.",
      "The clocks have to go forward and back in different months.",
      "",
      "Choose at least one working day.",
      "The working day has to end after it starts.",
      "Give each holiday a name.",
      "Give Fair a date from 2000 to 2099.",
      "Give Fair a date from 2000 to 2099.",
    ]
}

test "typing on past a city's name, or naming one after setting a clock, changes only the name" {
  var draft = Draft(apia)
  draft.type_name("Apia ")
  expect draft == Draft { ..Draft(apia), name: "Apia " }

  draft.standard = -5 * 60
  draft.type_name("London")
  expect draft == Draft { ..Draft(apia), name: "London", standard: -5 * 60 }
}

test "a city's name that's pasted with a space is still that city" {
  var draft = Draft(apia)
  draft.type_name("london ")
  expect draft.finish([]) == City.london.office(apia.id)
}
