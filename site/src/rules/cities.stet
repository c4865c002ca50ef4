// Cities that fill in a new office's form. The clocks follow the rules in force in 2027. The
// holidays are only a start: they leave out those that move with the moon, and days off in lieu.
import ./calendar { Week, Weekday, YearlyDay, the, yearly }
import ./clock { Change, ChangeTime, Clock, Offset, Summer }
import ./office { Holiday, Office, OfficeId }

pub type Summers = never_changes | america | europe | new_zealand | australia | chile | egypt

// `zone` is the city's name in the tz database, which the tests compare its clock with.
pub table City | label: Str     | zone: Str              | standard: Offset | summers: Summers {
  apia         | "Apia"         | "Pacific/Apia"         | 780              | :never_changes
  auckland     | "Auckland"     | "Pacific/Auckland"     | 720              | :new_zealand
  beijing      | "Beijing"      | "Asia/Shanghai"        | 480              | :never_changes
  berlin       | "Berlin"       | "Europe/Berlin"        | 60               | :europe
  brisbane     | "Brisbane"     | "Australia/Brisbane"   | 600              | :never_changes
  cairo        | "Cairo"        | "Africa/Cairo"         | 120              | :egypt
  chicago      | "Chicago"      | "America/Chicago"      | -360             | :america
  denver       | "Denver"       | "America/Denver"       | -420             | :america
  dubai        | "Dubai"        | "Asia/Dubai"           | 240              | :never_changes
  helsinki     | "Helsinki"     | "Europe/Helsinki"      | 120              | :europe
  honolulu     | "Honolulu"     | "Pacific/Honolulu"     | -600             | :never_changes
  jakarta      | "Jakarta"      | "Asia/Jakarta"         | 420              | :never_changes
  johannesburg | "Johannesburg" | "Africa/Johannesburg"  | 120              | :never_changes
  kathmandu    | "Kathmandu"    | "Asia/Kathmandu"       | 345              | :never_changes
  kiritimati   | "Kiritimati"   | "Pacific/Kiritimati"   | 840              | :never_changes
  lagos        | "Lagos"        | "Africa/Lagos"         | 60               | :never_changes
  london       | "London"       | "Europe/London"        | 0                | :europe
  los_angeles  | "Los Angeles"  | "America/Los_Angeles"  | -480             | :america
  manila       | "Manila"       | "Asia/Manila"          | 480              | :never_changes
  mexico_city  | "Mexico City"  | "America/Mexico_City"  | -360             | :never_changes
  mumbai       | "Mumbai"       | "Asia/Kolkata"         | 330              | :never_changes
  nairobi      | "Nairobi"      | "Africa/Nairobi"       | 180              | :never_changes
  new_york     | "New York"     | "America/New_York"     | -300             | :america
  nukualofa    | "Nukuʻalofa"   | "Pacific/Tongatapu"    | 780              | :never_changes
  pago_pago    | "Pago Pago"    | "Pacific/Pago_Pago"    | -660             | :never_changes
  papeete      | "Papeete"      | "Pacific/Tahiti"       | -600             | :never_changes
  paris        | "Paris"        | "Europe/Paris"         | 60               | :europe
  port_moresby | "Port Moresby" | "Pacific/Port_Moresby" | 600              | :never_changes
  rarotonga    | "Rarotonga"    | "Pacific/Rarotonga"    | -600             | :never_changes
  riyadh       | "Riyadh"       | "Asia/Riyadh"          | 180              | :never_changes
  santiago     | "Santiago"     | "America/Santiago"     | -240             | :chile
  sao_paulo    | "São Paulo"    | "America/Sao_Paulo"    | -180             | :never_changes
  seoul        | "Seoul"        | "Asia/Seoul"           | 540              | :never_changes
  singapore    | "Singapore"    | "Asia/Singapore"       | 480              | :never_changes
  suva         | "Suva"         | "Pacific/Fiji"         | 720              | :never_changes
  sydney       | "Sydney"       | "Australia/Sydney"     | 600              | :australia
  tokyo        | "Tokyo"        | "Asia/Tokyo"           | 540              | :never_changes
  toronto      | "Toronto"      | "America/Toronto"      | -300             | :america
}

pub fn City.office(self, id: OfficeId) -> Office {
  usual = Office { id, name: @label, clock: @clock(), holidays: @holidays() }
  if self is not (:cairo | :riyadh) { return usual }
  Office { ..usual, workdays: [:monday, :tuesday, :wednesday, :thursday, :sunday] }
}

pub fn City.clock(self) -> Clock { Clock { standard: @standard, summer: @summer() } }

fn City.summer(self) -> Summer? {
  (begins, ends) = match @summers {
    :never_changes => return none
    :america => (change(:second, :sunday, 3, 120), change(:first, :sunday, 11, 120))
    // All of Europe changes at 01:00 UTC.
    :europe =>
      (change(:last, :sunday, 3, 60 + @standard), change(:last, :sunday, 10, 120 + @standard))
    :new_zealand => (change(:last, :sunday, 9, 120), change(:first, :sunday, 4, 180))
    :australia => (change(:first, :sunday, 10, 120), change(:first, :sunday, 4, 180))
    :chile => (change(:first, :saturday, 9, 1440), change(:first, :saturday, 4, 1440))
    :egypt => (change(:last, :friday, 4, 0), change(:last, :thursday, 10, 1440))
  }

  Summer { begins, ends }
}

fn change(week: Week, weekday: Weekday, month: Int, at: ChangeTime) -> Change {
  Change { day: the(week, weekday, month), at }
}

fn City.holidays(self) -> List<Holiday> {
  new_year = holiday("New Year's Day", yearly(1, 1))
  christmas = holiday("Christmas Day", yearly(12, 25))
  boxing_day = holiday("Boxing Day", yearly(12, 26))
  match self {
    :apia => [new_year, holiday("Independence Day", yearly(6, 1)), christmas, boxing_day]
    :auckland => [
      new_year,
      holiday("Waitangi Day", yearly(2, 6)),
      holiday("Anzac Day", yearly(4, 25)),
      holiday("King's Birthday", the(:first, :monday, 6)),
      holiday("Labour Day", the(:fourth, :monday, 10)),
      christmas,
      boxing_day,
    ]
    :brisbane | :sydney => [
      new_year,
      holiday("Australia Day", yearly(1, 26)),
      holiday("Anzac Day", yearly(4, 25)),
      christmas,
      boxing_day,
    ]
    :chicago | :denver | :honolulu | :los_angeles | :new_york | :pago_pago => [
      new_year,
      holiday("Memorial Day", the(:last, :monday, 5)),
      holiday("Independence Day", yearly(7, 4)),
      holiday("Labor Day", the(:first, :monday, 9)),
      holiday("Thanksgiving", the(:fourth, :thursday, 11)),
      christmas,
    ]
    :london => [
      new_year,
      holiday("Early May bank holiday", the(:first, :monday, 5)),
      holiday("Spring bank holiday", the(:last, :monday, 5)),
      holiday("Summer bank holiday", the(:last, :monday, 8)),
      christmas,
      boxing_day,
    ]
    else => []
  }
}

fn holiday(name: Str, day: YearlyDay) -> Holiday { Holiday { name, date: :yearly(day) } }
