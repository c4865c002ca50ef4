// All that the administrator has entered: the offices and their meetings.
import json { Json }
import ./calendar { Day }
import ./office { Length, Office, OfficeId }
import ./series { Series }

pub const default_length: Length = 60

pub type MeetingId = distinct Int

// Every office attends unless it's `absent`, including one that's added later. A moved meeting may
// have another length than the series', so go by `length_on` for any one date.
pub data Meeting {
  key id: MeetingId,
  name: Text,
  series: Series,
  length: Length = default_length,
  absent: List<OfficeId> = [],
}

// The offices are in the order that a new day reaches them.
pub type Board {
  pub readonly offices: List<Office> = [],
  pub readonly meetings: List<Meeting> = [],
  next_id: Int = 1,
}
  // A meeting never loses the office whose clock it keeps.
  // allow(slow-guard): A board has as many offices and meetings as a person cares to enter.
  claim every meeting in @meetings { @offices.any(it => it.id == meeting.series.anchor) }

pub Meeting is Json
pub Board is Json

pub fn Meeting.includes(self, office: OfficeId) -> Bool { not @absent.has(office) }

pub fn Meeting.length_on(self, day: Day) -> Length { @series.length_on(day, @length) }

// A time without an end keeps the length.
pub fn Meeting.set_series(edit self, series: Series, length: Length?) {
  claim identical(self, Meeting { ..old self, series, length: length else old @length })

  @series = series
  if length is some(typed) { @length = typed }
}

pub fn Meeting.set_attending(edit self, office: OfficeId, is_attending: Bool) {
  claim every other: OfficeId {
    @includes(other) == if other == office { is_attending } else { (old self).includes(other) }
  }

  claim identical(self, Meeting { ..old self, absent: @absent })

  @absent.retain(other => other != office)
  if not is_attending { @absent.push(office) }
}

pub fn Board.new() -> Board { Board {} }

pub fn Board.office(self, id: OfficeId) -> read Office? { @offices.first_where(it => it.id == id) }

pub fn Board.meeting(self, id: MeetingId) -> read Meeting? {
  @meetings.first_where(it => it.id == id)
}

pub fn Board.anchor_of(self, series: Series) -> read Office {
  claim result.id == series.anchor and @offices.has(result)

  @office(series.anchor) else panic("the series has no anchor")
}

pub fn Board.anchored_in(self, id: OfficeId) -> List<Meeting> {
  @meetings.filter(it => it.series.anchor == id)
}

fn Board.take_id(edit self) -> Int {
  @next_id += 1
  @next_id - 1
}

pub fn Board.sort_offices(edit self) {
  @offices.sort_with((one, other) => one.clock.comes_before(other.clock))
}

// The office gets a new id, whichever it came with.
pub fn Board.add_office(edit self, office: Office) -> ignorable OfficeId {
  claim is_permutation(@offices, old @offices + [Office { ..office, id: result }])
  claim identical(@meetings, old @meetings)

  id = OfficeId(@take_id())
  @offices.push(Office { ..office, id })
  @sort_offices()
  id
}

// The changes below do nothing if what they name has gone, as it may have in another tab.
pub fn Board.update_office(edit self, office: Office) {
  // Whatever is done to a clock, every series keeps its dates and its local times.
  claim identical(@meetings, old @meetings)
  claim @offices.size == old @offices.size
  claim every other in old @offices {
    @offices.has(if other.id == office.id { office } else { other })
  }

  position = @offices.find_where(it => it.id == office.id) else return
  @offices[position] = office
  @sort_offices()
}

// An office stays for as long as a meeting is anchored there.
pub fn Board.remove_office(edit self, id: OfficeId) {
  claim identical(@meetings, old @meetings)
  claim @offices == (old @offices).filter(
    it => it.id != id or @meetings.any(meeting => meeting.series.anchor == id)
  )

  if @meetings.any(it => it.series.anchor == id) { return }
  @offices.retain(it => it.id != id)
}

// A name for a new meeting that tells it from the others.
pub fn Board.free_name(self, wanted: Str) -> Text {
  base = if wanted.is_blank() { "Meeting" } else { wanted.trim() }
  var name = Text(base), number = 1
  while @meetings.any(it => it.name == name) {
    number += 1
    name = "{base} {number}"
  }

  name
}

pub fn Board.add_meeting(
  edit self,
  name: Str,
  series: Series,
  length: Length = default_length,
) -> ignorable MeetingId? {
  claim (result is none) == not @offices.any(it => it.id == series.anchor)
  claim @meetings == match result {
    some(id) => old @meetings + [Meeting { id, name, series, length }]
    none => old @meetings
  }

  claim identical(@offices, old @offices)

  if @office(series.anchor) is none { return none }
  id = MeetingId(@take_id())
  @meetings.push(Meeting { id, name, series, length })
  id
}

pub fn Board.update_meeting(edit self, meeting: Meeting) {
  // The change is stored as it's given, and no other meeting is touched.
  claim if (old self).meeting(meeting.id) is not none
      and @offices.any(it => it.id == meeting.series.anchor) {
    @meeting(meeting.id) == meeting
  }

  claim @meetings.size == old @meetings.size
    and every i, other in old @meetings { other.id == meeting.id or @meetings[i] == other }

  claim identical(@offices, old @offices)

  if @office(meeting.series.anchor) is none { return }
  position = @meetings.find_where(it => it.id == meeting.id) else return
  @meetings[position] = meeting
}

pub fn Board.remove_meeting(edit self, id: MeetingId) {
  claim @meetings == (old @meetings).filter(it => it.id != id) and identical(@offices, old @offices)

  @meetings.retain(it => it.id != id)
}

// A board that comes from a file may have been written by hand.
pub fn Board.has_sound_ids(self) -> Bool {
  ids = @offices.map(it => Int(it.id)) + @meetings.map(it => Int(it.id))
  Set.of(ids).size == ids.size and ids.all(id => 0 < id < @next_id) and 0 < @next_id < 1 << 40
}
