// Uses the package as a calendar would, with a key and a value of the caller's own types.

import partmap { Page, PartialMap, Range }
import ./helpers { Event, Slot, slot }

fn days(first: Int, limit: Int) -> Range<Slot> { Range.span(slot(first * 24), slot(limit * 24)) }

test "a week's missing days are named, and events may share a time" {
  var calendar = PartialMap<Slot, Event>.new()
  entries: List<(Slot, Event)> = [
    (slot(33, 2), Event { title: "Dentist" }),
    (slot(33, 1), Event { title: "Standup" }),
  ]

  _ = calendar.load(Page { range: days(1, 2), revision: 1, entries })
  _ = calendar.load(Page { range: days(2, 4), revision: 2, entries: [] })

  week = calendar.query(days(0, 7))
  expect week.entries.map(entry => entry.1.title) == ["Standup", "Dentist"]
  expect week.gaps == [days(0, 1), days(4, 7)]
  expect calendar.next(:after(slot(33, 1))) == :entry(slot(33, 2), Event { title: "Dentist" })
}
