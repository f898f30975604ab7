// Something that changes on known days, such as an agent's team. Each change holds from its own day
// until the next change, so two values can never overlap, in whatever order they're entered.
import json { Json }
import time { Date }
import ./dates { Day }

pub data History<T: Copy + Equal> { changes: Map<Day, T> = Map() }

pub History<T: Json + Copy + Equal> is Json

// The day of the change that's in force on `day`.
pub fn History.since(self, day: Date) -> Day? {
  claim (result is none) == every from, _ in @changes { from > day }
  claim if result is some(latest) {
    @changes.has(latest)
      and latest <= day
      and every from, _ in @changes { from <= latest or from > day }
  }

  var latest: Day? = none
  for from, _ in @changes {
    if from > day { continue }
    if latest is some(found) and found > from { continue }
    latest = from
  }

  latest
}

pub fn History.on(self, day: Date) -> T? { @changes[try @since(day)] }

// Whether it had this value on every day from `first` to `last`.
pub fn History.held(self, value: T, first: Date, last: Date) -> Bool {
  @on(first) == some(value) and @changes.all((from, to) => to == value or not first < from <= last)
}

// A second change on the same day replaces the first.
pub fn History.set(edit self, from: Day, take value: T) {
  claim identical(@on(from), some(old value))

  // A change never reaches back before its own day.
  claim every day: Date {
    if day < from { @since(day) == old @since(day) }
  }

  claim every day: Date {
    if day < from { identical(@on(day), old @on(day)) }
  }

  claim every other: T, first: Date, last: Date {
    if first <= last < from { @held(other, first, last) == old @held(other, first, last) }
  }

  @changes[from] = value
  prove every day, to in old @changes { day == from or identical(@changes.get(day), some(to)) }
}

pub fn History.forget(edit self, from: Day) {
  claim not @changes.has(from)
  claim every day: Day {
    day == from or identical(@changes.get(day), old @changes.get(day))
  }

  _ = @changes.swap_remove(from)
}

// The days of the changes, earliest first.
pub fn History.days(self) -> List<Day> { @changes.keys().sorted() }
