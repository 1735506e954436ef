// What is checked before an animal goes into the book, whether it's a founder or a calf.
import calls
import time
import tzdata
import ../share/cattle { Particulars }
import ./state { State }

// The book keeps Argentina's calendar, whose evening is already tomorrow in UTC.
fn today(now: Moment) -> time.Date {
  zone = tzdata.load("America/Argentina/Buenos_Aires") else panic("the zone is built in")
  zone.to_local(now).date
}

// `own_number` is the animal's number if it's in the book already.
pub fn check(db: State, particulars: Particulars, now: Moment, own_number: Int? = none) {
  if particulars.born > today(now) {
    fail calls.invalid("That date is in the future.", field: "particulars.born")
  }

  if tag_conflict(db, particulars.tag, own_number) is some(message) {
    fail calls.invalid(message, field: "particulars.tag")
  }
}

pub fn tag_conflict(db: State, tag: Str, own_number: Int? = none) -> Text? {
  (number, wearer) = try db.animals.find(it => it.tag, cattle.tag_key(tag))
  if own_number == number { return none }
  "That ear tag belongs to {wearer.particulars.name} ({cattle.book_number(number)})."
}

// No animal ever leaves the book, so the numbers have no gaps.
pub fn next_number(db: State) -> Int { db.animals.size() + 1 }
