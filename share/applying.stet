// What a breeder applies for, and the steps that an application goes through.
import ./cattle { Particulars }

pub type Note = Text where it.char_count() <= 1_000, "Keep the note to 1,000 characters."

pub type Reason = Text
  where not it.is_blank() and it.char_count() <= 1_000, "Give a reason, in up to 1,000 characters."

// The parents are given by their numbers in the book.
pub data Calf { particulars: Particulars, sire: Int, dam: Int, note: Note = "" }

// A decision holds its reason, so there can't be one without.
pub type Step =
  | applied
  | changed
  | withdrawn
  | refused(reason: Reason)
  | admitted(reason: Reason, number: Int)

pub table Status | label: Str  | tone: Literal {
  waiting        | "Waiting"   | "warning"
  refused        | "Refused"   | "danger"
  admitted       | "Admitted"  | "success"
  withdrawn      | "Withdrawn" | ""
}

// An application's status follows from its latest step.
pub table Step.status(self) -> Status {
  :applied or :changed => :waiting
  :withdrawn           => :withdrawn
  :refused(_)          => :refused
  :admitted(_, _)      => :admitted
}

// The screens, the trays and the refusals all go by that table.
claim every step: Step {
  (step.status() is :admitted) == (step is :admitted(_, _))
    and (step.status() is :refused) == (step is :refused(_))
    and (step.status() is :withdrawn) == (step is :withdrawn)
}

// The ways to list applications. Those that have waited longest are decided first.
pub table Tray | label: Str  | status: Status? | usual_order: Str {
  everything   | "All"       | none            | "-updated"
  waiting      | "Waiting"   | :waiting        | "updated"
  refused      | "Refused"   | :refused        | "-updated"
  admitted     | "Admitted"  | :admitted       | "-updated"
  withdrawn    | "Withdrawn" | :withdrawn      | "-updated"
}

pub fn Tray.holds(self, status: Status) -> Bool { @status is none or @status == status }
