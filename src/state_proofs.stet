// What other files' claims say about the State, and one lemma. Nothing runs this code.
part of state

// ## Applications

// This is for claims, which can look inside anyone's application since they never run.
pub spec fn State.application(self, id: Str) -> Application? { contents(try @applications.row(id)) }

// Whether this application has taken one more step since `before`, and no other has changed.
pub spec fn State.has_next_step(self, before: State, id: Str, event: Event) -> Bool {
  @applications.differs_only_at(before.applications, id)
    and @applications.row(id) is some(stored)
    and before.applications.row(id) is some(was)
    and stored.owner == was.owner
    and contents(stored).calf == contents(was).calf
    and contents(stored).latest == event
    and contents(stored).earlier == contents(was).earlier + [contents(was).latest]
}

// ## Ancestry

pub spec fn State.is_parent(self, parent: Int, calf: Int) -> Bool {
  @animals.row(calf)?.admission is some(admission)
    and (admission.sire == parent or admission.dam == parent)
}

pub spec fn State.is_older(self, elder: Int, younger: Int) -> Bool {
  @animals.row(elder) is some(first)
    and @animals.row(younger) is some(second)
    and first.particulars.born < second.particulars.born
}

pub spec fn State.has_older_parents(self) -> Bool {
  every number: Int {
    if @animals.row(number)?.admission is some(admission) {
      @is_older(admission.sire, number) and @is_older(admission.dam, number)
    }
  }
}

// `line` goes from an animal to one of its parents, and so on.
pub proof fn nobody_is_its_own_ancestor(db: State, line: [Int]) {
  require db.is_sound() and line.size >= 2
  require every i in 1..line.size { db.is_parent(line[i], line[i - 1]) }
  claim line[line.size - 1] != line[0]

  prove every i in 1..line.size { db.is_older(line[i], line[0]) }
}
