// Filling in the page's forms and sending them, for the scenes.
import test_tabs { BrowserTab, css, wait }
import ../share/cattle { Particulars }
import ../share/markers { Marker }

pub fn type_particulars(tab: BrowserTab, animal: Particulars) {
  tab.type("Name", animal.name)
  tab.type("Ear tag", animal.tag)
  tab.type("Estancia", animal.estancia)
  tab.type("Sex", animal.sex.label)
  tab.type("Born", "{animal.born}")
  tab.type("Lab report number", animal.lab_report)
  for marker in Marker.all {
    tab.type("{marker.label} first value", "{animal.profile.at(marker).first}")
    tab.type("{marker.label} second value", "{animal.profile.at(marker).second}")
  }
}

pub fn pick_parent(tab: BrowserTab, role: Str, typed: Str) {
  tab.type(role, typed)
  wait(1s)
  tab.click(css("[role=option]"))
  wait(1s)
}

pub fn preview_and_save(tab: BrowserTab) {
  tab.click("Preview")
  tab.click("Save")
}

pub fn do_nothing() {}

// Gives a reason and presses Admit or Refuse. Returns what the page then says.
pub fn decide(tab: BrowserTab, button: Str, while_confirming: fn() = do_nothing) -> List<Text> {
  tab.type("Reason", "I've read it.")
  tab.click(button)
  if button == "Admit" {
    while_confirming()
    tab.click("Admit the calf")
  }

  wait(2s)
  tab.texts(css(".outcome, .form-error, #notices"))
}

// Gives the warnings that the page shows, such as that typing was lost.
pub fn warnings(tab: BrowserTab) -> List<Text> { tab.texts(css("#notices > *")) }
