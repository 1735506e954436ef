// Filling in the page's forms, for the scenes.
import test_tabs { BrowserTab, css, wait }
import ../share/cattle { Particulars }
import ../share/markers { Marker }

pub fn type_particulars(tab: BrowserTab, animal: Particulars) {
  tab.type("Name", animal.name)
  tab.type("Ear tag", animal.tag)
  tab.type("Estancia", animal.estancia)
  tab.type("Sex", animal.sex.label)
  tab.type("Born", "{animal.born}")
  tab.type("Lab report number", animal.lab_report)
  for marker in Marker.all {
    tab.type("{marker.label} first value", "{animal.profile.at(marker).first}")
    tab.type("{marker.label} second value", "{animal.profile.at(marker).second}")
  }
}

pub fn pick_parent(tab: BrowserTab, role: Str, typed: Str) {
  tab.type(role, typed)
  wait(1s)
  tab.click(css("[role=option]"))
  wait(1s)
}
