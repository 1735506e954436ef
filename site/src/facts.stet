// Small pieces that several screens use to describe an animal or an application.
import locale
import ../../share/applying { Status }
import ../../share/cattle { Particulars }
import ../../src/book { Entry }

// `children` are more facts, each a div with a dt and a dd.
pub view Facts(animal: Particulars, children: view()) {
  <dl class="facts">
    <div><dt>"Sex"</dt><dd>{animal.sex.label}</dd></div>
    <div><dt>"Born"</dt><dd>{locale.date(animal.born)}</dd></div>
    <div><dt>"Ear tag"</dt><dd>{animal.tag}</dd></div>
    <div><dt>"Estancia"</dt><dd>{animal.estancia}</dd></div>
    <div><dt>"Lab report"</dt><dd>{animal.lab_report}</dd></div>
    children()
  </dl>
}

pub view AnimalLink(animal: Entry) {
  <a href="/book/{animal.number}">{cattle.title(animal.particulars.name, animal.number)}</a>
}

pub view StatusBadge(status: Status) { <span class="badge {status.tone}">{status.label}</span> }
