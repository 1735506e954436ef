// A calf and three generations of its ancestors. It's drawn as nested lists, which
// family_tree.css lays out from left to right, or as an outline on a phone.
import ../../share/breed { Share }
import ../../share/cattle
import ../../src/pedigree { Ancestor }
import ./share_meter { ShareMeter }

// `children` draws the calf.
pub view FamilyTree(ancestors: List<Ancestor>, children: view()) {
  <div class="card stack">
    <h2>"Family tree"</h2>
    <div class="tree branch">
      <div class="node">children()</div>
      <Parents ancestors={ancestors} place={1}/>
    </div>
  </div>
}

view Parents(ancestors: List<Ancestor>, place: Int) {
  live parents = ancestors.filter(ancestor => ancestor.place / 2 == place)

  if @parents.is_empty() { return }
  <ul>
    for parent in @parents {
      <li class="branch" data-place="{parent.place}">
        <div class="node"><AncestorCard ancestor={parent} ancestors={ancestors}/></div>
        <Parents ancestors={ancestors} place={parent.place}/>
      </li>
    }
  </ul>
}

view AncestorCard(ancestor: Ancestor, ancestors: List<Ancestor>) {
  live animal = ancestor.animal
  live times = ancestors.count(other => other.animal.number == @animal.number)

  <a class="kin {@animal.sex.name}" href="/book/{@animal.number}">
    <small>
      "{relation(ancestor.place)} · {cattle.book_number(@animal.number)}"
      if ancestor.is_founder { " · founder" }
    </small>
    <strong>{@animal.name}</strong>
    <span class="row">
      <ShareMeter share={@animal.share}/>
      if @times > 1 {
        <span class="badge" title="It appears {@times} times in this tree">"{@times} times"</span>
      }
    </span>
  </a>
}

table relation(place: Int) -> Str {
  2                   => "Sire"
  3                   => "Dam"
  4 or 6              => "Grandsire"
  5 or 7              => "Granddam"
  8 or 10 or 12 or 14 => "Great-grandsire"
  else                => "Great-granddam"
}

pub view CalfCard(name: Str, share: Share) {
  <div class="kin subject"><strong>{name}</strong> <ShareMeter share={share}/></div>
}
