// What the book suggests about an application.
import ../../src/book { Entry }
import ./facts { AnimalLink }

pub view Cautions(cautions: List<Text>) {
  if cautions.is_empty() { return }
  <div class="alert warning hints cautions">
    <div>
      <strong>"Worth a second look"</strong>
      <ul>
        for caution in cautions { <li>{caution}</li> }
      </ul>
    </div>
  </div>
}

pub view Alternatives(animals: List<Entry>) {
  if animals.is_empty() { return }
  <div class="hints alternatives">
    <strong>"Was the wrong parent named? The markers would fit with:"</strong>
    <ul>
      for animal in animals {
        <li>
          <AnimalLink animal={animal}/>
          " as the {animal.particulars.sex.role()}"
        </li>
      }
    </ul>
  </div>
}
