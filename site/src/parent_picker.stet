// Chooses a bull or a cow from the book, by its name, ear tag or number.
import calls
import editing { Draft }
import widgets/combobox
import ../../share/cattle { Sex }
import ../../src/book { Entry }
import ./share_meter { ShareMeter, share_name }

// `chosen` is the animal that has `number`, once the server has sent it.
pub view ParentPicker(sex: Sex, edit number: Draft<Int>, chosen: Entry?) {
  var typed = ""
  var was_changed = false

  // A choice shows at once. If it waited for `chosen`, new data would remove the search field, and
  // the page would warn that its text was lost.
  var picked: Entry? = none
  live shown = if chosen is none and @picked?.number == @number.value() { @picked } else { chosen }
  live latest = Server.book.suggest(sex, @typed)
  live matches = calls.keep_previous(@latest)

  <div class="parent-picker">
    if @shown is some(animal) {
      <span class="role">{sex.role_label()}</span>
      <div class="chosen kin {sex.name}">
        <div>
          <strong>{animal.particulars.name}</strong>
          <small>{identity(animal)}</small>
          <ShareMeter share={animal.share}/>
        </div>
        <button
          type="button"
          class="small"
          aria-label="Change the {sex.role()}"
          form-part={edit @number}
          autofocus={@was_changed}
          on.click={
            editing.enter(edit @number, "")
            (@typed, @was_changed) = ("", true)
          }
        >
          "Change"
        </button>
      </div>
    } else {
      <label class="role" for="pick-{sex.name}">{sex.role_label()}</label>
      <combobox.Combobox
        id="pick-{sex.name}"
        placeholder="Name, ear tag or number"
        form-part={edit @number}
        autofocus={@was_changed}
        mode={if @matches.is_stale { :suggest } else { :auto_highlight }}
        no_options="No {sex.name} in the book matches."
        text={@typed}
        options={@matches.value else []}
        on.input={@typed = value}
        on.pick={
          @number.set(value.number)
          (@typed, @picked, @was_changed) = ("", value, true)
        }
      >
        view row(animal) {
          <div class="candidate">
            <strong>{animal.particulars.name}</strong>
            <small>"{identity(animal)} · {share_name(animal.share)}"</small>
          </div>
        }
      </combobox.Combobox>
    }
  </div>
}

fn identity(animal: Entry) -> Text {
  "{cattle.book_number(animal.number)} · {animal.particulars.tag} · born {animal.particulars.born.year}"
}
