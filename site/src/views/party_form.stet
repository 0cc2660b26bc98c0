import icons { Icon }
import ../rules/ages { adult_age }
import ../rules/party { Party, Sharing, max_adults, max_children }
import ./stepper { Stepper }

const new_child_age = 8

// The fields for making up a party of one's own.
pub view PartyForm(edit party: Party) {
  <div class="pair">
    <Stepper
      label="Adults"
      number={@party.adults}
      least={1}
      most={max_adults}
      on.change={@party.adults = value}
    />
    <label>
      "Double beds"
      <select value={edit @party.sharing}>
        for sharing in Sharing.all { <option value={sharing.name}>{sharing.label}</option> }
      </select>
    </label>
    <button
      disabled={@party.children.size == max_children}
      on.click={@party.children.push(new_child_age)}
    >
      <Icon name={icons.plus}/>"Add a child"
    </button>
    for at, _ in @party.children key at {
      <div class="child">
        <select aria-label="Age of child {at + 1}" value={edit @party.children[at]}>
          for age in 0..adult_age {
            <option value="{age}">
              {if age == 0 { "Under 1" } else { "Age {age}" }}
            </option>
          }
        </select>
        <button
          class="ghost icon small"
          aria-label="Remove child {at + 1}"
          on.click={_ = @party.children.remove(at)}
        >
          <Icon name={icons.x}/>
        </button>
      </div>
    }
  </div>
}
