import icons { Icon }
import ../rules/ages { adult_age }
import ../rules/party { Party, Sharing, max_adults, max_children }
import ./stepper { Stepper }

const new_child_age = 8

// The fields for making up a party of one's own.
pub view PartyForm(edit group: Party) {
  <div class="pair">
    <Stepper
      label="Adults"
      number={@group.adults}
      least={1}
      most={max_adults}
      on.change={@group.adults = value}
    />
    <label>
      "Double beds"
      <select value={edit @group.sharing}>
        for sharing in Sharing.all { <option value={sharing.name}>{sharing.label}</option> }
      </select>
    </label>
    <button
      disabled={@group.children.size == max_children}
      on.click={@group.children.push(new_child_age)}
    >
      <Icon name={icons.plus}/>"Add a child"
    </button>
    for at, _ in @group.children key at {
      <div class="child">
        <select aria-label="Age of child {at + 1}" value={edit @group.children[at]}>
          for age in 0..adult_age {
            <option value="{age}">
              {if age == 0 { "Under 1" } else { "Age {age}" }}
            </option>
          }
        </select>
        <button
          class="ghost icon small"
          aria-label="Remove child {at + 1}"
          on.click={_ = @group.children.remove(at)}
        >
          <Icon name={icons.x}/>
        </button>
      </div>
    }
  </div>
}
