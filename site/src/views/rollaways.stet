import ../form
import ../rules/ages { adult_age }
import ../rules/inn { max_count }
import ./stepper { Stepper }

// How many rollaways the house owns, and who may use one.
pub view Rollaways() {
  <section class="card stack">
    <hgroup>
      <h2>"Rollaways"</h2>
      <p>
        "They're always on request. One takes one person, and never a child who needs a crib. Say which rooms have space for them in the Rooms step."
      </p>
    </hgroup>
    <div class="pair">
      <Stepper
        label="Rollaways you own"
        number={form.house.rollaways}
        least={0}
        most={max_count}
        on.change={form.make(:own_rollaways(value))}
      />
      <label>
        "Who may use one"
        <select value={form.house.rollaway_age} on.change={form.make(:rollaway_age(value))}>
          <option value="">"Anyone"</option>
          for age in 0..adult_age { <option value="{age}">"Children up to age {age}"</option> }
        </select>
      </label>
    </div>
  </section>
}
