// The bar along the top, with the inn's name and what applies to the whole form.
import icons { Icon }
import widgets/dialog
import widgets/menus
import ../form
import ../place
import ../rules/example
import ../rules/inn { Inn }

pub view Masthead() {
  <header id="top" class="masthead screen-only">
    <h1><Icon name={icons.bed_double}/>"Who Sleeps Where"</h1>
    <label class="inn-name">
      "Your inn"
      <input
        id="inn-name"
        maxlength="60"
        placeholder="Its name"
        value={form.house.name}
        on.input={form.make(:name(value))}
      />
    </label>
    if form.house.name == example.heron.name {
      <p class="invitation">
        "This one is an example. "
        <button class="link" on.click={start_from(example.blank)}>"List your own"</button>
      </p>
    }
    <div class="tools">
      <button
        class="ghost icon"
        aria-label="Undo"
        data-tip="Undo"
        disabled={not form.can_undo}
        on.click={form.step_back()}
      >
        <Icon name={icons.undo_2}/>
      </button>
      <button
        class="ghost icon"
        aria-label="Redo"
        data-tip="Redo"
        disabled={not form.can_redo}
        on.click={form.step_forward()}
      >
        <Icon name={icons.redo_2}/>
      </button>
      <menus.Menu class="ghost icon" aria-label="More">
        view label() { <Icon name={icons.ellipsis}/> }
        <menus.MenuItem on.click={start_from(example.blank)}>"Start a blank form"</menus.MenuItem>
        <menus.MenuItem on.click={start_from(example.heron)}>"Load the example"</menus.MenuItem>
      </menus.Menu>
    </div>
  </header>
}

action start_from(fresh: Inn) {
  skip if running

  if form.house != example.heron and form.house != example.blank {
    detail = "Undo can bring it back, but only until you close or reload this page."
    is_sure = await dialog.confirm(
      "Replace this form?",
      detail: detail,
      accept: "Replace",
      is_destructive: true,
    )
    if not is_sure { return }
  }

  form.make(:replace(fresh))
  place.show_topic(:name)
}
