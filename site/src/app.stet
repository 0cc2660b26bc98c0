// A listing form that works out who can really sleep in each of an inn's rooms.
import icons { Icon }
import widgets/toasts
import widgets/tooltips
import ./form
import ./views/rooms { RoomsStep }

view Page() {
  <div class="desk">
    <Masthead/>
    <main><RoomsStep/></main>
    <toasts.ToastList/>
    <tooltips.Tooltips/>
  </div>
}

view Masthead() {
  <header class="masthead">
    <h1><Icon name={icons.bed_double}/>"Who Sleeps Where"</h1>
    <label class="inn-name">
      "Your inn"
      <input
        id="inn-name"
        maxlength="60"
        placeholder="Its name"
        value={form.house.name}
        on.input={form.make(:name(value))}
      />
    </label>
  </header>
}
