import icons { Icon }
import widgets/toasts

// A whole number from `least` to `most`, which can be typed or stepped. Any `children` stand beside
// it, on its line.
pub view Stepper(label: Str, number: Int, least: Int, most: Int, on.change: Int, children: view()) {
  fn enter(typed: Int) {
    if least <= typed <= most { return on.change(typed) }
    toasts.show("“{label}” has to be from {least} to {most}.", kind: :warning)
  }

  <div class="stepper">
    <span aria-hidden="true">{label}</span>
    <div class="line">
      <div class="input">
        <button
          type="button"
          class="ghost icon small"
          aria-label="{label}: one fewer"
          disabled={number <= least}
          on.click={on.change(number - 1)}
        >
          <Icon name={icons.minus}/>
        </button>
        <input inputmode="numeric" aria-label={label} value={number} on.change={enter(value)}/>
        <button
          type="button"
          class="ghost icon small"
          aria-label="{label}: one more"
          disabled={number >= most}
          on.click={on.change(number + 1)}
        >
          <Icon name={icons.plus}/>
        </button>
      </div>
      children()
    </div>
  </div>
}
