// The challenges that are still open, each with the ways to settle it.
import icons { Icon }
import ../form
import ../place
import ../rules/challenges { Challenge }

pub view ChallengeList() {
  <aside id="challenges" class="stack" aria-label="Challenges" tabindex="-1">
    <h2 aria-live="polite">
      if form.unsettled.is_empty() {
        "It all adds up"
      } else {
        "{form.unsettled.size.with_noun("thing doesn't", "things don't")} add up"
      }
    </h2>
    for at, challenge in form.unsettled key (at, challenge.title) { <Note challenge={challenge}/> }
    if form.unsettled.is_empty() {
      <div class="note settled">
        <p><Icon name={icons.check}/>"Every advertised party has beds."</p>
        <p><Icon name={icons.check}/>"Each age is in exactly one band."</p>
        <p><Icon name={icons.check}/>"You own every crib you promise."</p>
      </div>
      <button class="primary" on.click={place.go_on_to(:listing)}>"See your listing"</button>
    }
  </aside>
}

// Where the screen is too narrow for the list to stand beside the form, this leads down to it.
pub view Reminder() {
  fn show_list() {
    Window.focus("challenges")
    Window.scroll_into_view("challenges")
  }

  if not form.unsettled.is_empty() {
    <button class="reminder" on.click={show_list()}>
      "{form.unsettled.size} to settle"<Icon name={icons.arrow_down}/>
    </button>
  }
}

view Note(challenge: Challenge) {
  <div class="note">
    <button class="plain title" on.click={place.show_topic(challenge.topic)}>
      {challenge.title}<Icon name={icons.chevron_right}/>
    </button>
    <small>{challenge.detail}</small>
    if not challenge.fixes.is_empty() {
      <div class="row">
        for at, fix in challenge.fixes key at {
          <button class="small fix" on.click={form.make(fix.change)}>{fix.label}</button>
        }
      </div>
    }
  </div>
}
