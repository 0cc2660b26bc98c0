// A listing form that works out who can really sleep in each of an inn's rooms.
import icons { Icon }
import widgets/dialog
import widgets/shortcuts { Command }
import widgets/tabs
import widgets/toasts
import widgets/tooltips
import ./form
import ./place { Step }
import ./views/challenge_list { ChallengeList, Reminder }
import ./views/children { ChildrenStep }
import ./views/doors { DoorsStep }
import ./views/finished { ListingStep }
import ./views/masthead { Masthead }
import ./views/rooms { RoomsStep }

type Shortcut = undo | redo

const commands = [
  Command { id: Shortcut.undo, label: "Undo", keys: "mod+z" },
  Command { id: Shortcut.redo, label: "Redo", keys: "mod+shift+z" },
]

view Page() {
  var listener = shortcuts.Listener()

  fn press(key: KeyEvent) {
    match @listener.press(key, commands) {
      some(:undo) => form.step_back()
      some(:redo) => form.step_forward()
      none => {}
    }
  }

  <div class="desk" on.keydown={press(event)}>
    <Masthead/>
    if form.is_unreadable {
      <p class="alert warning">"Your saved form couldn't be read, so this is the example."</p>
    }
    <Steps/>
    <main>
      <tabs.Panel id="steps" class="panel">
        match place.step {
          :rooms => <RoomsStep/>
          :children => <ChildrenStep/>
          :doors => <DoorsStep/>
          :listing => <ListingStep/>
        }
        if Step.all.get(Int(place.step) + 1) is some(next) {
          <button class="ghost next" on.click={place.go_on_to(next)}>
            "Next: {next.label}"<Icon name={icons.arrow_right}/>
          </button>
          <Reminder/>
        }
      </tabs.Panel>
      if place.step != :listing or not form.unsettled.is_empty() { <ChallengeList/> }
    </main>
    <dialog.ConfirmDialog/>
    <toasts.ToastList/>
    <tooltips.Tooltips/>
  </div>
}

view Steps() {
  <tabs.Tabs
    id="steps"
    class="steps screen-only"
    aria-label="Steps"
    items={Step.all}
    selected={place.step}
    on.select={place.show_step(value)}
  >
    view label(step) {
      <span class="step">{step.label}</span>
      open = form.unsettled.count(challenge => place.step_for(challenge.topic) == step)
      if open > 0 {
        <span class="badge warning" role="img" aria-label="{open} to settle">"{open}"</span>
      }
    }
  </tabs.Tabs>
}
