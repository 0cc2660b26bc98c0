// A listing form that works out who can really sleep in each of an inn's rooms.
import icons { Icon }
import widgets/tabs
import widgets/toasts
import widgets/tooltips
import ./form
import ./place { Step }
import ./views/challenge_list { ChallengeList }
import ./views/children { ChildrenStep }
import ./views/doors { DoorsStep }
import ./views/finished { ListingStep }
import ./views/rooms { RoomsStep }

view Page() {
  <div class="desk">
    <Masthead/>
    <tabs.Tabs
      id="steps"
      class="steps screen-only"
      aria-label="Steps"
      items={Step.all}
      selected={place.step}
      on.select={place.show_step(value)}
    >
      view label(step) {
        <span class="step">{step.label}</span>
        open = form.unsettled.count(challenge => place.step_for(challenge.topic) == step)
        if open > 0 {
          <span class="badge warning" role="img" aria-label="{open} to settle">"{open}"</span>
        }
      }
    </tabs.Tabs>
    <main>
      <tabs.Panel id="steps" class="panel">
        match place.step {
          :rooms => <RoomsStep/>
          :children => <ChildrenStep/>
          :doors => <DoorsStep/>
          :listing => <ListingStep/>
        }
      </tabs.Panel>
      if place.step != :listing or not form.unsettled.is_empty() { <ChallengeList/> }
    </main>
    <toasts.ToastList/>
    <tooltips.Tooltips/>
  </div>
}

view Masthead() {
  <header id="top" class="masthead screen-only">
    <h1><Icon name={icons.bed_double}/>"Who Sleeps Where"</h1>
    <label class="inn-name">
      "Your inn"
      <input
        id="inn-name"
        maxlength="60"
        placeholder="Its name"
        value={form.house.name}
        on.input={form.make(:name(value))}
      />
    </label>
  </header>
}
