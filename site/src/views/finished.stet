// The last step, which shows the listing as a guest would see it.
import browser
import icons { Icon }
import widgets/toasts
import ../form
import ../plan/plan { Plan }
import ../rules/arrangement { Arrangement }
import ../rules/listing { Entry, Listing, publish }
import ../rules/statement
import ../rules/words
import ./close_up { CloseUp }
import ./who_fits { WhoFits, WillWeFit }

pub view ListingStep() {
  live published = publish(form.house)

  if @published is some(published) {
    <Sheet finished={published}/>
  } else {
    <div class="empty">
      <Icon name={icons.scroll_text}/>
      <h2>"Your listing isn't ready yet"</h2>
      <p>
        "It appears here as soon as everything adds up, so that it never promises a bed you don't have."
      </p>
    </div>
  }
}

action copy_text(text: Text) {
  skip if running

  if await Clipboard.write(text) {
    toasts.show("Copied the listing.", kind: :success)
  } else {
    toasts.show("This browser wouldn't copy it. Try Download.", kind: :error)
  }
}

view Sheet(finished: Listing) {
  var enlarged: Arrangement? = none

  // Another tab may change the form, and a plan from before then may no longer be true.
  task close_stale_plan {
    restart on finished.house

    @enlarged = none
  }

  <article class="listing">
    <header>
      <hgroup><h2>{finished.house.name}</h2><p>"Our rooms, and who fits where"</p></hgroup>
      <div class="row screen-only">
        <button on.click={copy_text(statement.plain_text(finished))}>
          <Icon name={icons.clipboard}/>"Copy as text"
        </button>
        <button on.click={Files.download(File([statement.plain_text(finished)], "listing.txt"))}>
          <Icon name={icons.download}/>"Download"
        </button>
        <button on.click={Window.print()}><Icon name={icons.printer}/>"Print"</button>
      </div>
    </header>
    for entry in finished.entries key entry.offer.id {
      <RoomEntry finished={finished} entry={entry} on.enlarge={@enlarged = value}/>
    }
    <section>
      <h3>"Who fits where"</h3>
      <WhoFits finished={finished} on.enlarge={@enlarged = value}/>
    </section>
    <section class="screen-only">
      <h3>"Will we fit?"</h3>
      <WillWeFit finished={finished} on.enlarge={@enlarged = value}/>
    </section>
    <section>
      <h3>"Children and cribs"</h3>
      <ul class="house-rules">
        for at, rule in statement.house_rules(finished) key at { <li>{rule}</li> }
      </ul>
    </section>
    if @enlarged is some(enlarged) {
      <CloseUp arrangement={enlarged} on.close={@enlarged = none}/>
    }
  </article>
}

view RoomEntry(finished: Listing, entry: Entry, on.enlarge: Arrangement) {
  <section class="entry entry-{entry.offer.id}" class.two-rooms={entry.offer.rooms.size > 1}>
    <div>
      <h3>{entry.offer.name}</h3>
      <span class="badge primary sleeps">"Sleeps {entry.offer.advertised}"</span>
      <p class="blurb">
        if entry.offer.rooms is [room] {
          {room.description}
        } else {
          "Two rooms with a connecting door."
        }
      </p>
      for at, caveat in statement.caveats(finished, entry) key at { <p class="caveat">{caveat}</p> }
      <ul class="facts">
        for at, fact in statement.facts(finished, entry) key at { <li>{fact}</li> }
      </ul>
    </div>
    <div class="gallery">
      for found in entry.arrangements.reversed() key found.guests.size {
        <Picture found={found} title={words.plan_title(found)} on.click={on.enlarge(found)}/>
      }
      if entry.with_baby is some(found) {
        <Picture found={found} title="With a baby" on.click={on.enlarge(found)}/>
      }
      for found in entry.extra_sizes key found.guests.size {
        <Picture found={found} title={words.plan_title(found)} on.click={on.enlarge(found)}/>
      }
    </div>
  </section>
}

view Picture(found: Arrangement, title: Str, ...button) {
  <button class="plain picture" ...>
    <Plan arrangement={found}/>
    <small><b>{title}</b>" · {words.guests(found.guests)}"</small>
  </button>
}
