// Tries each sample party in a stay, and draws the one that's chosen.
import icons { Icon }
import ../form
import ../rules/arrangement { Stay }
import ../rules/party { Party, Sample, Verdict, samples }
import ../rules/words
import ./outcome { Figures, Outcome }
import ./party_form { PartyForm }

type Choice = largest_fit | sample(at: Size) | own

// These outlast the view, so that one party can be tried in room after room.
var choice = Choice.largest_fit
var own_party = Party { adults: 2, children: [8] }

pub view Trial(stay: Stay) {
  live verdicts = samples.map(sample => sample.party.try_in(form.house, stay))
  live shown: Size? = match @choice {
    :largest_fit => @verdicts.find_last_where(it => it is :fits(_)) else 0
    :sample(at) => at
    :own => none
  }

  <section class="card stack trial" aria-label="Who fits">
    <header>
      <h2>{tally(@verdicts)}</h2>
      <button class="small" on.click={@choice = if @choice == :own { :largest_fit } else { :own }}>
        if @choice == :own { "Back to the samples" } else { "Try your own party" }
      </button>
    </header>
    if @shown is some(shown) {
      <Outcome party={samples[shown].party} stay={stay} verdict={@verdicts[shown]}/>
      <div class="samples">
        for at, sample in samples {
          <SampleButton
            sample={sample}
            verdict={@verdicts[at]}
            aria-pressed={at == shown}
            on.click={@choice = :sample(at)}
          />
        }
      </div>
    } else {
      <Outcome party={@own_party} stay={stay} verdict={@own_party.try_in(form.house, stay)}/>
      <PartyForm party={edit @own_party}/>
    }
  </section>
}

fn tally(verdicts: [Verdict]) -> Text {
  borrowing = verdicts.count(it => it is :fits(found) and found.rollaways() > 0)
  "{verdicts.count(it => it is :fits(_))} of {verdicts.size} sample parties fit"
    + if borrowing > 0 { ", {borrowing} with rollaways" } else { "" }
}

view SampleButton(sample: Sample, verdict: Verdict, ...button) {
  <button
    class="plain sample"
    class.fits={verdict is :fits(_)}
    data-tip={words.members(sample.party)}
    ...
  >
    <Figures party={sample.party}/>
    <b>{sample.name}</b>
    match verdict {
      :fits(found) => <small><Icon name={icons.check}/>"Fits{words.with_rollaways(found)}"</small>
      :refused(reason) => <small>{words.refusal(reason)}</small>
    }
  </button>
}
