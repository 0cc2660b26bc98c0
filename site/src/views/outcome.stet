// What happens when one party tries one stay.
import icons { Icon }
import ../form
import ../plan/plan { EmptyPlan, Plan }
import ../rules/ages { band_for }
import ../rules/arrangement { Stay }
import ../rules/party { Party, Verdict }
import ../rules/words

pub view Outcome(party: Party, stay: Stay, verdict: Verdict) {
  <figure class="outcome">
    match verdict {
      :fits(found) => {
        <Plan arrangement={found}/>
        <figcaption class="fits">
          <Icon name={icons.check}/>
          <span>
            <b>"Everyone fits{words.with_rollaways(found)}. "</b>"{words.members(party)}."
          </span>
        </figcaption>
      }
      :refused(reason) => {
        tried = party.attempt(form.house, stay)
        if tried.placed is some(found) {
          <Plan arrangement={found}/>
        } else {
          <EmptyPlan stay={stay}/>
        }
        <figcaption class="refused">
          <Figures party={tried.left_out}/>
          <span>
            <b>"{words.refusal(reason)}. "</b>"No place for {words.members(tried.left_out)}."
          </span>
        </figcaption>
      }
    }
  </figure>
}

// A party standing in a row, by height and in the colors of their bands.
pub view Figures(party: Party) {
  <span class="figures" aria-hidden="true">
    for _ in 0..party.adults { <i class="adult"></i> }
    for at, age in party.children key at {
      <i
        class="need-{band_for(form.house.bands, age)?.need.name else "unknown"}"
        style.height="{50 + age * 5 / 2}%"
      ></i>
    }
  </span>
}
