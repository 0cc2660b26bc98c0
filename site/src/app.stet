import ./plan/plan { Plan }
import ./rules/capacity
import ./rules/example { heron }

view Page() {
  <main class="flow">
    <h1>"Who Sleeps Where"</h1>
    for offer in heron.offers() {
      if capacity.by_size(heron, offer.stay).last() is some(fullest) {
        <Plan arrangement={fullest}/>
      }
    }
  </main>
}
