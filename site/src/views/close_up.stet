import extra/zoomable { Zoomable }
import widgets/dialog
import ../plan/plan { Plan }
import ../rules/arrangement { Arrangement }
import ../rules/words

// One arrangement at full size, and in words.
pub view CloseUp(arrangement: Arrangement, on.close) {
  <dialog.Dialog class="close-up" aria-label="Sleeping arrangement" on.close={on.close()}>
    <h2>{words.guests(arrangement.guests)}</h2>
    <Zoomable label="Floor plan"><Plan arrangement={arrangement}/></Zoomable>
    <p>{words.whole_stay(arrangement)}</p>
    if arrangement.rollaways() > 0 {
      <p><b>"This needs {words.rollaways(arrangement.rollaways())}, on request."</b></p>
    }
    <footer><button autofocus on.click={on.close()}>"Close"</button></footer>
  </dialog.Dialog>
}
