// The listing's answer to the question that a guest comes with: where do we fit?
import fields
import extra/data_table
import ../rules/arrangement { Arrangement }
import ../rules/listing { Listing }
import ../rules/party { Party, samples }
import ../rules/words
import ./outcome { Figures }
import ./party_form { PartyForm }

// `sample` is a position in `samples`.
pub data Row { sample: Size, name: Text, who: Text }
pub Row is fields.Fields

const rows = List.filled_by(samples.size, at => {
  Row { sample: at, name: samples[at].name, who: words.members(samples[at].party) }
})

pub view WhoFits(finished: Listing, on.enlarge: Arrangement) {
  live columns = [
    data_table.column("name", "Party", sortable: false),
    data_table.column("who", "Who", sortable: false, cell_class: "wrap"),
    data_table.column("rooms", "Fits in", cell_class: "wrap", has_data: false),
  ]
  live table = data_table.table(rows, row => row.name, @columns)

  <data_table.Table table={@table} label="Who fits where">
    view cell(row, field) {
      party = samples[row.sample].party
      match field {
        "name" => <span class="party"><Figures party={party}/><b>{row.name}</b></span>
        "who" => "{row.who}"
        else => <Matches finished={finished} party={party} on.enlarge={on.enlarge(value)}/>
      }
    }
  </data_table.Table>
}

pub view WillWeFit(finished: Listing, on.enlarge: Arrangement) {
  var party = Party { adults: 2, children: [8] }

  <div class="stack will-we-fit">
    <PartyForm party={edit @party}/>
    <div role="status">
      <Matches finished={finished} party={@party} on.enlarge={on.enlarge(value)}/>
    </div>
  </div>
}

view Matches(finished: Listing, party: Party, on.enlarge: Arrangement) {
  live found = finished.places_for(party)

  <div class="row matches">
    for at, (name, arrangement) in @found key at {
      <button class="small" on.click={on.enlarge(arrangement)}>
        "{name}{words.with_rollaways(arrangement)}"
      </button>
    }
    if @found.is_empty() {
      <span class="muted">"No one booking fits this party"</span>
      for at, (name, reason) in finished.near_misses(party) key at {
        <small class="muted near-miss">"{name}: {words.refusal(reason)}."</small>
      }
    }
  </div>
}
