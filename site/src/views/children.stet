// The step for children's age bands, for cribs and for rollaways.
import icons { Icon }
import widgets/range_slider { Range }
import ../form
import ../rules/ages { Band, Need, adult_age }
import ../rules/changes { BandChange }
import ../rules/words
import ./cribs { Cribs }
import ./rollaways { Rollaways }

pub view ChildrenStep() {
  <div class="stack">
    <section class="card stack">
      <hgroup>
        <h2>"Age bands"</h2>
        <p>
          "Every age under {adult_age} belongs in exactly one band, which says where that child can sleep."
        </p>
      </hgroup>
      <AgeStrip bands={form.house.bands}/>
      <div class="bands" tabindex="-1">
        for band in form.house.bands { <BandRow band={band}/> }
      </div>
      <div>
        <button class="small" on.click={form.make(:add_band)}>
          <Icon name={icons.plus}/>"Add a band"
        </button>
      </div>
    </section>
    <Cribs/>
    <Rollaways/>
  </div>
}

// A child of each age, lined up by height and dressed in their band's color.
view AgeStrip(bands: [Band]) {
  <ol class="ages" aria-label="Each age's band">
    for age in 0..adult_age {
      holders = bands.filter(band => band.holds(age))
      names = if holders.is_empty() {
        "no band"
      } else {
        words.series(holders.map(words.band_title))
      }
      <li
        class="need-{holders.first()?.need.name else "unknown"}"
        class.gap={holders.is_empty()}
        class.overlap={holders.size > 1}
        aria-label="Age {age}: {names}"
        data-tip="Age {age}: {names}"
        style.height="{46 + 3 * age}%"
      >
        <span>"{age}"</span>
      </li>
    }
  </ol>
}

view BandRow(band: Band) {
  // The slider has to be tied to a var, which is kept in step with the band.
  var range = Range { low: band.from, high: band.to }

  task follow_band {
    restart on band

    @range = Range { low: band.from, high: band.to }
  }

  fn set(change: BandChange) { form.make(:band(band.id, change)) }

  title = words.band_title(band)

  <div class="band need-{band.need.name}">
    <input
      aria-label="Name of the band for {words.span(band.from, band.to)}"
      placeholder="Name"
      maxlength="30"
      value={band.name}
      on.input={set(:name(value))}
    />
    <range_slider.Slider
      aria-label="Ages of {title}"
      low_label="Youngest of {title}"
      high_label="Oldest of {title}"
      max={adult_age - 1}
      value={edit @range}
      on.input={set(:ages(@range.low, @range.high))}
    />
    <b class="years">{words.span(band.from, band.to)}</b>
    <select aria-label="Bed for {title}" value={band.need} on.change={set(:need(value))}>
      for need in Need.all { <option value={need.name}>"In {need.label}"</option> }
    </select>
    <button
      class="ghost icon"
      aria-label="Remove {title}"
      on.click={form.make(:remove_band(band.id))}
    >
      <Icon name={icons.trash_2}/>
    </button>
  </div>
}
