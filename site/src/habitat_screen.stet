// One habitat: its curve, how its estimate was worked out, and the species behind it.
import icons { Icon }
import ../../share/chao2 { Counts, decimal }
import ../../src/naming { Species }
import ../../src/progress
import ./curve { Chart, Legend }
import ./habitat_card { Cautions, estimate }
import ./layout { Shell }
import ./species_parts { SpeciesName, UncheckedKey }

view HabitatScreen(id: Text) at "/habitats/{id}" in Shell {
  live report = await Server.progress.report(id)
  live details = @report.progress.habitat.details
  live counts = @report.progress.counts

  <title>{@details.name}</title>
  <header>
    <hgroup>
      <h1>{@details.name}</h1>
      <p class="row">{@details.directions} <Cautions progress={@report.progress}/></p>
    </hgroup>
    <a class="button primary" href="/send?habitat={id}">
      <Icon name={icons.list_plus}/>"Send a list from here"
    </a>
  </header>
  <Figures counts={@counts}/>
  if @counts.outings == 0 {
    <p class="empty">"Nobody has sent a list from here yet. Its curve will begin with yours."</p>
  } else {
    <div class="columns">
      <section class="wide">
        <header><h2>"Discoveries"</h2><Legend/></header>
        <Chart progress={@report.progress} entries={@report.entries}/>
      </section>
      <section><h2>"How the estimate is made"</h2><Working counts={@counts}/></section>
    </div>
  }
  <SpeciesSection class="once" heading="Seen on just one outing" all={@report.once}/>
  <SpeciesSection class="twice" heading="Seen on just two outings" all={@report.twice}/>
  <SpeciesSection class="often" heading="Seen on three or more" all={@report.often}/>
  <SpeciesSection
    class="elsewhere"
    heading="Common elsewhere, and not yet found here"
    all={@report.elsewhere}
  />
  <UncheckedKey among={@report.once + @report.twice + @report.often + @report.elsewhere}/>
}

view Figures(counts: Counts) {
  <dl class="stats">
    <div><dt>"Outings"</dt><dd>"{counts.outings}"</dd></div>
    <div><dt>"Species found"</dt><dd><span class="found">"{counts.found}"</span></dd></div>
    <div>
      <dt>"Still unseen"</dt>
      <dd><span class="unseen">{estimate(counts, counts.unseen())}</span></dd>
    </div>
    <div><dt>"Estimated total"</dt><dd>{estimate(counts, counts.total())}</dd></div>
  </dl>
}

view Working(counts: Counts) {
  if not counts.has_estimate() {
    <p>
      "It takes two outings to make an estimate, since it goes by how much their lists overlap."
    </p>
    return
  }

  Counts { outings, once, twice, .. } = counts

  <p class="working">
    "In {outings} outings, {once} species turned up just once, and {twice} just twice. The more that are seen only once, the more are probably being missed altogether."
  </p>
  <p class="formula">
    <Fraction above="{outings - 1}" below="{outings}"/>
    " × "
    <Fraction above="{once} × ({once} − 1)" below="2 × ({twice} + 1)"/>
    " ≈ "
    <strong class="unseen">{decimal(counts.unseen())}</strong>
  </p>
  <p>"So about {counts.percent_found()}% of what's here has been found."</p>
  <p class="muted">
    "This is the bias-corrected Chao2 formula. It tends to guess low, and it jumps about until there have been five outings or so."
  </p>
}

view Fraction(above: Str, below: Str) {
  <span class="fraction">
    <span>{above}</span><span class="sr-only">" over "</span><span>{below}</span>
  </span>
}

view SpeciesSection(heading: Str, all: [Species], ...section) {
  if all.is_empty() { return }
  <section ...>
    <h2>"{heading} ({all.size})"</h2>
    <ul class="species-list">
      for species in all key species.key { <li><SpeciesName species={species}/></li> }
    </ul>
  </section>
}
