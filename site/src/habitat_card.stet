// A habitat at a glance.
import locale
import ../../share/chao2 { Counts, decimal }
import ../../src/progress { Progress }
import ./curve { Curve }

pub view HabitatCard(progress: Progress, top: Int) {
  live counts = progress.counts

  <article class="card stack habitat">
    <hgroup>
      <h3><a href="/habitats/{progress.habitat.id}">{progress.habitat.details.name}</a></h3>
      <p>
        if progress.last_day is some(day) {
          "{@counts.outings.with_noun("outing", "outings")}, last on {locale.date(day)}"
        } else {
          "No outings yet"
        }
      </p>
      <p class="row"><Cautions progress={progress}/></p>
    </hgroup>
    <Curve progress={progress} top={top}/>
    <dl>
      <div><dt>"Found"</dt><dd class="found">"{@counts.found}"</dd></div>
      <div class="minor"><dt>"Seen once"</dt><dd>"{@counts.once}"</dd></div>
      <div class="minor"><dt>"Seen twice"</dt><dd>"{@counts.twice}"</dd></div>
      <div>
        <dt>"Still unseen"</dt><dd class="unseen">{estimate(@counts, @counts.unseen())}</dd>
      </div>
    </dl>
  </article>
}

pub view Cautions(progress: Progress) {
  if progress.habitat.details.is_closed { <span class="badge danger">"Closed"</span> }
  if progress.counts.is_rough() { <span class="badge">"Rough estimate"</span> }
  if not progress.counts.has_estimate() { <span class="badge">"No estimate yet"</span> }
}

pub fn estimate(counts: Counts, tenths: Int) -> Text {
  if counts.has_estimate() { decimal(tenths) } else { "?" }
}
