// Says where the next outing should go, and why.
import icons { Icon }
import ../../share/chao2 { Counts, decimal }
import ../../src/progress { Progress }
import ./leaves { Leaves }

pub view SuggestionCard(progress: Progress) {
  live details = progress.habitat.details

  <div class="suggestion">
    <div class="stack">
      <hgroup>
        <p class="eyebrow"><Icon name={icons.compass}/>"Go here next"</p>
        <h2>{@details.name}</h2>
      </hgroup>
      <p class="reason">{reason(progress.counts)}</p>
      if not @details.directions.is_blank() {
        <p class="directions"><Icon name={icons.map_pin}/>{@details.directions}</p>
      }
      <a class="button" href="/send?habitat={progress.habitat.id}">"Send a list from here"</a>
    </div>
    if progress.counts.has_estimate() { <Leaves counts={progress.counts}/> }
  </div>
}

fn reason(counts: Counts) -> Text {
  match counts.outings {
    0 => "Nobody has surveyed it yet, so everything there is a discovery."
    1 => "It has had just one outing. A second will give it its first estimate."
    _ if counts.unseen() == 0 =>
      "No open habitat shows signs of more to find, and none has had fewer outings than this."
    else => "About {decimal(counts.unseen())} species are still unseen here, and no open habitat has more. Of the {counts.found} found so far, {counts.once} have turned up on just one outing."
  }
}
