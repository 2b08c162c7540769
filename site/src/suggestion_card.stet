// Says where the next outing should go, and why.
import icons { Icon }
import ../../share/chao2 { Counts, decimal }
import ../../src/progress { Progress }

pub view SuggestionCard(progress: Progress) {
  live details = progress.habitat.details

  <div class="suggestion">
    <div class="stack">
      <hgroup>
        <p class="eyebrow"><Icon name={icons.compass}/>"Go here next"</p>
        <h2>{@details.name}</h2>
      </hgroup>
      <p class="reason">{reason(progress.counts)}</p>
      if not @details.directions.is_blank() {
        <p class="directions"><Icon name={icons.map_pin}/>{@details.directions}</p>
      }
      <a class="button" href="/send?habitat={progress.habitat.id}">"Send a list from here"</a>
    </div>
    if progress.counts.has_estimate() { <Leaves counts={progress.counts}/> }
  </div>
}

fn reason(counts: Counts) -> Text {
  match counts.outings {
    0 => "Nobody has surveyed it yet, so everything there is a discovery."
    1 => "It has had just one outing. A second will give it its first estimate."
    _ if counts.unseen() == 0 =>
      "No open habitat shows signs of more to find, and none has had fewer outings than this."
    else => "About {decimal(counts.unseen())} species are still unseen here, and no open habitat has more. Of the {counts.found} found so far, {counts.once} have turned up on just one outing."
  }
}

const max_leaves = 120

// A filled leaf for each species that's been found, and an empty one for each that hasn't.
view Leaves(counts: Counts) {
  live per_leaf = max(1, counts.total().ceil_div(10 * max_leaves))

  <figure aria-hidden="true">
    <div class="leaves">
      for _ in 0..leaves_for(10 * counts.found, @per_leaf) { <i class="leaf-found"></i> }
      for _ in 0..leaves_for(counts.unseen(), @per_leaf) { <i class="leaf-unseen"></i> }
    </div>
    <figcaption>
      <span><i class="leaf-found"></i>"Found"</span>
      <span><i class="leaf-unseen"></i>"Still out there"</span>
      if @per_leaf > 1 { <span>"{@per_leaf} species to a leaf"</span> }
    </figcaption>
  </figure>
}

fn leaves_for(tenths: Int, per_leaf: Int) -> Int { (tenths + 5 * per_leaf) / (10 * per_leaf) }

expect leaves_for(14, 1) == 1 and leaves_for(15, 1) == 2 and leaves_for(2_000, 3) == 67
