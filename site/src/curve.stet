// A habitat's rising curve of discoveries, under a dashed line at its estimated total.
import locale
import router
import ../../share/chao2 { Counts }
import ../../src/logbook { Entry }
import ../../src/progress { Progress }

// A round number of species that's high enough for all of these. Curves that share it can be
// compared by eye.
pub fn top_for(all: [Counts]) -> Int {
  highest = max(1, all.map(counts => counts.total().ceil_div(10)).max() else 0)
  step = tick_step(highest)
  highest.ceil_div(step) * step
}

// The smallest of 1, 2, 5, 10, 20 and so on that reaches `end` in six steps.
fn tick_step(end: Int) -> Int {
  var unit = 1
  loop {
    for multiple in [1, 2, 5] {
      if 6 * multiple * unit >= end { return multiple * unit }
    }

    unit *= 10
  }
}

expect [1, 6, 7, 30, 31, 601].map(tick_step) == [1, 1, 2, 5, 10, 200]

// `children` are drawn over the curve.
pub view Curve(progress: Progress, top: Int, children: view()) {
  live counts = progress.counts
  live width = max(1, @counts.outings)
  live points = points_of(progress.curve)

  <svg
    class="curve"
    role="img"
    aria-label="{progress.habitat.details.name}: {@counts.found} species after {@counts.outings.with_noun("outing", "outings")}"
  >
    // In here x counts outings and y counts species, stretched to fit.
    <svg viewBox="0 {-top} {@width} {top}" preserveAspectRatio="none">
      <g transform="scale(1 -1)">
        if @counts.has_estimate() {
          total = F64(@counts.total()) / 10.0
          <polygon class="gap" points="{@points} {@counts.outings},{total} 0,{total}"/>
          <line class="ceiling" x1="0" x2={@counts.outings} y1={total} y2={total}/>
        }
        <polygon class="area" points="{@points} {@counts.outings},0"/>
        <line class="ground" x1="0" x2={@width} y1="0" y2="0"/>
        <polyline class="line" points={@points}/>
      </g>
    </svg>
    children()
  </svg>
}

fn points_of(heights: [Int]) -> Text {
  var points = "0,0"
  for i, height in heights { points += " {i + 1},{height}" }
  points
}

pub view Legend() {
  <p class="legend">
    <span><i class="solid"></i>"Found, outing by outing"</span>
    <span><i class="dashed"></i>"Estimated total"</span>
  </p>
}

// The curve at full size, with axes, and a point that leads to each outing.
pub view Chart(progress: Progress, entries: [Entry]) {
  live top = top_for([progress.counts])

  <figure>
    <Curve progress={progress} top={@top}>
      <Axes outings={entries.size} top={@top}/>
      for i, entry in entries key entry.party {
        height = progress.curve.get(i) else continue

        // This is a shortcut for a pointer. The logbook has the same links for a keyboard.
        <circle
          role="presentation"
          cx="{percent(i + 1, entries.size)}%"
          cy="{percent(@top - height, @top)}%"
          r={if entries.size > 40 { 2 } else { 5 }}
          data-tip="{locale.date(entry.day)}, {locale.list(entry.senders)}: {entry.new_here} new, making {height}"
          on.click={router.push("/outings/{entry.party}/all")}
        />
      }
    </Curve>
    <figcaption>"Outings, in order of their days"</figcaption>
  </figure>
}

view Axes(outings: Int, top: Int) {
  for species in 0..=top by tick_step(top) {
    y = percent(top - species, top)
    <line class="grid" x1="0" x2="100%" y1="{y}%" y2="{y}%"/>
    <text class="y" x="-10" y="{y}%">"{species}"</text>
  }
  for outing in 0..=outings by tick_step(outings) {
    <text class="x" x="{percent(outing, outings)}%" y="100%" dy="20">"{outing}"</text>
  }
}

fn percent(part: Int, whole: Int) -> F64 {
  (1_000.0 * F64(part) / F64(max(1, whole))).round() / 10.0
}
