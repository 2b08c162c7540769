// A picture of an estimate, for a dark green background.
import ../../share/chao2 { Counts }

const max_leaves = 120

// A filled leaf for each species that's been found, and an empty one for each that hasn't.
pub view Leaves(counts: Counts) {
  live per_leaf = max(1, counts.total().ceil_div(10 * max_leaves))

  <figure aria-hidden="true">
    <div class="leaves">
      for _ in 0..leaves_for(10 * counts.found, @per_leaf) { <i class="leaf-found"></i> }
      for _ in 0..leaves_for(counts.unseen(), @per_leaf) { <i class="leaf-unseen"></i> }
    </div>
    <figcaption>
      <span><i class="leaf-found"></i>"Found"</span>
      <span><i class="leaf-unseen"></i>"Still out there"</span>
      if @per_leaf > 1 { <span>"{@per_leaf} species to a leaf"</span> }
    </figcaption>
  </figure>
}

fn leaves_for(tenths: Int, per_leaf: Int) -> Int { (tenths + 5 * per_leaf) / (10 * per_leaf) }

expect leaves_for(14, 1) == 1 and leaves_for(15, 1) == 2 and leaves_for(2_000, 3) == 67
