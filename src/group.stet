// The novelty of up to 16 frames, which is brought up to date only when somebody asks for it.
//
// A frame's novelty is det(S with it) / det(S without it), where S is the similarity table of the
// chosen frames. That's also the square of the diagonal entry that it would get in the Cholesky
// factor of S, so each choice extends the factor by one column and no determinant is computed
// (Chen, Zhang and Zhou, "Fast Greedy MAP Inference for Determinantal Point Process", 2018).
//
// Each entry takes the same steps in the same order, however many columns are added at once. So
// when a group catches up can't change a bit of the album.
import ./catalog { Catalog }
import ./rank { Rank, frame_of, no_rank, rank_of }
import ./similarity { Block, Lanes, Probe, lane_count }

// This many columns are worked out together, to hide the latency of a multiply-add.
const panel_width = 8

// What a chosen frame does to the others.
pub type Pivot {
  pub probe: Probe,
  weights: List<F32>,  // Its row of the factor, negated.
  scale: F32,
}

pub type Group {
  pub readonly novelty: Lanes = [F32(1); lane_count],

  // Each frame's rank by its gain. It's `no_rank` in a lane that's spare or has been ruled out.
  pub readonly ranks: [Rank; lane_count] = [no_rank; lane_count],

  quality: Lanes = [F32(0); lane_count],
  features: Block,
  factor: List<Lanes> = [],  // A column for each pivot that the group has caught up with.
}

// Returns a group with no frames.
pub fn Group.new(frames: Catalog, most_pivots: Size) -> Group {
  var group = Group { features: Block.new(frames) }
  group.factor.reserve_exact(most_pivots)
  group
}

// Replaces the group's frames with these, as they were before anything was chosen.
pub fn Group.load(edit self, frames: Catalog, members: [u32], qualities: [F32]) {
  @features.load(frames, members)
  @factor.clear()
  @novelty = [F32(1); lane_count]
  @ranks = [no_rank; lane_count]
  for lane, frame in members {
    @quality[lane] = qualities[frame]
    @ranks[lane] = rank_of(qualities[frame], frame)
  }
}

// Takes a frame's progress from another group that has it. Every lane has to be given as much.
pub fn Group.copy_lane(edit self, lane: Size, source: Group, source_lane: Size) {
  require lane < lane_count, source_lane < lane_count

  @novelty[lane] = source.novelty[source_lane]
  @ranks[lane] = source.ranks[source_lane]
  @factor.grow_to(source.factor.size, [F32(0); lane_count])
  for step, edit column in @factor[..source.factor.size] {
    column[lane] = source.factor[step][source_lane]
  }
}

pub fn Group.rule_out(edit self, lane: Size) { @ranks[lane] = no_rank }

pub fn Group.lane_of(self, frame: Size) -> Int? {
  @ranks.find_where(rank => rank != no_rank and frame_of(rank) == frame)
}

pub fn Group.best(self) -> Rank {
  var best = no_rank
  for rank in @ranks { best = max(best, rank) }
  best
}

pub fn Group.has_seen(self, pivots: [Pivot]) -> Bool { @factor.size == pivots.size }

// The group has to have caught up.
pub fn Group.pivot(self, lane: Size, take probe: Probe) -> Pivot {
  Pivot { probe, weights: @factor.map(column => -column[lane]), scale: 1.0 / @novelty[lane].sqrt() }
}

pub simd fn Group.catch_up(edit self, pivots: [Pivot]) {
  // The lazy search rests on this: a choice never raises a novelty, even after rounding.
  claim every lane in 0..lane_count { not (@novelty[lane] > (old @novelty)[lane]) }

  // Each lane keeps its frame, and one that was ruled out stays out.
  claim every lane, before in old @ranks {
    frame_of(@ranks[lane]) == frame_of(before) and (before != no_rank or @ranks[lane] == no_rank)
  }

  var panel = [[F32(0); lane_count]; panel_width], novelty = @novelty
  while @factor.size < pivots.size {
    invariant is_no_higher(novelty, @novelty)

    first = @factor.size
    next = pivots[first..].first_items(panel_width)
    for at, pivot in next { panel[at] = @features.similarity_to(pivot.probe) }
    subtract_explained(edit panel, @factor, next)

    for at, pivot in next {
      invariant is_no_higher(novelty, @novelty)

      var column = panel[at]
      for step in first..first + at {
        (earlier, weight) = (@factor[step], pivot.weights[step])
        for lane in 0..lane_count { column[lane] = earlier[lane].mul_add(weight, column[lane]) }
      }

      for lane in 0..lane_count { column[lane] *= pivot.scale }
      for lane in 0..lane_count {
        invariant is_no_higher(novelty, @novelty)

        novelty[lane] -= column[lane] * column[lane]
      }

      @factor.push(column)
    }
  }

  @novelty = novelty
  for lane in 0..lane_count {
    rank = rank_of(@quality[lane] * novelty[lane], frame_of(@ranks[lane]))
    @ranks[lane] = if @ranks[lane] == no_rank { no_rank } else { rank }
  }
}

spec fn is_no_higher(now: Lanes, before: Lanes) -> Bool {
  every lane in 0..lane_count { now[lane] <= before[lane] or now[lane].is_nan() }
}

// Takes away the part of each similarity that the factor already accounts for. If there are too
// few pivots, the last is repeated, and the panel's spare columns are meaningless.
inline fn subtract_explained(edit panel: [Lanes; panel_width], factor: [Lanes], pivots: [Pivot]) {
  var sums = [[F32(0); lane_count]; panel_width]
  for at in 0..panel_width {
    for lane in 0..lane_count { sums[at][lane] = panel[at][lane] }
  }

  // Each pivot's weights are cut to the factor's size here, so that the loop needs no range checks.
  var weights = [weights_of(pivots, 0, factor.size); panel_width]
  for at in 1..panel_width { weights[at] = weights_of(pivots, at, factor.size) }
  for step, earlier in factor {
    factor.prefetch(step + 32)
    for at in 0..panel_width {
      for lane in 0..lane_count {
        sums[at][lane] = earlier[lane].mul_add(weights[at][step], sums[at][lane])
      }
    }
  }

  for at in 0..panel_width {
    for lane in 0..lane_count { panel[at][lane] = sums[at][lane] }
  }
}

inline fn weights_of(pivots: [Pivot], at: Size, count: Size) -> [F32] {
  pivots[min(at, pivots.size - 1)].weights[..count]
}
