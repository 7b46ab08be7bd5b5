// How much each frame would add to the frames that have been chosen so far.
//
// A frame's novelty is det(S with it) / det(S without it), where S is the similarity table of the
// chosen frames. That's also the square of the diagonal entry that it would get in the Cholesky
// factor of S, so each choice extends the factor by one column and no determinant is computed
// (Chen, Zhang and Zhou, "Fast Greedy MAP Inference for Determinantal Point Process", 2018).
import ./catalog { Catalog }
import ./similarity { Lanes, Probe, lane_count }

// What one more star multiplies a frame's gain by. At 1, ratings don't count.
pub type StarWeight = F64 where 1.0 <= it <= 1000.0, "must be from 1 to 1000"

type Block {
  features: similarity.Block,
  quality: Lanes,
  novelty: Lanes,
  factor: List<Lanes>,  // A column for each chosen frame, in the order that an update reads them.
}

// Frames are named by their positions in the list that this was made from. What it says of a frame
// that has been chosen is meaningless.
pub type Gains { blocks: List<Block> }

pub fn Gains.new(frames: Catalog, star_weight: StarWeight) -> Gains {
  all = List.filled_by(frames.size, frame => u32(frame))
  Gains { blocks: all.chunks(lane_count).map(members => Block.new(frames, members, star_weight)) }
}

pub fn Gains.quality(self, index: Size) -> F32 {
  @blocks[index / lane_count].quality[index % lane_count]
}

// The share of the frame that's new material. It starts at 1, and can fall to about 0.02.
pub fn Gains.novelty(self, index: Size) -> F32 {
  @blocks[index / lane_count].novelty[index % lane_count]
}

pub fn Gains.gain(self, index: Size) -> F32 { @quality(index) * @novelty(index) }

// Updates every frame for the choice of one more.
pub fn Gains.record_choice(edit self, chosen: Size, probe: Probe) {
  chosen_factor = @blocks[chosen / lane_count].factor.map(column => column[chosen % lane_count])
  scale = 1.0 / @novelty(chosen).sqrt()
  for edit block in @blocks { block.add_column(probe, chosen_factor, scale) }
}

fn Block.new(frames: Catalog, members: [u32], star_weight: StarWeight) -> Block {
  require members.size <= lane_count

  var quality = [F32(0); lane_count]
  for lane, frame in members { quality[lane] = F32(star_weight.pow(frames.rating(frame))) }
  var features = similarity.Block.new(frames)
  features.load(frames, members)
  Block { features, quality, novelty: [F32(1); lane_count], factor: [] }
}

simd fn Block.add_column(edit self, probe: Probe, chosen_factor: [F32], scale: F32) {
  require chosen_factor.size == @factor.size

  // Take away the part of each similarity that earlier choices already account for.
  var column = @features.similarity_to(probe)
  for step, earlier in @factor {
    weight = -chosen_factor[step]
    for lane in 0..lane_count { column[lane] = earlier[lane].mul_add(weight, column[lane]) }
  }

  for lane in 0..lane_count { column[lane] *= scale }
  for lane in 0..lane_count { @novelty[lane] -= column[lane] * column[lane] }
  @factor.push(column)
}
