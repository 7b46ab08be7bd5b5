// A frame and its score, as one number. A higher score ranks higher, and then an earlier frame.
pub type Rank = u64

// This is below every frame's rank.
pub const no_rank: Rank = 0

pub inline fn rank_of(score: F32, frame: u32) -> Rank {
  (u64(score.ordered_bits()) << 32) | u64(~frame)
}

pub inline fn frame_of(rank: Rank) -> u32 { ~u32.wrap(rank) }

pub fn score_of(rank: Rank) -> F32 { F32.from_ordered_bits(u32(rank >> 32)) }

pub fn is_higher(a: Rank, b: Rank) -> Bool { a > b }

// Ranks order any two gains as numbers, and of two that are equal the earlier frame's is higher.
pub proof fn the_best_ranks_highest(a: F32, a_frame: u32, b: F32, b_frame: u32) {
  require a > 0.0, b > 0.0
  claim (rank_of(a, a_frame) > rank_of(b, b_frame)) == (a > b or (a == b and a_frame < b_frame))
  claim rank_of(a, a_frame) > no_rank and frame_of(rank_of(a, a_frame)) == a_frame
}

expect rank_of(2.0, 9) > rank_of(1.0, 3) > rank_of(1.0, 4) > rank_of(0.0, 4) > no_rank
expect frame_of(rank_of(1.5, 7)) == 7 and score_of(rank_of(1.5, 7)) == 1.5
