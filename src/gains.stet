// How much each frame would add to the frames that have been chosen so far.
//
// A choice can only lower a gain, even after rounding. So a gain that's out of date is an upper
// bound, and a frame needn't be updated while a better one is known (Minoux's lazy greedy method).
// Frames of like quality are grouped together, and most groups are never updated at all.
import sorted/numbers
import ./group { Group, Pivot }
import ./similarity { Lanes, Probe, lane_count }
import ./wedding { Wedding }

// What one more star multiplies a frame's gain by. At 1, ratings don't count.
pub type StarWeight = F64 where 1.0 <= it <= 1000.0, "must be from 1 to 1000"

// A frame and its score, as one number. A higher score ranks higher, and then an earlier frame.
pub type Rank = u64

pub const no_rank: Rank = 0

pub inline fn rank_of(score: F32, frame: u32) -> Rank {
  (u64(score.ordered_bits()) << 32) | u64(~frame)
}

pub inline fn frame_of(rank: Rank) -> u32 { ~u32.wrap(rank) }

// The frames of one group are `members[start..end]`, and they're all in one chapter.
type Seats { start: u32, end: u32, chapter: u32, started: Box<Started>? = none }

// A lane's rank is `no_rank` unless it has a frame that's neither rejected nor chosen.
type Started { group: Group, quality: Lanes, ranks: [Rank; lane_count] }

// No frame of the group ranks higher than this.
type Bound { rank: Rank, group: u32 }

pub type Gains {
  qualities: List<F32>,
  members: List<u32>,  // Each chapter's frames, from the highest quality down.
  seat_of: List<u32>,  // For each frame, its group × `lane_count` + its lane.
  groups: List<Seats>,
  bounds: Heap<Bound>,
  pivots: List<Pivot> = [],
  most_pivots: Size,
}

fn is_higher(a: Bound, b: Bound) -> Bool { a.rank > b.rank }

pub fn Gains.new(wedding: Wedding, star_weight: StarWeight) -> Gains {
  qualities = qualities_of(wedding, star_weight)
  var members = List<u32>(), seat_of = List.filled(qualities.size, u32(0)), groups = List<Seats>()
  var most_pivots: Size = wedding.plan.favorites.size, ranks = List<Rank>()
  members.reserve_exact(qualities.size)
  for chapter, planned in wedding.plan.chapters {
    (start, end) = wedding.frames_of(chapter)
    most_pivots += min(planned.pictures, end - start)
    ranks.clear()
    for frame in start..end { ranks.push(rank_of(qualities[frame], u32(frame))) }
    numbers.sort_u64s(edit ranks)
    for rank in reverse ranks { members.push(frame_of(rank)) }
    for first in start..end by lane_count {
      last = min(first + lane_count, end)
      for lane, frame in members[first..last] {
        seat_of[frame] = u32(groups.size * lane_count + lane)
      }

      groups.push(Seats { start: u32(first), end: u32(last), chapter: u32(chapter) })
    }
  }

  bounds = List.filled_by(groups.size, group => {
    leader = members[groups[group].start]
    Bound { rank: rank_of(qualities[leader], leader), group: u32(group) }
  })

  Gains { qualities, members, seat_of, groups, bounds: Heap.of(bounds, is_higher), most_pivots }
}

// Powers are slow, and nearly every rating is a whole number of tenths.
fn qualities_of(wedding: Wedding, star_weight: StarWeight) -> List<F32> {
  usual = List
    .filled_by(51, tenths => F64(tenths) / 10.0)
    .map(rating => (rating, F32(star_weight.pow(rating))))
  List.filled_by(wedding.frames.size, frame => {
    rating = wedding.frames.rating(Size(frame))
    (nearest, quality) = usual[(rating * 10.0 + 0.5).to_int_clamped(0, 50)]
    if rating == nearest { quality } else { F32(star_weight.pow(rating)) }
  })
}

pub fn Gains.quality(self, frame: Size) -> F32 { @qualities[frame] }

// The share of the frame that's new material. It starts at 1, and can fall to about 0.02. It's
// meaningless for a frame that has been chosen.
pub fn Gains.novelty(edit self, wedding: Wedding, frame: Size) -> F32 {
  seat = @seat_of[frame]
  @update(wedding, seat / lane_count)
  @started(seat / lane_count).group.novelty[seat % lane_count]
}

pub fn Gains.gain(edit self, wedding: Wedding, frame: Size) -> F32 {
  @qualities[frame] * @novelty(wedding, frame)
}

pub fn Gains.record_choice(edit self, wedding: Wedding, chosen: Size) {
  (group, lane) = (@seat_of[chosen] / lane_count, @seat_of[chosen] % lane_count)
  @update(wedding, group)
  edit started = @groups[group].started else panic("an update starts a group")
  started.ranks[lane] = no_rank
  @pivots.push(started.group.pivot(lane, Probe.new(wedding.frames, chosen)))
}

// Returns the frame with the highest gain, of those that are neither rejected nor chosen, in the
// chapters that have room. A chapter that has once had no room is never looked at again.
pub fn Gains.best(edit self, wedding: Wedding, has_room: fn(Size) -> Bool) -> Size? {
  while @bounds.peek() is some(top) {
    Bound { rank: bound, group } = top
    if bound == no_rank or not has_room(@groups[group].chapter) {
      @bounds.pop(is_higher)
      continue
    }

    @update(wedding, group)
    rank = @started(group).ranks.max() else no_rank
    if rank == bound { return Size(frame_of(rank)) }
    @bounds.replace_first(Bound { rank, group }, is_higher)
  }

  none
}

// Returns the frame with the highest gain of those that fit, and aren't rejected or chosen.
pub fn Gains.best_of(edit self, wedding: Wedding, frames: [u32], fits: fn(Size) -> Bool) -> Size? {
  var ranks = frames.map(frame => @last_known_rank(frame))
  var bounds = Heap.of(ranks, (a, b) => a > b)
  while bounds.peek() is some(top) and top != no_rank {
    (bound, frame) = (copy top, frame_of(top))
    if not fits(frame) {
      bounds.pop((a, b) => a > b)
      continue
    }

    @update(wedding, @seat_of[frame] / lane_count)
    rank = @last_known_rank(frame)
    if rank == bound { return Size(frame) }
    bounds.replace_first(rank, (a, b) => a > b)
  }

  none
}

fn Gains.last_known_rank(self, frame: u32) -> Rank {
  seat = @seat_of[frame]
  started = @groups[seat / lane_count].started else return rank_of(@qualities[frame], frame)
  started.ranks[seat % lane_count]
}

fn Gains.started(self, group: Size) -> read Started {
  @groups[group].started else panic("an update starts a group")
}

fn Gains.update(edit self, wedding: Wedding, group: Size) {
  edit seats = @groups[group]
  if seats.started is none {
    members = @members[seats.start..seats.end]
    seats.started = Box.of(Started.new(wedding, members, @qualities, @most_pivots))
  }

  if edit seats.started is some(started) { started.catch_up(@pivots) }
}

fn Started.new(wedding: Wedding, members: [u32], qualities: [F32], most_pivots: Size) -> Started {
  var quality = [F32(0); lane_count], ranks = [no_rank; lane_count]
  for lane, frame in members {
    quality[lane] = qualities[frame]
    if wedding.standings[frame].verdict is not :rejected {
      ranks[lane] = rank_of(quality[lane], frame)
    }
  }

  Started { group: Group.new(wedding.frames, members, most_pivots), quality, ranks }
}

simd fn Started.catch_up(edit self, pivots: [Pivot]) {
  if @group.pivots_seen() == pivots.size { return }
  @group.catch_up(pivots)
  for lane in 0..lane_count {
    rank = rank_of(@quality[lane] * @group.novelty[lane], frame_of(@ranks[lane]))
    @ranks[lane] = if @ranks[lane] == no_rank { no_rank } else { rank }
  }
}
