// What the lazy search's shards all read: where each frame is, and what has been chosen so far.
//
// Each chapter's frames are lined up, and cut into groups that have a lane for each frame. The
// groups are then dealt to the shards like cards, so that the shards have much the same work.
import parallel
import sorted/numbers
import ./group { Pivot }
import ./rank { frame_of, rank_of }
import ./similarity { lane_count }
import ./wedding { Wedding }

pub const shard_count = 4

// Where a frame is: a shard, one of its groups and a lane.
pub data Seat { shard: Size, group: Size, lane: Size }

// One group's frames, which are the ledger's `members[start..end]`.
pub type Span { start: u32, end: u32, pub readonly chapter: u32 }

pub type Ledger {
  pub readonly qualities: List<F32>,
  pub ruled_out: List<Bool>,  // Whether each frame has been chosen, or was never eligible.
  pub pivots: List<Pivot> = [],

  // A group reserves a column for this many pivots, so that its factor never has to be moved.
  pub readonly most_pivots: Size,

  // The frames, chapter by chapter. A chapter's earlier pictures come first and then its other
  // frames, and each of those runs goes from the highest quality down.
  members: List<u32>,
  spans: List<Span>,  // These are in the order of the deal.
  seats: List<u32>,   // Each frame's seat, as `packed_seats` has it.
}

pub fn Ledger.new(wedding: Wedding, take qualities: List<F32>) -> Ledger {
  chapters = List.filled_by(wedding.plan.chapters.size, chapter => wedding.frames_of(chapter))
  var members =
    parallel.map(chapters, ((start, end)) => by_quality(qualities, start, end)).flatten()
  var spans = List<Span>()
  for chapter, (start, end) in chapters {
    // The earlier pictures have groups of their own, so that they can be searched by themselves.
    middle = start + put_earlier_first(edit members[start..end], wedding)
    cut_into_groups(edit spans, start, middle, chapter)
    cut_into_groups(edit spans, middle, end, chapter)
  }

  Ledger {
    ruled_out: wedding.standings.map(standing => not standing.is_eligible()),
    most_pivots: most_pivots_of(wedding, chapters),
    seats: packed_seats(members, spans),
    qualities,
    members,
    spans,
  }
}

fn by_quality(qualities: [F32], start: Size, end: Size) -> List<u32> {
  var flipped = List.filled_by(end - start, at => ~rank_of(qualities[start + at], u32(start + at)))
  numbers.sort_u64s(edit flipped)
  flipped.map(rank => frame_of(~rank))
}

// Returns how many earlier pictures there are. Both they and the other frames keep their order.
fn put_earlier_first(edit frames: [u32], wedding: Wedding) -> Size {
  if wedding.earlier is none { return 0 }
  earlier = frames.filter(frame => wedding.standings[frame].is_earlier)
  others = frames.filter(frame => not wedding.standings[frame].is_earlier)
  for at, frame in earlier + others { frames[at] = frame }
  earlier.size
}

fn cut_into_groups(edit spans: List<Span>, start: Size, end: Size, chapter: Size) {
  for first in start..end by lane_count {
    spans.push(Span {
      start: u32(first),
      end: u32(min(first + lane_count, end)),
      chapter: u32(chapter),
    })
  }
}

// There's a pivot for each favorite, for each other picture that a chapter has a place and a frame
// for, and for each earlier picture that's now rejected. This may count too many, but not too few.
fn most_pivots_of(wedding: Wedding, chapters: [(Size, Size)]) -> Size {
  var most: Size = wedding.plan.favorites.size
  for chapter, (start, end) in chapters {
    most += min(wedding.plan.chapters[chapter].pictures, end - start)
  }

  most + min(wedding.earlier?.size else 0, wedding.plan.rejections.size)
}

// A seat is packed as its group's place in the deal × `lane_count` + its lane.
fn packed_seats(members: [u32], spans: [Span]) -> List<u32> {
  var seats = List.filled(members.size, u32(0))
  for place, span in spans {
    for lane, frame in members[span.start..span.end] {
      seats[frame] = u32(place * lane_count + lane)
    }
  }

  seats
}

pub inline fn Ledger.seat_of(self, frame: Size) -> Seat {
  (place, lane) = (@seats[frame] / lane_count, @seats[frame] % lane_count)
  Seat { shard: place % shard_count, group: place / shard_count, lane }
}

// Returns the shard's groups. A seat's `group` is a position in this list.
pub fn Ledger.dealt_to(self, shard: Size) -> List<Span> {
  var hand = List<Span>()
  for place in shard..@spans.size by shard_count { hand.push(@spans[place]) }
  hand
}

// Returns the group's frames, by lane.
pub fn Ledger.members_of(self, span: Span) -> [u32] { @members[span.start..span.end] }

// Returns the group's first frame, which has its highest quality.
pub fn Ledger.leader_of(self, span: Span) -> u32 { @members[span.start] }
