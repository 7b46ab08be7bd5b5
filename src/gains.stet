// How much each frame would add to the frames that have been chosen so far.
//
// A choice can only lower a gain, even after rounding. So a gain that's out of date is an upper
// bound, and a frame needn't be updated while a better one is known (Minoux's lazy greedy method).
// Frames of like quality are grouped together, and most groups are never updated at all.
//
// Work goes in rounds. Each shard finds its best few frames, on a core of its own. Then frames are
// chosen from those shortlists alone, for as long as they beat all that were left off.
import ./ledger { Ledger, shard_count }
import ./rank { Rank, frame_of, is_higher, no_rank, rank_of, score_of }
import ./shard { Shard }
import ./similarity { Probe }
import ./standing { Scope }
import ./wedding { Wedding }

// What one more star multiplies a frame's gain by. At 1, ratings don't count.
pub type StarWeight = F64 where 1.0 <= it <= 1000.0, "must be from 1 to 1000"

// A search of a queue updates at once all the frames that have this share of the leader's gain.
const close_share: F32 = 0.9

pub type Gains {
  ledger: Ledger,
  shards: List<Shard>,
  turn_pivots: List<Size> = [],      // For each turn, its pivot's position in the ledger.
  scope: Scope = :any_usable_frame,  // What the shards are searching.
}

pub fn Gains.new(wedding: Wedding, star_weight: StarWeight) -> Gains {
  ledger = Ledger.new(wedding, qualities_of(wedding, star_weight))
  shards = List.filled_by(shard_count, number => Shard.new(wedding, ledger, Size(number)))
  Gains { ledger, shards }
}

// Powers are slow, and nearly every rating is a whole number of tenths.
fn qualities_of(wedding: Wedding, star_weight: StarWeight) -> List<F32> {
  usual = List
    .filled_by(51, tenths => F64(tenths) / 10.0)
    .map(rating => (rating, F32(star_weight.pow(rating))))
  wedding.frames.map_ratings(rating => {
    (nearest, quality) = usual[(rating * 10.0 + 0.5).to_int_clamped(0, 50)]
    if rating == nearest { quality } else { F32(star_weight.pow(rating)) }
  })
}

// The probe of the frame that was chosen at this turn. The first turn is 1.
pub fn Gains.probe(self, turn: Int) -> read Probe { @ledger.pivots[@turn_pivots[turn - 1]].probe }

pub fn Gains.quality(self, frame: Size) -> F32 { @ledger.qualities[frame] }

// The share of the frame that's new material. It starts at 1, and can fall to about 0.02. It's
// meaningless for a frame that has been chosen.
pub fn Gains.novelty(edit self, wedding: Wedding, frame: Size) -> F32 {
  edit shard = @shards[@ledger.seat_of(frame).shard]
  shard.update_frame(wedding, @ledger, frame)
  (group, lane) = shard.find(@ledger, frame)
  group.novelty[lane]
}

pub fn Gains.record_choice(edit self, wedding: Wedding, chosen: Size) {
  @turn_pivots.push(@ledger.pivots.size)
  @count_as_chosen(wedding, chosen)
}

// Lowers the other frames' novelties as a choice would, but takes no turn.
pub fn Gains.count_as_chosen(edit self, wedding: Wedding, chosen: Size) {
  seat = @ledger.seat_of(chosen)
  edit shard = @shards[seat.shard]
  shard.update_frame(wedding, @ledger, chosen)
  (group, lane) = shard.find(@ledger, chosen)
  pivot = group.pivot(lane, Probe.new(wedding.frames, chosen))
  @ledger.pivots.push(pivot)
  @ledger.ruled_out[chosen] = true
  shard.rule_out(chosen, seat)
}

// Returns the frame with the highest gain, of those that aren't ruled out, in the chapters that
// have room. Until the scope changes, it never looks again at a chapter that has once had no room.
//
// Only the scope of the earlier pictures narrows the search. In any other, it's for the caller to
// see that the frame is in scope.
pub fn Gains.best(edit self, wedding: Wedding, scope: Scope, has_room: fn(Size) -> Bool) -> Size? {
  if scope != @scope { @restart_search(wedding, scope) }
  loop {
    var best = no_rank, floor = no_rank, owner = 0
    for at, shard in @shards {
      floor = max(floor, shard.floor)
      if shard.shortlist.best() > best { (best, owner) = (shard.shortlist.best(), at) }
    }

    if best <= floor {
      if floor == no_rank { return none }
      rooms = List.filled_by(wedding.plan.chapters.size, chapter => has_room(Size(chapter)))
      ledger = @ledger
      @shards.parallel_each((_, edit shard) => shard.renew(wedding, ledger, rooms))
      continue
    }

    frame = frame_of(best)
    edit shortlist = @shards[owner].shortlist
    if not has_room(wedding.standings[frame].chapter) {
      shortlist.rule_out(shortlist.lane_of(frame) else panic("its rank came from there"))
    } else if shortlist.has_seen(@ledger.pivots) {
      return Size(frame)
    } else {
      shortlist.catch_up(@ledger.pivots)
    }
  }
}

fn Gains.restart_search(edit self, wedding: Wedding, scope: Scope) {
  @scope = scope
  for edit shard in @shards {
    shard.restart(@ledger, leader => {
      scope is not :earlier_pictures or wedding.standings[leader].is_earlier
    })
  }
}

// Returns the frame with the highest gain. This is slow, but needs no bounds, shortlists or queues.
pub fn Gains.best_by_updating_all(edit self, wedding: Wedding, frames: [u32]) -> Size {
  proved require not frames.is_empty()
  claim frames.any(frame => frame == result)

  ranks = frames.map(frame => rank_of(@quality(frame) * @novelty(wedding, frame), frame))
  frames[ranks.find_max_by(rank => rank) else never]
}

// Some frames to choose among. Each is there by a rank that may be out of date.
pub type Queue { ranks: Heap<Rank> }

pub fn Gains.queue(self, frames: [u32]) -> Queue {
  Queue { ranks: Heap.of(frames.map(frame => @last_known_rank(frame).0), is_higher) }
}

// How a frame in a queue suits a search. One that's gone is dropped from the queue.
pub type Fit = fits | unfit | gone

// Returns the queue's frame with the highest gain, of those that fit and aren't ruled out.
pub fn Gains.best_in(
  edit self,
  wedding: Wedding,
  edit queue: Queue,
  fit: fn(Size) -> Fit,
) -> Size? {
  var set_aside = List<Rank>(), stale = List<u32>(), best = no_rank
  loop {
    var least_score = F32(0)
    while queue.ranks.peek() is some(top) and top > best and score_of(top) >= least_score {
      (frame, score) = (frame_of(top), score_of(top))
      queue.ranks.pop(is_higher)
      (rank, is_current) = @last_known_rank(frame)
      match fit(frame) {
        :gone => {}
        :fits if not is_current => {
          stale.push(frame)
          least_score = max(least_score, score * close_share)
        }
        :fits => {
          best = max(best, rank)
          set_aside.push(rank)
        }
        :unfit => set_aside.push(rank)
      }
    }

    if stale.is_empty() { break }
    @update_all(wedding, stale)
    for frame in stale {
      best = max(best, @last_known_rank(frame).0)
      set_aside.push(@last_known_rank(frame).0)
    }

    stale.clear()
  }

  for rank in set_aside { queue.ranks.push(rank, is_higher) }
  if best == no_rank { none } else { Size(frame_of(best)) }
}

fn Gains.update_all(edit self, wedding: Wedding, frames: [u32]) {
  ledger = @ledger
  @shards.parallel_each((number, edit shard) => {
    for frame in frames {
      seat = ledger.seat_of(frame)
      if seat.shard == number { shard.update(wedding, ledger, seat.group) }
    }
  })
}

// Also returns whether it's up to date.
fn Gains.last_known_rank(self, frame: u32) -> (Rank, Bool) {
  seat = @ledger.seat_of(frame)
  group = @shards[seat.shard].group(seat.group)
    else return (rank_of(@ledger.qualities[frame], frame), false)
  (group.ranks[seat.lane], group.has_seen(@ledger.pivots))
}
