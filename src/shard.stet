// One core's share of the groups. It keeps a bound for each, and finds its best frames by updating
// only the groups whose bounds are high enough.
import ./group { Group }
import ./ledger { Ledger, Seat, Span }
import ./rank { Rank, frame_of, no_rank, rank_of }
import ./similarity { lane_count }
import ./wedding { Wedding }

// A group is only made when it's first updated.
type Slot { span: Span, group: Box<Group>? = none }

// No frame of the group ranks higher than this.
type Bound { rank: Rank, group: Size }

fn is_higher(a: Bound, b: Bound) -> Bool { a.rank > b.rank }

// No frame gains more than its quality, and a group's leader has the highest.
fn first_bound(group: Size, leader: u32, ledger: Ledger) -> Bound {
  Bound { rank: rank_of(ledger.qualities[leader], leader), group }
}

pub type Shard {
  slots: List<Slot> = [],
  bounds: Heap<Bound> = Heap.of([], is_higher),

  // Copies of the frames that were best at the last `renew`. No other ranks above `floor`.
  pub shortlist: Group,
  pub readonly floor: Rank = u64.max_value(),
}

// Returns a shard that's ready to search all the groups that it's dealt.
pub fn Shard.new(wedding: Wedding, ledger: Ledger, number: Size) -> Shard {
  slots = ledger.dealt_to(number).map(span => Slot { span })
  var shard = Shard { slots, shortlist: Group.new(wedding.frames, 0) }
  shard.restart(ledger, _ => true)
  shard
}

// Begins a new search, of the groups whose leaders are wanted. Their updates are kept.
pub fn Shard.restart(edit self, ledger: Ledger, is_wanted: fn(Size) -> Bool) {
  var bounds = List<Bound>()
  for group, slot in @slots {
    leader = ledger.leader_of(slot.span)
    if is_wanted(leader) { bounds.push(first_bound(group, leader, ledger)) }
  }

  @bounds = Heap.of(bounds, is_higher)
  @floor = u64.max_value()
}

// Returns none if the group has never been updated.
pub fn Shard.group(self, number: Size) -> read Group? { try @slots[number].group }

pub fn Shard.update(edit self, wedding: Wedding, ledger: Ledger, number: Size) {
  edit slot = @slots[number]
  if slot.group is none {
    var group = Group.new(wedding.frames, ledger.most_pivots)
    members = ledger.members_of(slot.span)
    group.load(wedding.frames, members, ledger.qualities)
    for lane, frame in members {
      if ledger.ruled_out[frame] { group.rule_out(lane) }
    }

    slot.group = Box.of(group)
  }

  if edit slot.group is some(group) { group.catch_up(ledger.pivots) }
}

// Updates the frame on the shortlist if it's there, and otherwise in its own group.
pub fn Shard.update_frame(edit self, wedding: Wedding, ledger: Ledger, frame: Size) {
  if @shortlist.lane_of(frame) is none {
    @update(wedding, ledger, ledger.seat_of(frame).group)
  } else {
    @shortlist.catch_up(ledger.pivots)
  }
}

// Returns the group and the lane where `update_frame` has updated the frame.
pub fn Shard.find(self, ledger: Ledger, frame: Size) -> (read Group, Size) {
  if @shortlist.lane_of(frame) is some(lane) { return (@shortlist, Size(lane)) }
  seat = ledger.seat_of(frame)
  (@group(seat.group) else panic("an update makes the group"), seat.lane)
}

pub fn Shard.rule_out(edit self, frame: Size, seat: Seat) {
  if edit @slots[seat.group].group is some(group) { group.rule_out(seat.lane) }
  if @shortlist.lane_of(frame) is some(lane) { @shortlist.rule_out(lane) }
}

// Makes a new shortlist. A search never looks again at a chapter that has once had no room.
pub fn Shard.renew(edit self, wedding: Wedding, ledger: Ledger, has_room: [Bool]) {
  // The best ranks so far, from the highest down. The last is the best that misses the shortlist.
  var leaders = [no_rank; lane_count + 1], updated = List<Bound>()
  while @bounds.peek() is some(top) and top.rank > leaders[lane_count] {
    number = top.group
    @bounds.pop(is_higher)
    if not has_room[@slots[number].span.chapter] { continue }
    @update(wedding, ledger, number)
    group = @group(number) else panic("an update makes the group")
    updated.push(Bound { rank: group.best(), group: number })
    if group.best() <= leaders[lane_count] { continue }
    for rank in group.ranks {
      if rank > leaders[lane_count] { insert(edit leaders, rank) }
    }
  }

  for bound in updated { @bounds.push(bound, is_higher) }
  @floor = leaders[lane_count]

  members = leaders[..lane_count].filter(rank => rank != no_rank).map(rank => frame_of(rank))
  @shortlist.load(wedding.frames, members, ledger.qualities)
  for lane, frame in members {
    seat = ledger.seat_of(frame)
    source = @slots[seat.group].group else panic("a leader's group has been updated")
    @shortlist.copy_lane(lane, source, seat.lane)
  }
}

// Each place takes the middle one of itself, the place before it and the new rank, with no branch.
inline fn insert(edit leaders: [Rank; lane_count + 1], rank: Rank) {
  proved require rank > leaders[lane_count]
  proved require every at in 1..=lane_count { leaders[at - 1] >= leaders[at] }

  // The new rank goes in its place, and only the last drops out.
  claim every at in 1..=lane_count { leaders[at - 1] >= leaders[at] }
  claim leaders.has(rank) and every kept in (old leaders)[..lane_count] { leaders.has(kept) }
  claim every leader in leaders { leader == rank or (old leaders).has(leader) }

  for at in reverse 1..=lane_count { leaders[at] = max(leaders[at], min(leaders[at - 1], rank)) }
  leaders[0] = max(leaders[0], rank)
}
