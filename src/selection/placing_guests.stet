// Finding a frame for each requested guest whom a draft lacks.
part of selection

// How to choose among the frames that show a missing guest.
type Preference = most_gain | most_missing_guests

// What a way of placing the guests costs. The fields are compared in order, so one missing guest
// outweighs any number of earlier pictures.
type Losses {
  missing_guests: Int,
  pushed_out: Int,  // How many earlier pictures lost their places to frames for guests.
}

Losses is Ordered

// It has all the favorites, and nothing else but guests' frames.
spec fn Draft.has_only_requests(self) -> Bool {
  has_favorites(@pictures, @wedding)
    and every picture in @pictures { picture.reason is not :fills_place }
}

// Places as many of the missing guests as it finds room for.
fn Draft.place_guests(edit self, preference: Preference) -> Losses {
  proved require @has_only_requests()
  claim identical(@wedding, old @wedding) and @has_only_requests()
  claim places_guests(@pictures, @wedding)

  lost_already = @earlier_without_room()

  // A guest only takes an earlier picture's place as a last resort.
  if @wedding.earlier is not none {
    @place_guests_from(:earlier_pictures, preference)
    @place_guests_from(:spare_places, preference)
  }

  @place_guests_from(:any_usable_frame, preference)
  Losses {
    missing_guests: @missing_guests.size,
    pushed_out: @earlier_without_room() - lost_already,
  }
}

// Makes one pass over the missing guests.
fn Draft.place_guests_from(edit self, scope: Scope, preference: Preference) {
  proved require @has_only_requests()
  proved require scope is :earlier_pictures
    or every guest in @wedding.guests { @has_tried_earlier(guest) }
  claim identical(@wedding, old @wedding) and @has_only_requests()
  claim every guest in @wedding.guests { @has_tried_earlier(guest) }
  claim if scope is :any_usable_frame {
    every guest in @wedding.guests { @is_done_with(guest) }
  }

  spec order = @missing_guests_in_order(scope)
  for done, at in @missing_guests_in_order(scope) {
    invariant identical(@wedding, old @wedding) and @has_only_requests()
    invariant if scope is :any_usable_frame {
      every other, guest in @wedding.guests {
        @is_done_with(guest) or any later in done..order.size { order[later] == other }
      }
    }

    invariant every other, guest in @wedding.guests {
      @has_tried_earlier(guest)
        or (scope is :earlier_pictures and any later in done..order.size { order[later] == other })
    }

    guest = @wedding.guests[at]
    if not @lacks(guest) { continue }
    frame = @best_frame_of(guest, scope, preference) else continue
    @add(frame, :for_guest(at))
  }
}

// Returns their positions in the wedding's guests. Those with the fewest frames go first, before
// their chapters fill up.
fn Draft.missing_guests_in_order(self, scope: Scope) -> List<Int> {
  claim every at, guest in @wedding.guests {
    if @lacks(guest) { result.has(at) }
  }

  var queue = List<(Int, Int)>()
  for at, guest in @wedding.guests {
    invariant every done in 0..at {
      if @lacks(@wedding.guests[done]) { queue.any(entry => entry.1 == done) }
    }

    if @lacks(guest) {
      queue.push((guest.frames.count(frame => @can_add(frame, scope)), at))
    }
  }

  queue.sorted().map(((_, at)) => at)
}

// The guest is in the draft, or none of their usable frames can be added to it.
spec fn Draft.is_done_with(self, guest: Guest) -> Bool {
  is_seen(guest, @pictures, @wedding) or every frame in 0..@is_chosen.size {
    if guest.is_in(@wedding.frames, frame) { not @can_add(frame, :any_usable_frame) }
  }
}

// The guest is in the draft, or none of their earlier pictures can be added to it.
spec fn Draft.has_tried_earlier(self, guest: Guest) -> Bool {
  is_seen(guest, @pictures, @wedding) or every frame in 0..@is_chosen.size {
    if guest.is_in(@wedding.frames, frame) { not @can_add(frame, :earlier_pictures) }
  }
}

// The queue only proposes a frame, as above.
fn Draft.best_frame_of(edit self, guest: Guest, scope: Scope, preference: Preference) -> Size? {
  proved require every frame in guest.frames { frame < @is_chosen.size }
  claim if result is some(frame) {
    guest.frames.any(listed => listed == frame) and @can_add(frame, scope)
  } else {
    every frame in guest.frames { not @can_add(frame, scope) }
  }

  var candidates = guest.frames.filter(frame => @can_add(frame, scope))
  if candidates.is_empty() { return none }
  if preference is :most_missing_guests {
    most = candidates.map(frame => @missing_in(frame)).max()
    candidates.retain(frame => @missing_in(frame) == most)
  }

  var queue = @gains.queue(candidates)
  proposed = @gains.best_in(@wedding, edit queue, _ => :fits)
  if proposed is some(frame) and candidates.any(listed => listed == frame) { return frame }
  @gains.best_by_updating_all(@wedding, candidates)
}

fn Draft.missing_in(self, frame: Size) -> Int {
  @wedding.frames.guests(frame).count(guest => @missing_guests.has(guest))
}
