// Greedy selection. The favorites go in first, then a frame for each requested guest who's still
// missing, then the earlier pictures of a revision, and then whichever frame gains most, until none
// fits.
import ./gains { Gains, StarWeight }
import ./guests { Guest }
import ./picture { Picture, Reason }
import ./rules { chapter_size, has_favorites, has_frame, is_seen, places_guests }
import ./wedding { Wedding }

// The pictures are in time order, and the gains are what's left once they've all been chosen.
pub data Selection { pictures: List<Picture>, gains: Gains }

// How to choose among the frames that show a missing guest.
type Preference = most_gain | most_missing_guests

// Which of the open frames a choice may use. A spare place is one that no earlier picture is
// waiting for. An earlier picture may be weak, since the minimum is only for frames that enter.
type Scope = earlier_pictures | spare_places | any_usable_frame

type Draft {
  wedding: read Wedding,
  gains: Gains,
  pictures: List<Picture>,
  is_chosen: List<Bool>,
  chapter_sizes: List<Int>,
  // How many of each chapter's earlier pictures are neither rejected nor chosen.
  waiting: List<Int>,
  missing_guests: Set<u32>,
  // How many earlier pictures the finished album will lack because frames entered for guests.
  pushed_out: Int = 0,
}
  claim @is_chosen.size == @wedding.frames.size
    and @chapter_sizes.size == @wedding.plan.chapters.size
  claim rules.are_eligible(@pictures, @wedding)
  claim every frame in 0..@is_chosen.size { @is_chosen[frame] == has_frame(@pictures, frame) }
  claim every j in 0..@pictures.size {
    every i in 0..j { @pictures[i].frame != @pictures[j].frame }
  }
  claim every chapter in 0..@chapter_sizes.size {
    @chapter_sizes[chapter] == chapter_size(@pictures, @wedding, chapter)
  }
  claim rules.only_favorites_overflow(@pictures, @wedding)
  claim every picture in @pictures { picture.turn <= @pictures.size }
  claim rules.have_true_reasons(@pictures, @wedding)
  claim entered_as_last_resort(@pictures, @wedding)
  claim every guest in @wedding.guests {
    if guest.number is some(number) {
      @missing_guests.has(number) != is_seen(guest, @pictures, @wedding)
    }
  }

// If a frame entered for a guest, none of their earlier pictures is in the album or can be added.
spec fn entered_as_last_resort(pictures: [Picture], wedding: Wedding) -> Bool {
  opaque
  every picture in pictures {
    if picture.reason is :for_guest(at)
        and wedding.standings.get(picture.frame)?.is_earlier != true {
      wedding.guests.get(at) is some(guest) and every frame, standing in wedding.standings {
        if standing.is_earlier and guest.is_in(wedding.frames, frame) {
          not has_frame(pictures, frame)
            and (standing.verdict is :rejected
              or chapter_size(pictures, wedding, standing.chapter)
                >= wedding.plan.chapters[standing.chapter].pictures)
        }
      }
    }
  }
}

pub fn select(wedding: Wedding, star_weight: StarWeight) -> Selection {
  claim rules.follows_plan(result.pictures, wedding)
  claim rules.keeps_earlier(result.pictures, wedding)
    and rules.have_true_reasons(result.pictures, wedding)
  claim rules.enters_only_for_missing(result.pictures, wedding)

  // Otherwise a slip in the lazy searches would only show as lost speed.
  tested claim Gains.best_by_updating_all never called

  var draft = draft_requests(wedding, star_weight, :most_gain)

  // If there wasn't room to spare for everyone's best frame, group shots may lose less.
  if draft.losses() != (0, 0) {
    grouped = draft_requests(wedding, star_weight, :most_missing_guests)
    if grouped.losses() < draft.losses() { draft = grouped }
  }

  if wedding.earlier is not none {
    draft.gains.restart_search(wedding, only_earlier: true)
    while draft.best_open_frame(:earlier_pictures) is some(frame) {
      invariant has_favorites(draft.pictures, wedding) and places_guests(draft.pictures, wedding)
      invariant every picture in draft.pictures { not rules.is_free_choice(picture, wedding) }

      draft.add(frame, :fills_place)
    }

    draft.gains.restart_search(wedding, only_earlier: false)
  }

  while draft.best_open_frame(:any_usable_frame) is some(frame) {
    invariant has_favorites(draft.pictures, wedding) and places_guests(draft.pictures, wedding)
    invariant rules.keeps_earlier(draft.pictures, wedding)

    draft.add(frame, :fills_place)
  }

  Selection {
    pictures: draft.pictures.sorted_by(picture => picture.frame),
    gains: take draft.gains,
  }
}

// Returns a draft with the favorites, and as many of the requested guests as it finds room for.
fn draft_requests(wedding: Wedding, star_weight: StarWeight, preference: Preference) -> Draft {
  claim identical(result.wedding, wedding) and has_favorites(result.pictures, wedding)
  claim places_guests(result.pictures, wedding)
  claim every picture in result.pictures { picture.reason is not :fills_place }

  var draft = Draft.new(wedding, star_weight)
  for frame, standing in wedding.standings {
    invariant every other in 0..wedding.frames.size {
      draft.is_chosen[other] == (other < frame and wedding.standings[other].verdict is :favorite)
    }

    if standing.verdict is :favorite { draft.add(frame, :favorite) }
  }

  // A guest only takes an earlier picture's place as a last resort.
  if wedding.earlier is not none {
    count_rejected_pictures(edit draft.gains, wedding)
    draft.place_guests(:earlier_pictures, preference)
    draft.place_guests(:spare_places, preference)
  }

  draft.place_guests(:any_usable_frame, preference)
  draft
}

// In a comparison, one missing guest outweighs any number of earlier pictures.
fn Draft.losses(self) -> (Int, Int) { (@missing_guests.size, @pushed_out) }

// The couple have seen these moments and turned them down, so other takes should gain little.
fn count_rejected_pictures(edit gains: Gains, wedding: Wedding) {
  for frame, standing in wedding.standings {
    if standing.is_earlier and standing.verdict is :rejected {
      gains.count_as_chosen(wedding, frame)
    }
  }
}

// It has all the favorites, and nothing else but guests' frames.
spec fn Draft.has_only_requests(self) -> Bool {
  has_favorites(@pictures, @wedding)
    and every picture in @pictures { picture.reason is not :fills_place }
}

fn Draft.place_guests(edit self, scope: Scope, preference: Preference) {
  proved require @has_only_requests()
  proved require scope is :earlier_pictures
    or every guest in @wedding.guests { @has_tried_earlier(guest) }
  claim identical(@wedding, old @wedding) and @has_only_requests()
  claim every guest in @wedding.guests { @has_tried_earlier(guest) }
  claim if scope is :any_usable_frame {
    every guest in @wedding.guests { @is_done_with(guest) }
  }

  spec order = @missing_guests_in_order(scope)
  for done, at in @missing_guests_in_order(scope) {
    invariant identical(@wedding, old @wedding) and @has_only_requests()
    invariant if scope is :any_usable_frame {
      every other, guest in @wedding.guests {
        @is_done_with(guest) or any later in done..order.size { order[later] == other }
      }
    }

    invariant every other, guest in @wedding.guests {
      @has_tried_earlier(guest)
        or (scope is :earlier_pictures and any later in done..order.size { order[later] == other })
    }

    guest = @wedding.guests[at]
    if not @lacks(guest) { continue }
    frame = @best_frame_of(guest, scope, preference) else continue
    @add(frame, :for_guest(at))
  }
}

// Returns their positions in the wedding's guests. Those with the fewest frames go first, before
// their chapters fill up.
fn Draft.missing_guests_in_order(self, scope: Scope) -> List<Int> {
  claim every at, guest in @wedding.guests {
    if @lacks(guest) { result.has(at) }
  }

  var queue = List<(Int, Int)>()
  for at, guest in @wedding.guests {
    invariant every done in 0..at {
      if @lacks(@wedding.guests[done]) { queue.any(entry => entry.1 == done) }
    }

    if @lacks(guest) {
      queue.push((guest.frames.count(frame => @may_use(frame, scope)), at))
    }
  }

  queue.sorted().map(((_, at)) => at)
}

// The guest is in the draft, or none of their usable frames can be added to it.
spec fn Draft.is_done_with(self, guest: Guest) -> Bool {
  is_seen(guest, @pictures, @wedding) or every frame in 0..@is_chosen.size {
    if guest.is_in(@wedding.frames, frame) {
      not @is_open(frame) or @wedding.standings[frame].is_weak
    }
  }
}

// The guest is in the draft, or none of their earlier pictures can be added to it.
spec fn Draft.has_tried_earlier(self, guest: Guest) -> Bool {
  is_seen(guest, @pictures, @wedding) or every frame in 0..@is_chosen.size {
    if guest.is_in(@wedding.frames, frame) { not @may_use(frame, :earlier_pictures) }
  }
}

fn Draft.new(wedding: Wedding, star_weight: StarWeight) -> Draft {
  Draft {
    wedding,
    gains: Gains.new(wedding, star_weight),
    pictures: [],
    is_chosen: List.filled(wedding.frames.size, false),
    chapter_sizes: List.filled(wedding.plan.chapters.size, 0),
    waiting: waiting_at_first(wedding),
    missing_guests: Set.of(wedding.guests.filter_map(guest => guest.number)),
  }
}

fn waiting_at_first(wedding: Wedding) -> List<Int> {
  var waiting = List.filled(wedding.plan.chapters.size, 0)
  if wedding.earlier is none { return waiting }
  for standing in wedding.standings {
    if standing.is_earlier and standing.verdict is not :rejected { waiting[standing.chapter] += 1 }
  }

  waiting
}

fn Draft.places_left(self, chapter: Size) -> Int {
  @wedding.plan.chapters[chapter].pictures - @chapter_sizes[chapter]
}

// Whether the frame may be added without being a favorite.
fn Draft.is_open(self, frame: Size) -> Bool {
  standing = @wedding.standings[frame]
  not @is_chosen[frame]
    and standing.verdict is not :rejected
    and not standing.is_out_for_rating()
    and @chapter_sizes[standing.chapter] < @wedding.plan.chapters[standing.chapter].pictures
}

fn Draft.may_use(self, frame: Size, scope: Scope) -> Bool {
  standing = @wedding.standings[frame]
  @is_open(frame) and match scope {
    :earlier_pictures => standing.is_earlier
    :spare_places =>
      standing.is_usable() and @places_left(standing.chapter) > @waiting[standing.chapter]
    :any_usable_frame => standing.is_usable()
  }
}

fn Draft.lacks(self, guest: Guest) -> Bool {
  guest.number is some(number) and @missing_guests.has(number)
}

// The earliest frame wins a tie. The lazy search only proposes a frame. If it ever slipped, the
// plain one would take over, so the chapters are filled whatever it says.
fn Draft.best_open_frame(edit self, scope: Scope) -> Size? {
  claim if result is some(frame) {
    frame < @is_chosen.size and @may_use(frame, scope)
  } else {
    every frame in 0..@is_chosen.size { not @may_use(frame, scope) }
  }

  (sizes, chapters) = (@chapter_sizes[..], @wedding.plan.chapters[..])
  proposed = @gains.best(@wedding, chapter => sizes[chapter] < chapters[chapter].pictures)
  if proposed is some(frame) and frame < @is_chosen.size and @may_use(frame, scope) { return frame }

  var open = List<u32>()
  for frame in 0..@is_chosen.size {
    invariant every listed in open { listed < frame and @may_use(listed, scope) }

    if @may_use(frame, scope) { open.push(u32(frame)) }
  }

  if open.is_empty() { none } else { @gains.best_by_updating_all(@wedding, open) }
}

// The queue only proposes a frame, as above.
fn Draft.best_frame_of(edit self, guest: Guest, scope: Scope, preference: Preference) -> Size? {
  proved require every frame in guest.frames { frame < @is_chosen.size }
  claim if result is some(frame) {
    guest.frames.any(listed => listed == frame) and @may_use(frame, scope)
  } else {
    every frame in guest.frames { not @may_use(frame, scope) }
  }

  var open = guest.frames.filter(frame => @may_use(frame, scope))
  if open.is_empty() { return none }
  if preference is :most_missing_guests {
    most = open.map(frame => @missing_in(frame)).max()
    open.retain(frame => @missing_in(frame) == most)
  }

  var queue = @gains.queue(open)
  proposed = @gains.best_in(@wedding, edit queue, _ => :fits)
  if proposed is some(frame) and open.any(listed => listed == frame) { return frame }
  @gains.best_by_updating_all(@wedding, open)
}

fn Draft.missing_in(self, frame: Size) -> Int {
  @wedding.frames.guests(frame).count(guest => @missing_guests.has(guest))
}

fn Draft.add(edit self, frame: Size, reason: Reason) {
  proved require frame < @is_chosen.size and not @is_chosen[frame]

  // A favorite may break its chapter's limit, so nothing else can have been chosen before it.
  proved require @is_open(frame) or every other, standing in @wedding.standings {
    if other == frame or @is_chosen[other] { standing.verdict is :favorite }
  }

  proved require (reason is :favorite) == (@wedding.standings[frame].verdict is :favorite)
  proved require if reason is :for_guest(at) {
    @wedding.guests.get(at) is some(guest)
      and @lacks(guest)
      and guest.is_in(@wedding.frames, frame)
      and (@wedding.standings[frame].is_earlier or @has_tried_earlier(guest))
  }

  claim identical(@wedding, old @wedding)
  claim @pictures.size == old @pictures.size + 1 and @pictures[@pictures.size - 1].frame == frame
  claim @pictures[@pictures.size - 1].reason == reason
  claim identical(@pictures[..@pictures.size - 1], old @pictures)
  claim every other in 0..@is_chosen.size {
    @is_chosen[other] == (other == frame or (old @is_chosen)[other])
  }

  turn = @pictures.size + 1
  novelty = @gains.novelty(@wedding, frame)
  @pictures.push(Picture { frame, turn, novelty, gain: @gains.quality(frame) * novelty, reason })
  @is_chosen[frame] = true
  standing = @wedding.standings[frame]
  @chapter_sizes[standing.chapter] += 1
  remove_all(edit @missing_guests, @wedding.frames.guests(frame))
  if standing.is_earlier {
    @waiting[standing.chapter] -= 1
  } else if reason is :for_guest(_)
      and @places_left(standing.chapter) < @waiting[standing.chapter] {
    @pushed_out += 1
  }

  @gains.record_choice(@wedding, frame)
}

fn remove_all(edit guests: Set<u32>, seen: [u32]) {
  claim every guest: u32 {
    guests.has(guest) == ((old guests).has(guest) and not seen.has(guest))
  }

  for guest in seen { _ = guests.swap_remove(guest) }
}
