// Greedy selection. The favorites go in first, then a frame for each requested guest who's still
// missing, and then whichever frame gains most, until none fits.
import ./gains { Gains, StarWeight }
import ./similarity
import ./wedding { Guest, Wedding }

// A chosen frame, with its novelty and gain as they were when its turn came. The first turn is 1.
pub data Picture { frame: Size, turn: Int, novelty: F32, gain: F32 }

// The pictures are in time order, and the gains are what's left once they've all been chosen.
pub data Selection { pictures: List<Picture>, similarities: similarity.Table, gains: Gains }

// How to choose among the frames that show a missing guest.
type Preference = most_gain | most_missing_guests

type Draft {
  wedding: read Wedding,
  similarities: similarity.Table,
  gains: Gains,
  pictures: List<Picture>,
  is_chosen: List<Bool>,
  chapter_sizes: List<Int>,
  missing_guests: Set<Text>,
}

pub fn select(wedding: Wedding, star_weight: StarWeight) -> Selection {
  var draft = draft_requests(wedding, star_weight, :most_gain)

  // If there wasn't room for everyone's best frame, group shots may fit more of them in.
  if not draft.missing_guests.is_empty() {
    grouped = draft_requests(wedding, star_weight, :most_missing_guests)
    if grouped.missing_guests.size < draft.missing_guests.size { draft = grouped }
  }

  while draft.best_open_frame() is some(frame) { draft.add(frame) }
  Selection {
    pictures: draft.pictures.sorted_by(picture => picture.frame),
    similarities: take draft.similarities,
    gains: take draft.gains,
  }
}

// Returns a draft with the favorites, and as many of the requested guests as it finds room for.
fn draft_requests(wedding: Wedding, star_weight: StarWeight, preference: Preference) -> Draft {
  var draft = Draft.new(wedding, star_weight)
  for frame, standing in wedding.standings {
    if standing.verdict is :favorite { draft.add(frame) }
  }

  // Those with the fewest frames go first, before their chapters fill up.
  for guest in wedding.guests.sorted_by(
    guest => guest.frames.count(frame => draft.is_open(frame))
  ) {
    if not draft.missing_guests.has(guest.key) { continue }
    if draft.best_frame_of(guest, preference) is some(frame) { draft.add(frame) }
  }

  draft
}

fn Draft.new(wedding: Wedding, star_weight: StarWeight) -> Draft {
  Draft {
    wedding,
    similarities: similarity.Table.new(wedding.frames),
    gains: Gains.new(wedding.frames, star_weight),
    pictures: [],
    is_chosen: List.filled(wedding.frames.size, false),
    chapter_sizes: List.filled(wedding.plan.chapters.size, 0),
    missing_guests: Set.of(wedding.plan.guests.keys()),
  }
}

// Whether the frame may be added without being a favorite.
fn Draft.is_open(self, frame: Size) -> Bool {
  standing = @wedding.standings[frame]
  not @is_chosen[frame]
    and standing.verdict is not :rejected
    and @chapter_sizes[standing.chapter] < @wedding.plan.chapters[standing.chapter].pictures
}

// The earliest frame wins a tie.
fn Draft.best_open_frame(self) -> Size? {
  var best: Size? = none, best_gain = F32(0)
  for frame in 0..@is_chosen.size {
    gain = @gains.gain(frame)
    if (gain > best_gain or best is none) and @is_open(frame) { (best, best_gain) = (frame, gain) }
  }

  best
}

fn Draft.best_frame_of(self, guest: Guest, preference: Preference) -> Size? {
  open = guest.frames.filter(frame => @is_open(frame))
  match preference {
    :most_gain => open.max_by(frame => (@gains.gain(frame), -frame))
    :most_missing_guests => open.max_by(frame => (@missing_in(frame), @gains.gain(frame), -frame))
  }
}

fn Draft.missing_in(self, frame: Size) -> Int {
  @wedding.frames[frame].guests.count(guest => @missing_guests.has(guest))
}

fn Draft.add(edit self, frame: Size) {
  turn = @pictures.size + 1
  @pictures.push(Picture { frame, turn, novelty: @gains.novelty(frame), gain: @gains.gain(frame) })
  @is_chosen[frame] = true
  @chapter_sizes[@wedding.standings[frame].chapter] += 1
  for guest in @wedding.frames[frame].guests { _ = @missing_guests.swap_remove(guest) }
  @gains.record_choice(frame, @similarities.row(@wedding.frames[frame]))
}
