// The frames and the plan, once they've been checked against each other.
import ./frames { Frame }
import ./plan { Plan }

pub type Verdict = favorite | rejected | undecided

// What the plan says about one frame. The chapter is a position in the plan's list.
pub data Standing { chapter: Size, verdict: Verdict }

// A guest whom the couple want to see, and all the frames that show them, rejected or not.
pub data Guest { key: Text, name: Text, frames: List<Size> }

// From here on, a frame is named by its position in `frames`, which is also its standing's.
pub type Wedding {
  pub readonly plan: Plan,
  pub readonly frames: List<Frame>,
  pub readonly standings: List<Standing>,
  pub readonly guests: List<Guest>,
}
  claim @standings.size == @frames.size
  claim every i, frame in @frames {
    (@standings[i].verdict is :favorite) == @plan.favorites.has(frame.id)
      and (@standings[i].verdict is :rejected) == @plan.rejections.has(frame.id)
  }
  claim every i, frame in @frames { is_during(frame.taken, @plan, @standings[i].chapter) }
  claim every id in @plan.favorites { @frames.any(frame => frame.id == id) }
  claim has_distinct_ids(@frames)
  claim every j in 0..@frames.size {
    every i in 0..j { @frames[i].taken <= @frames[j].taken }
  }

spec fn is_during(moment: Moment, plan: Plan, chapter: Int) -> Bool {
  0 <= chapter < plan.chapters.size
    and plan.chapters[chapter].starts <= moment
    and every later in chapter + 1..plan.chapters.size { moment < plan.chapters[later].starts }
}

spec fn has_distinct_ids(frames: [Frame]) -> Bool {
  every j in 0..frames.size {
    every i in 0..j { frames[i].id != frames[j].id }
  }
}

// Each case holds a frame's id.
pub type Mismatch =
  | repeated_id(Text)
  | before_first_chapter(Text)
  | unknown_favorite(Text)
  | unknown_rejection(Text)
  | favorite_and_rejected(Text)

pub fn Mismatch.message(self) -> Text {
  match self {
    :repeated_id(id) => "two frames have the id {id}"
    :before_first_chapter(id) => "{id} was taken before the first chapter starts"
    :unknown_favorite(id) => "the favorite {id} isn't one of the frames"
    :unknown_rejection(id) => "the rejection {id} isn't one of the frames"
    :favorite_and_rejected(id) => "{id} is both a favorite and a rejection"
  }
}

pub fn Wedding.new(take frames: List<Frame>, take plan: Plan) -> Wedding {
  claim if succeeds {
    identical(result.plan, old plan) and is_permutation(result.frames, old frames)
  }

  // Ids settle ties, so that the order of the file's rows can't change the album.
  frames.sort_by(frame => (frame.taken, frame.id[..]))
  check_ids(frames, plan)
  standings = frames.map(frame => standing_of(frame, plan))
  guests = requested_guests(frames, plan)
  Wedding { plan, frames, standings, guests }
}

fn check_ids(frames: [Frame], plan: Plan) {
  claim succeeds
    == (has_distinct_ids(frames)
      and every id in plan.favorites {
        frames.any(frame => frame.id == id) and not plan.rejections.has(id)
      }
      and every id in plan.rejections { frames.any(frame => frame.id == id) })

  var ids = Set<Text>()
  for at, frame in frames {
    invariant every id: Text { ids.has(id) == frames[..at].any(seen => seen.id == id) }

    if not ids.add(frame.id) { fail Mismatch.repeated_id(frame.id) }
  }

  for id in plan.favorites {
    if not ids.has(id) { fail Mismatch.unknown_favorite(id) }
    if plan.rejections.has(id) { fail Mismatch.favorite_and_rejected(id) }
  }

  // This may be a typing mistake for a frame that would then get into the album.
  for id in plan.rejections {
    if not ids.has(id) { fail Mismatch.unknown_rejection(id) }
  }
}

fn standing_of(frame: Frame, plan: Plan) -> Standing {
  chapter = plan.chapters.find_last_where(chapter => chapter.starts <= frame.taken)
    else fail Mismatch.before_first_chapter(frame.id)
  Standing { chapter, verdict: verdict_on(frame, plan) }
}

fn verdict_on(frame: Frame, plan: Plan) -> Verdict {
  if plan.rejections.has(frame.id) { return :rejected }
  if plan.favorites.has(frame.id) { :favorite } else { :undecided }
}

fn requested_guests(frames: [Frame], plan: Plan) -> List<Guest> {
  var guests = Map<Text, Guest>()
  for key, name in plan.guests { guests[key] = Guest { key, name, frames: [] } }
  for index, frame in frames {
    for key in frame.guests {
      if edit guests.get(key) is some(guest) { guest.frames.push(index) }
    }
  }

  guests.values()
}
