// The frames, the plan and any earlier album, once they've been checked against each other.
import parallel
import ./catalog { Catalog, has_distinct_ids, has_id }
import ./frames { Rating }
import ./guests { Guest, are_requested, have_their_frames }
import ./plan { Plan }
import ./standing { Standing, Verdict }

// A frame's position in `frames` is also its standing's.
pub type Wedding {
  pub readonly plan: Plan,
  pub readonly frames: Catalog,
  pub readonly standings: List<Standing>,
  pub readonly guests: List<Guest>,
  pub readonly earlier: List<Text>?,  // The earlier pictures' ids, or none for a first album.
  pub readonly min_stars: Rating,
}
  claim @standings.size == @frames.size
  claim every standing in @standings { standing.chapter < @plan.chapters.size }
  claim every frame, standing in @standings {
    is_verdict_on(@frames.id(frame), @plan, standing.verdict)
  }
  claim every frame, standing in @standings {
    is_during(@frames.taken(frame), @plan, standing.chapter)
  }
  claim every frame, standing in @standings {
    standing.is_earlier == (@earlier is some(ids) and ids.has(@frames.id(frame)))
  }
  claim every frame, standing in @standings {
    standing.is_weak == (@frames.rating(frame) < @min_stars)
  }
  claim ids_fit(@frames, @plan) and (@earlier is not some(ids) or earlier_ids_fit(@frames, ids))
  claim are_requested(@guests, @frames, @plan) and have_their_frames(@guests, @frames)
  claim every j in 0..@frames.size {
    every i in 0..j { @frames.taken(i) <= @frames.taken(j) }
  }

spec fn is_verdict_on(id: Str, plan: Plan, verdict: Verdict) -> Bool {
  (verdict is :favorite) == plan.favorites.has(id)
    and (verdict is :rejected) == plan.rejections.has(id)
}

spec fn is_during(moment: Moment, plan: Plan, chapter: Int) -> Bool {
  0 <= chapter < plan.chapters.size
    and plan.chapters[chapter].starts <= moment
    and every later in chapter + 1..plan.chapters.size { moment < plan.chapters[later].starts }
}

spec fn ids_fit(frames: Catalog, plan: Plan) -> Bool {
  has_distinct_ids(frames)
    and every id in plan.favorites { has_id(frames, id) and not plan.rejections.has(id) }
    and every id in plan.rejections { has_id(frames, id) }
}

spec fn earlier_ids_fit(frames: Catalog, ids: [Text]) -> Bool {
  every j, id in ids {
    has_id(frames, id) and every i in 0..j { ids[i] != id }
  }
}

// No frame is from before the first chapter.
spec fn times_fit(frames: Catalog, plan: Plan) -> Bool {
  every frame in 0..frames.size {
    plan.chapters.any(chapter => chapter.starts <= frames.taken(frame))
  }
}

// Each case holds a frame's id.
pub type Mismatch =
  | repeated_id(Text)
  | before_first_chapter(Text)
  | unknown_favorite(Text)
  | unknown_rejection(Text)
  | favorite_and_rejected(Text)
  | unknown_earlier(Text)
  | repeated_earlier(Text)

pub fn Mismatch.message(self) -> Text {
  match self {
    :repeated_id(id) => "two frames have the id {id}"
    :before_first_chapter(id) => "{id} was taken before the first chapter starts"
    :unknown_favorite(id) => "the favorite {id} isn't one of the frames"
    :unknown_rejection(id) => "the rejection {id} isn't one of the frames"
    :favorite_and_rejected(id) => "{id} is both a favorite and a rejection"
    :unknown_earlier(id) => "the earlier picture {id} isn't one of the frames"
    :repeated_earlier(id) => "the earlier picture {id} is listed twice"
  }
}

pub fn Wedding.new(
  take frames: Catalog,
  take plan: Plan,
  take earlier: List<Text>?,
  min_stars: Rating,
) -> Wedding {
  claim succeeds
    == (ids_fit(old frames, old plan)
      and times_fit(old frames, old plan)
      and (old earlier is not some(ids) or earlier_ids_fit(old frames, ids)))
  claim if succeeds {
    identical(result.plan, old plan)
      and identical(result.frames, old frames)
      and result.earlier == old earlier
      and result.min_stars == min_stars
  }

  var standings = List.filled(frames.size, Standing { chapter: 0, verdict: :undecided })
  (_, requested) = parallel.both_complete(
    () => mark_verdicts(edit standings, frames, plan),
    () => guests.requested(frames, plan),
  )

  mark_chapters(edit standings, frames, plan)
  if earlier is some(ids) { mark_earlier(edit standings, frames, ids) }
  if min_stars > 0.0 { mark_weak(edit standings, frames, min_stars) }
  Wedding { plan, frames, standings, guests: requested, earlier, min_stars }
}

// Returns the chapter's first frame, and the one after its last.
pub fn Wedding.frames_of(self, chapter: Int) -> (Size, Size) {
  start = @standings.partition_point(standing => standing.chapter < chapter)
  end = @standings.partition_point(standing => standing.chapter <= chapter)
  (Size(start), Size(end))
}

fn mark_verdicts(edit standings: [Standing], frames: Catalog, plan: Plan) {
  proved require standings.size == frames.size
  proved require every standing in standings { standing.verdict is :undecided }
  claim succeeds == ids_fit(frames, plan)
  claim if succeeds {
    every frame, standing in standings { is_verdict_on(frames.id(frame), plan, standing.verdict) }
  }

  if frames.has_repeated_ids() { fail Mismatch.repeated_id(first_repeated_id(frames)) }

  for id in plan.favorites {
    invariant every done in plan.favorites {
      _rest.has(done) or (has_id(frames, done) and not plan.rejections.has(done))
    }

    invariant every frame, standing in standings {
      is_done = plan.favorites.has(frames.id(frame)) and not _rest.has(frames.id(frame))
      standing.verdict == if is_done { Verdict.favorite } else { :undecided }
    }

    frame = frames.find(id) else fail Mismatch.unknown_favorite(id)
    if plan.rejections.has(id) { fail Mismatch.favorite_and_rejected(id) }
    standings[frame].verdict = :favorite
  }

  // An unknown one may be a typing mistake for a frame that would then get into the album.
  for id in plan.rejections {
    invariant every done in plan.rejections { _rest.has(done) or has_id(frames, done) }
    invariant every frame, standing in standings {
      is_done = plan.rejections.has(frames.id(frame)) and not _rest.has(frames.id(frame))
      (standing.verdict is :favorite) == plan.favorites.has(frames.id(frame))
        and (standing.verdict is :rejected) == is_done
    }

    frame = frames.find(id) else fail Mismatch.unknown_rejection(id)
    standings[frame].verdict = :rejected
  }
}

fn first_repeated_id(frames: Catalog) -> Text {
  var seen = Set<Text>()
  for frame in 0..frames.size {
    if not seen.add(frames.id(frame)) { return frames.id(frame) }
  }

  panic("the catalog is proved to know whether an id repeats")
}

fn mark_chapters(edit standings: [Standing], frames: Catalog, plan: Plan) {
  require standings.size == frames.size
  claim every frame, standing in standings { standing.verdict == (old standings)[frame].verdict }
  claim succeeds == times_fit(frames, plan)
  claim if succeeds {
    every frame, standing in standings { is_during(frames.taken(frame), plan, standing.chapter) }
  }

  var end: Size = frames.size
  for number, chapter in reverse plan.chapters {
    invariant every frame in end..frames.size {
      is_during(frames.taken(frame), plan, standings[frame].chapter)
    }

    invariant every frame in 0..end {
      every later in number..plan.chapters.size {
        frames.taken(frame) < plan.chapters[later].starts
      }
    }

    start = frames.count_before(chapter.starts)
    for frame in start..end { standings[frame].chapter = u32(number) }
    end = min(start, end)
  }

  if end > 0 { fail Mismatch.before_first_chapter(frames.id(0)) }
}

fn mark_earlier(edit standings: [Standing], frames: Catalog, ids: [Text]) {
  proved require standings.size == frames.size and has_distinct_ids(frames)
  proved require every standing in standings { not standing.is_earlier }
  claim succeeds == earlier_ids_fit(frames, ids)
  claim if succeeds {
    every frame, standing in standings {
      standing == Standing { ..(old standings)[frame], is_earlier: ids.has(frames.id(frame)) }
    }
  }

  for at, id in ids {
    invariant earlier_ids_fit(frames, ids[..at])
    invariant every frame, standing in standings {
      standing == Standing { ..(old standings)[frame], is_earlier: ids[..at].has(frames.id(frame)) }
    }

    frame = frames.find(id) else fail Mismatch.unknown_earlier(id)
    if standings[frame].is_earlier { fail Mismatch.repeated_earlier(id) }
    standings[frame].is_earlier = true
  }
}

fn mark_weak(edit standings: [Standing], frames: Catalog, min_stars: Rating) {
  proved require standings.size == frames.size
  claim every frame, standing in standings {
    standing == Standing { ..(old standings)[frame], is_weak: frames.rating(frame) < min_stars }
  }

  for frame, edit standing in standings { standing.is_weak = frames.rating(frame) < min_stars }
}
