// The frames and the plan, once they've been checked against each other.
import parallel
import ./catalog { Catalog, has_distinct_ids }
import ./plan { Plan }

pub type Verdict = favorite | rejected | undecided

// What the plan says about one frame. The chapter is a position in the plan's list.
pub data Standing { chapter: u32, verdict: Verdict }

// A guest whom the couple want to see, and all the frames that show them, rejected or not and in
// no order. They have a number in the catalog unless no frame shows them.
pub data Guest { name: Text, number: u32?, frames: List<u32> }

// A frame's position in `frames` is also its standing's.
pub type Wedding {
  pub readonly plan: Plan,
  pub readonly frames: Catalog,
  pub readonly standings: List<Standing>,
  pub readonly guests: List<Guest>,
}
  claim @standings.size == @frames.size
  claim every standing in @standings { standing.chapter < @plan.chapters.size }
  tested claim every frame, standing in @standings {
    (standing.verdict is :favorite) == @plan.favorites.has(@frames.id(frame))
      and (standing.verdict is :rejected) == @plan.rejections.has(@frames.id(frame))
  }
  tested claim every frame, standing in @standings {
    is_during(@frames.taken(frame), @plan, standing.chapter)
  }
  claim marks_favorites(@standings, @frames, @plan)
  tested claim has_distinct_ids(@frames)
  tested claim every j in 0..@frames.size {
    every i in 0..j { @frames.taken(i) <= @frames.taken(j) }
  }

spec fn is_during(moment: Moment, plan: Plan, chapter: Int) -> Bool {
  0 <= chapter < plan.chapters.size
    and plan.chapters[chapter].starts <= moment
    and every later in chapter + 1..plan.chapters.size { moment < plan.chapters[later].starts }
}

// Every favorite's id is that of a frame that's marked as one.
spec fn marks_favorites(standings: [Standing], frames: Catalog, plan: Plan) -> Bool {
  every id in plan.favorites { is_marked(id, :favorite, standings, frames) }
}

spec fn is_marked(id: Str, verdict: Verdict, standings: [Standing], frames: Catalog) -> Bool {
  not every frame, standing in standings { standing.verdict != verdict or frames.id(frame) != id }
}

spec fn has_id(frames: Catalog, id: Str) -> Bool {
  not every frame in 0..frames.size { frames.id(frame) != id }
}

// Each case holds a frame's id.
pub type Mismatch =
  | repeated_id(Text)
  | before_first_chapter(Text)
  | unknown_favorite(Text)
  | unknown_rejection(Text)
  | favorite_and_rejected(Text)

pub fn Mismatch.message(self) -> Text {
  match self {
    :repeated_id(id) => "two frames have the id {id}"
    :before_first_chapter(id) => "{id} was taken before the first chapter starts"
    :unknown_favorite(id) => "the favorite {id} isn't one of the frames"
    :unknown_rejection(id) => "the rejection {id} isn't one of the frames"
    :favorite_and_rejected(id) => "{id} is both a favorite and a rejection"
  }
}

pub fn Wedding.new(take frames: Catalog, take plan: Plan) -> Wedding {
  claim if succeeds {
    identical(result.plan, old plan) and identical(result.frames, old frames)
  }

  var standings = List.filled(frames.size, Standing { chapter: 0, verdict: :undecided })
  (_, guests) = parallel.both_complete(
    () => mark_verdicts(edit standings, frames, plan),
    () => requested_guests(frames, plan),
  )

  mark_chapters(edit standings, frames, plan)
  Wedding { plan, frames, standings, guests }
}

// Returns the chapter's first frame, and the one after its last.
pub fn Wedding.frames_of(self, chapter: Int) -> (Size, Size) {
  start = @standings.partition_point(standing => standing.chapter < chapter)
  end = @standings.partition_point(standing => standing.chapter <= chapter)
  (Size(start), Size(end))
}

fn mark_verdicts(edit standings: [Standing], frames: Catalog, plan: Plan) {
  claim if succeeds { marks_favorites(standings, frames, plan) }
  tested claim succeeds
    == (has_distinct_ids(frames)
      and every id in plan.favorites { has_id(frames, id) and not plan.rejections.has(id) }
      and every id in plan.rejections { has_id(frames, id) })

  if frames.has_repeated_ids() {
    var seen = Set<Text>()
    for frame in 0..frames.size {
      if not seen.add(frames.id(frame)) { fail Mismatch.repeated_id(frames.id(frame)) }
    }
  }

  for id in plan.favorites {
    frame = frames.find(id) else fail Mismatch.unknown_favorite(id)
    if plan.rejections.has(id) { fail Mismatch.favorite_and_rejected(id) }
    standings[frame].verdict = :favorite
  }

  // An unknown one may be a typing mistake for a frame that would then get into the album.
  for id in plan.rejections {
    frame = frames.find(id) else fail Mismatch.unknown_rejection(id)
    standings[frame].verdict = :rejected
  }
}

fn mark_chapters(edit standings: [Standing], frames: Catalog, plan: Plan) {
  require standings.size == frames.size
  claim every frame, standing in standings { standing.verdict == (old standings)[frame].verdict }
  claim if succeeds {
    every frame in 0..frames.size { standings[frame].chapter < plan.chapters.size }
  }

  var end: Size = frames.size
  for number, chapter in reverse plan.chapters {
    invariant every frame in end..frames.size { standings[frame].chapter < plan.chapters.size }

    start = frames.count_before(chapter.starts)
    for frame in start..end { standings[frame].chapter = u32(number) }
    end = min(start, end)
  }

  if end > 0 { fail Mismatch.before_first_chapter(frames.id(0)) }
}

fn requested_guests(frames: Catalog, plan: Plan) -> List<Guest> {
  var guests = plan.guests.map((key, name) => {
    Guest { name, number: frames.guest_numbers().get(key), frames: [] }
  })

  // For each guest in the catalog, their position in `guests`, counted from 1.
  var requests = List.filled(frames.guest_numbers().size, u32(0))
  for at, guest in guests {
    if guest.number is some(number) { requests[number] = u32(at + 1) }
  }

  if guests.is_empty() { return guests }
  found = parallel.filled_by(frames.batch_count(), batch => sightings_in(frames, batch, requests))
  var counts = List.filled(guests.size, 0)
  for sightings in found {
    for sighting in sightings { counts[sighting.request - 1] += 1 }
  }

  for at, edit guest in guests { guest.frames.reserve_exact(counts[at]) }
  for sightings in found {
    for sighting in sightings { guests[sighting.request - 1].frames.push(sighting.frame) }
  }

  guests
}

type Sighting { request: u32, frame: u32 }

fn sightings_in(frames: Catalog, batch: Int, requests: [u32]) -> List<Sighting> {
  var sightings = List<Sighting>(), count = 0
  frames.visit_guests(batch, (frame, guests) => {
    if sightings.size < count + guests.size {
      sightings.grow_by(guests.size + 2048, Sighting { request: 0, frame: 0 })
    }

    // Every guest is stored and only some are kept, since a branch here would be unpredictable.
    for number in guests {
      sightings[count] = Sighting { request: requests[number], frame }
      count += Int(requests[number] != 0)
    }
  })

  sightings.truncate(count)
  sightings
}
