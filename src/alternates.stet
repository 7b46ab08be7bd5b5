// Frames that could stand in for each picture. Swapping any one of them in keeps its chapter's
// size, and loses no requested guest.
import ./selection { Picture, Selection, has_frame }
import ./similarity { Block, Probe, lane_count }
import ./wedding { Wedding }

// Both are positions in the wedding's frames.
pub data Alternate { frame: Size, stands_in_for: Size }

// A picture is offered its own lookalikes first. If it has none left, it's offered whichever frame
// of its chapter would add the most to the album.
type Source = lookalikes | whole_chapter

// Each list has the best frame first. They only suggest, and `Pool.can_stand_in` decides.
type Rankings { by_picture: List<List<Size>>, by_chapter: List<List<Size>> }

type Pool {
  wedding: read Wedding,
  pictures: [Picture],
  dealt: List<Alternate>,
  is_used: List<Bool>,
  appearances: Map<u32, Int>,  // How many pictures show each requested guest.
}
  claim are_spare(@dealt, @pictures, @wedding)
  claim every picture in @pictures { @is_used.get(picture.frame) == true }
  claim every alternate in @dealt { @is_used.get(alternate.frame) == true }

// No alternate is rejected, in the album, from another chapter or listed twice.
pub spec fn are_spare(alternates: [Alternate], pictures: [Picture], wedding: Wedding) -> Bool {
  every at, alternate in alternates {
    wedding.standings.get(alternate.frame) is some(standing)
      and standing.verdict is not :rejected
      and not has_frame(pictures, alternate.frame)
      and wedding.standings.get(alternate.stands_in_for)?.chapter == standing.chapter
      and every earlier in 0..at { alternates[earlier].frame != alternate.frame }
  }
}

// Returns up to `count` alternates for each picture, with each picture's best first.
pub fn find(wedding: Wedding, chosen: Selection, count: Size) -> List<Alternate> {
  claim are_spare(result, chosen.pictures, wedding)

  rankings = Rankings.new(wedding, chosen)
  var pool = Pool.new(wedding, chosen.pictures)

  // They're dealt in rounds, so that no picture gets a second that another needs as its first.
  for _ in 0..count {
    var is_served = List.filled(chosen.pictures.size, false)
    for source in Source.all {
      for at, picture in chosen.pictures {
        if is_served[at] { continue }
        ranking = match source {
          :lookalikes => rankings.by_picture[at][..]
          :whole_chapter => rankings.by_chapter[wedding.standings[picture.frame].chapter][..]
        }

        is_served[at] = pool.deal(picture.frame, ranking)
      }
    }

    if not is_served.has(true) { break }
  }

  take pool.dealt
}

fn Pool.new(wedding: Wedding, pictures: [Picture]) -> Pool {
  var is_used = List.filled(wedding.frames.size, false), appearances = Map<u32, Int>()
  requested = Set.of(wedding.guests.filter_map(guest => guest.number))
  for picture in pictures {
    is_used[picture.frame] = true
    for guest in wedding.frames.guests(picture.frame) {
      if requested.has(guest) { appearances.increment(guest) }
    }
  }

  Pool { wedding, pictures, dealt: [], is_used, appearances }
}

// Gives the picture the first frame that can stand in for it, or returns false if there's none.
fn Pool.deal(edit self, picture: Size, ranking: [Size]) -> Bool {
  claim identical(@wedding, old @wedding) and identical(@pictures, old @pictures)

  frame = ranking.first_where(frame => @can_stand_in(frame, picture)) else return false
  @dealt.push(Alternate { frame, stands_in_for: picture })
  @is_used[frame] = true
  true
}

fn Pool.can_stand_in(self, frame: Size, picture: Size) -> Bool {
  not @is_used[frame]
    and @wedding.standings[frame].verdict is not :rejected
    and @wedding.standings[frame].chapter == @wedding.standings[picture].chapter
    and @wedding.frames.guests(picture).all(guest => {
      @appearances.get(guest) != 1 or @wedding.frames.guests(frame).has(guest)
    })
}

fn Rankings.new(wedding: Wedding, chosen: Selection) -> Rankings {
  var by_chapter = List.filled(wedding.plan.chapters.size, List<Size>())
  for frame, standing in wedding.standings { by_chapter[standing.chapter].push(frame) }
  by_picture = ranked_lookalikes(wedding, chosen, by_chapter)
  for edit frames in by_chapter { rank(edit frames, frame => chosen.gains.gain(frame)) }
  Rankings { by_picture, by_chapter }
}

// A frame is a lookalike of the one picture in its chapter that it's most like.
fn ranked_lookalikes(
  wedding: Wedding,
  chosen: Selection,
  by_chapter: [List<Size>],
) -> List<List<Size>> {
  var closest = List<Size?>.filled(wedding.frames.size, none)
  var likeness = List.filled(wedding.frames.size, F32(0))
  var block = Block.new(wedding.frames)
  for chapter, frames in by_chapter {
    own = List
      .filled_by(chosen.pictures.size, at => Size(at))
      .filter(at => wedding.standings[chosen.pictures[at].frame].chapter == chapter)
    probes = own.map(at => Probe.new(wedding.frames, chosen.pictures[at].frame))
    if probes.is_empty() { continue }
    for members in frames.chunks(lane_count) {
      block.load(wedding.frames, members.map(frame => u32(frame)))
      found = block.closest(probes)
      for lane, frame in members {
        (closest[frame], likeness[frame]) = (own[found.probe[lane]], found.likeness[lane])
      }
    }
  }

  var lookalikes = List.filled(chosen.pictures.size, List<Size>())
  for frame, picture in closest {
    if picture is some(at) { lookalikes[at].push(frame) }
  }

  // The fourth power puts a fair take of the same moment above a fine one of a nearby moment.
  for edit frames in lookalikes {
    rank(edit frames, frame => chosen.gains.quality(frame) * likeness[frame].powi(4))
  }

  lookalikes
}

fn rank(edit frames: List<Size>, score: fn(Size) -> F32) {
  frames.sort_by_int(frame => -Int(score(frame).ordered_bits()))
}
