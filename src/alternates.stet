// Frames that could stand in for each picture. Swapping any one of them in keeps its chapter's
// size, and loses no requested guest.
import ./gains { Gains, Queue }
import ./lookalikes { Lookalikes }
import ./picture { Picture }
import ./rules { has_frame, is_seen, is_usable }
import ./wedding { Wedding }

// Both are positions in the wedding's frames.
pub data Alternate { frame: Size, stands_in_for: Size }

type Pool {
  wedding: read Wedding,
  pictures: [Picture],
  dealt: List<Alternate>,
  is_used: List<Bool>,
  is_at_risk: List<Bool>,  // By number, whether a guest is requested and not in two pictures.
}
  claim are_spare(@dealt, @pictures, @wedding) and keep_guests(@dealt, @pictures, @wedding)
  claim marks_risks(@is_at_risk, @pictures, @wedding)
  claim every picture in @pictures { @is_used.get(picture.frame) == true }
  claim every alternate in @dealt { @is_used.get(alternate.frame) == true }

// Each alternate is for a picture, and is a usable frame of its chapter. None is in the album or
// listed twice.
pub spec fn are_spare(alternates: [Alternate], pictures: [Picture], wedding: Wedding) -> Bool {
  every at, alternate in alternates {
    wedding.standings.get(alternate.frame) is some(standing)
      and is_usable(standing)
      and not has_frame(pictures, alternate.frame)
      and has_frame(pictures, alternate.stands_in_for)
      and wedding.standings.get(alternate.stands_in_for)?.chapter == standing.chapter
      and every earlier in 0..at { alternates[earlier].frame != alternate.frame }
  }
}

// A requested guest who's in the album still is, once any one alternate has been swapped in.
pub spec fn keep_guests(alternates: [Alternate], pictures: [Picture], wedding: Wedding) -> Bool {
  every alternate in alternates {
    every guest in wedding.guests {
      if is_seen(guest, pictures, wedding) {
        pictures.any(picture => guest.is_in(wedding.frames, alternate.swapped_for(picture.frame)))
      }
    }
  }
}

spec fn Alternate.swapped_for(self, frame: Int) -> Int {
  if frame == @stands_in_for { @frame } else { frame }
}

spec fn is_in_two(guest: Int, pictures: [Picture], wedding: Wedding) -> Bool {
  any a in pictures {
    any b in pictures {
      a.frame != b.frame
        and wedding.frames.shows(a.frame, guest)
        and wedding.frames.shows(b.frame, guest)
    }
  }
}

spec fn marks_risks(is_at_risk: [Bool], pictures: [Picture], wedding: Wedding) -> Bool {
  every guest in wedding.guests {
    if guest.number is some(number) {
      is_at_risk.get(number) == true or is_in_two(number, pictures, wedding)
    }
  }
}

// Returns up to `count` alternates for each picture, with each picture's best first. A picture is
// offered its own lookalikes first. If it has none left, it's offered whichever frame of its
// chapter would add the most to the album, of those that aren't retakes.
pub fn find(
  wedding: Wedding,
  pictures: [Picture],
  edit gains: Gains,
  count: Size,
) -> List<Alternate> {
  claim are_spare(result, pictures, wedding) and keep_guests(result, pictures, wedding)

  if count == 0 { return [] }
  var lookalikes = Lookalikes.new(wedding, pictures, gains)
  var pool = Pool.new(wedding, pictures), queues = Map<u32, Queue>()

  // They're dealt in rounds, so that no picture gets a second that another needs as its first.
  var waiting = List.filled_by(pictures.size, at => Size(at))
  for _ in 0..count {
    var unserved = List<Size>()
    for at in waiting {
      picture = pictures[at].frame
      if not pool.deal(pool.best_lookalike(edit lookalikes, at), picture) { unserved.push(at) }
    }

    // Frames only run out, so a picture that gets nothing now never will.
    var is_finished = List.filled(pictures.size, false)
    for at in unserved {
      picture = pictures[at].frame
      chapter = wedding.standings[picture].chapter
      edit queue =
        queues.get_or_insert_by(chapter, () => queue_of(chapter, wedding, lookalikes, gains))
      is_finished[at] = not pool.deal(pool.best_in(edit queue, picture, edit gains), picture)
    }

    waiting.retain(at => not is_finished[at])
    if waiting.is_empty() { break }
  }

  take pool.dealt
}

fn Pool.new(wedding: Wedding, pictures: [Picture]) -> Pool {
  var is_used = List.filled(wedding.frames.size, false)
  for picture in pictures { is_used[picture.frame] = true }
  Pool { wedding, pictures, dealt: [], is_used, is_at_risk: guests_at_risk(wedding, pictures) }
}

fn guests_at_risk(wedding: Wedding, pictures: [Picture]) -> List<Bool> {
  claim marks_risks(result, pictures, wedding)

  is_seen_twice = guests_in_two(wedding, pictures)
  var is_at_risk = List.filled(is_seen_twice.size, false)
  for guest in wedding.guests {
    if guest.number is some(number) { is_at_risk[number] = not is_seen_twice[number] }
  }

  is_at_risk
}

// Returns whether each guest is in more than one picture, by number.
fn guests_in_two(wedding: Wedding, pictures: [Picture]) -> List<Bool> {
  claim every guest, is_twice in result {
    if is_twice { is_in_two(guest, pictures, wedding) }
  }

  count = wedding.frames.guest_numbers().count()
  var last_seen_in = List<Size?>.filled(count, none), is_seen_twice = List.filled(count, false)
  for picture in pictures {
    invariant are_sightings(last_seen_in, pictures, wedding)

    for guest in wedding.frames.guests(picture.frame) {
      if last_seen_in[guest] is some(frame) and frame != picture.frame {
        is_seen_twice[guest] = true
      }

      last_seen_in[guest] = picture.frame
    }
  }

  is_seen_twice
}

spec fn are_sightings(seen_in: [Size?], pictures: [Picture], wedding: Wedding) -> Bool {
  every guest, seen in seen_in {
    if seen is some(frame) {
      has_frame(pictures, frame) and wedding.frames.shows(frame, guest)
    }
  }
}

// A frame that can't stand in for the picture now never will, so it's dropped.
fn Pool.best_lookalike(self, edit lookalikes: Lookalikes, at: Size) -> Size? {
  while lookalikes.take_best(at) is some(frame) {
    if @can_stand_in(frame, @pictures[at].frame) { return frame }
  }

  none
}

// A retake would repeat its picture if it stood in for another, so it's only dealt as a lookalike.
fn queue_of(chapter: u32, wedding: Wedding, lookalikes: Lookalikes, gains: Gains) -> Queue {
  (start, end) = wedding.frames_of(chapter)
  frames = List.filled_by(end - start, at => u32(start + at))
  gains.queue(frames.filter(frame => not lookalikes.is_retake[frame]))
}

fn Pool.best_in(self, edit queue: Queue, picture: Size, edit gains: Gains) -> Size? {
  gains.best_in(@wedding, edit queue, frame => {
    if not @is_spare(frame) { return :gone }
    if @can_stand_in(frame, picture) { :fits } else { :unfit }
  })
}

// Gives the picture the frame, or returns false if there's none that can stand in for it.
fn Pool.deal(edit self, proposed: Size?, picture: Size) -> Bool {
  proved require has_frame(@pictures, picture)
  claim identical(@wedding, old @wedding) and identical(@pictures, old @pictures)

  if proposed is not some(frame) or not @can_stand_in(frame, picture) { return false }
  @dealt.push(Alternate { frame, stands_in_for: picture })
  @is_used[frame] = true
  true
}

fn Pool.is_spare(self, frame: Size) -> Bool {
  not @is_used[frame] and @wedding.standings[frame].is_usable()
}

fn Pool.can_stand_in(self, frame: Size, picture: Size) -> Bool {
  @is_spare(frame)
    and @wedding.standings[frame].chapter == @wedding.standings[picture].chapter
    and @wedding.frames.guests(picture).all(guest => {
      not @is_at_risk[guest] or @wedding.frames.guests(frame).has(guest)
    })
}
