// The requests that an album doesn't meet, and why. They're worked out from the finished pictures,
// so a change to the selection can't leave one unreported.
part proofs/unmet

import ./guests { Guest }
import ./picture { Picture }
import ./rules { chapter_size, is_crowded_out, is_eligible, is_seen, is_usable }
import ./standing { Standing, Verdict }
import ./wedding { Wedding }

// A shortfall's weak frames are just those that were left out for their rating.
pub type Unmet =
  | too_few_frames(chapter: Size, shot: Int, rejected: Int, weak: Int)
  | too_many_favorites(chapter: Size, favorites: Int)
  | missing_guest(name: Text, reason: Absence)

pub table Absence | message: Str {
  never_tagged    | "no frame has that tag"
  always_rejected | "every frame with that tag was rejected"
  below_minimum   | "every frame with that tag is rejected or below the minimum"
  zero_limit      | "every chapter with a usable frame has a limit of 0"
  no_room         | "favorites and other guests left no room in the chapters with a usable frame"
}

pub spec fn reports_shortfall(unmet: [Unmet], chapter: Int) -> Bool {
  unmet.any(request => request is :too_few_frames(at, _, _, _) and at == chapter)
}

pub spec fn reports_excess(unmet: [Unmet], chapter: Int) -> Bool {
  unmet.any(request => request is :too_many_favorites(at, _) and at == chapter)
}

pub spec fn reports_missing(unmet: [Unmet], guest: Str) -> Bool {
  unmet.any(request => request is :missing_guest(name, _) and name == guest)
}

// All that the report says of the request is so.
pub spec fn Unmet.is_true(self, wedding: Wedding, pictures: [Picture]) -> Bool {
  match self {
    :too_few_frames(chapter, shot, rejected, weak) => shot
        == wedding.standings.count(one => one.chapter == chapter)
      and rejected == count_marked(wedding, chapter, :rejected)
      and weak == wedding.standings.count(
        one => one.chapter == chapter and one.verdict is not :rejected and not is_eligible(one)
      )
      and chapter_size(pictures, wedding, chapter) == shot - rejected - weak
      and wedding.plan.chapters.get(chapter) is some(planned)
      and shot - rejected - weak < planned.pictures
    :too_many_favorites(chapter, favorites) => favorites
        == count_marked(wedding, chapter, :favorite)
      and chapter_size(pictures, wedding, chapter) == favorites
      and wedding.plan.chapters.get(chapter) is some(planned)
      and favorites > planned.pictures
    :missing_guest(name, reason) => wedding.guests.any(guest => {
      guest.name == name
        and not is_seen(guest, pictures, wedding)
        and reason.is_true(guest, wedding, pictures)
    })
  }
}

spec fn count_marked(wedding: Wedding, chapter: Int, verdict: Verdict) -> Int {
  wedding.standings.count(one => one.chapter == chapter and one.verdict == verdict)
}

spec fn Absence.is_true(self, guest: Guest, wedding: Wedding, pictures: [Picture]) -> Bool {
  is_tagged = any frame in 0..wedding.frames.size { guest.is_in(wedding.frames, frame) }
  has_unrejected = any frame, standing in wedding.standings {
    guest.is_in(wedding.frames, frame) and standing.verdict is not :rejected
  }

  has_usable = any frame, standing in wedding.standings {
    guest.is_in(wedding.frames, frame) and is_usable(standing)
  }

  has_place = any frame, standing in wedding.standings {
    guest.is_in(wedding.frames, frame)
      and is_usable(standing)
      and wedding.plan.chapters[standing.chapter].pictures > 0
  }

  has_rival = any frame, standing in wedding.standings {
    guest.is_in(wedding.frames, frame)
      and is_usable(standing)
      and chapter_size(pictures, wedding, standing.chapter) > 0
  }

  match self {
    :never_tagged => not is_tagged
    :always_rejected => is_tagged and not has_unrejected
    :below_minimum => has_unrejected and not has_usable
    :zero_limit => has_usable and not has_place
    :no_room => has_place and has_rival and is_crowded_out(guest, pictures, wedding)
  }
}

pub fn find(wedding: Wedding, pictures: [Picture]) -> List<Unmet> {
  proved require rules.follows_plan(pictures, wedding)
  claim every chapter in 0..wedding.plan.chapters.size {
    size = chapter_size(pictures, wedding, chapter)
    limit = wedding.plan.chapters[chapter].pictures
    reports_shortfall(result, chapter) == (size < limit)
      and reports_excess(result, chapter) == (size > limit)
  }

  claim every guest in wedding.guests {
    is_seen(guest, pictures, wedding) or reports_missing(result, guest.name)
  }

  claim every request in result { request.is_true(wedding, pictures) }

  var unmet = List<Unmet>()
  for chapter in 0..wedding.plan.chapters.size {
    invariant every request in unmet { request.is_true(wedding, pictures) }
    invariant every at in 0..wedding.plan.chapters.size {
      excess = chapter_size(pictures, wedding, at) - wedding.plan.chapters[at].pictures
      reports_shortfall(unmet, at) == (at < chapter and excess < 0)
        and reports_excess(unmet, at) == (at < chapter and excess > 0)
    }

    if chapter_problem(wedding, pictures, chapter) is some(problem) { unmet.push(problem) }
  }

  unmet + missing_guests(wedding, pictures)
}

fn missing_guests(wedding: Wedding, pictures: [Picture]) -> List<Unmet> {
  proved require rules.places_guests(pictures, wedding)
  claim every guest in wedding.guests {
    is_seen(guest, pictures, wedding) or reports_missing(result, guest.name)
  }

  claim every request in result {
    request is :missing_guest(_, _) and request.is_true(wedding, pictures)
  }

  shown = guests_shown(wedding, pictures)
  var missing = List<Unmet>()
  for guest in wedding.guests {
    if guest.number is some(number) and shown[number] { continue }
    reason = absence_of(guest, wedding)
    prove not is_seen(guest, pictures, wedding) and is_crowded_out(guest, pictures, wedding)
    prove reason.is_true(guest, wedding, pictures)
    missing.push(:missing_guest(guest.name, reason))
  }

  missing
}

// Returns whether each guest is in a picture, by number.
fn guests_shown(wedding: Wedding, pictures: [Picture]) -> List<Bool> {
  claim every number, is_shown in result {
    is_shown == pictures.any(picture => wedding.frames.shows(picture.frame, number))
  }

  var shown = List.filled(wedding.frames.guest_numbers().count(), false)
  for picture in pictures {
    spec before = shown
    guests = wedding.frames.guests(picture.frame)
    for done, number in guests {
      invariant every other, is_shown in shown {
        is_shown == (before[other] or guests[..done].any(one => one == other))
      }

      shown[number] = true
    }
  }

  shown
}

fn absence_of(guest: Guest, wedding: Wedding) -> Absence {
  if guest.frames.is_empty() { return :never_tagged }
  if guest.frames.all(frame => wedding.standings[frame].verdict is :rejected) {
    return :always_rejected
  }

  usable = guest.frames.filter(frame => wedding.standings[frame].is_usable())
  if usable.is_empty() { return :below_minimum }
  has_place =
    usable.any(frame => wedding.plan.chapters[wedding.standings[frame].chapter].pictures > 0)
  if has_place { :no_room } else { :zero_limit }
}

fn chapter_problem(wedding: Wedding, pictures: [Picture], chapter: Size) -> Unmet? {
  require chapter < wedding.plan.chapters.size
  proved require rules.follows_plan(pictures, wedding)
  spec excess = chapter_size(pictures, wedding, chapter) - wedding.plan.chapters[chapter].pictures
  claim match result {
    none => excess == 0
    some(:too_few_frames(at, _, _, _)) => at == chapter and excess < 0
    some(:too_many_favorites(at, _)) => at == chapter and excess > 0
    some(:missing_guest(_, _)) => false
  }

  claim if result is some(problem) { problem.is_true(wedding, pictures) }

  size = pictures.count(picture => wedding.standings[picture.frame].chapter == chapter)
  limit = wedding.plan.chapters[chapter].pictures
  if size == limit { return none }
  if size > limit {
    proof counts_agree(pictures, wedding.standings, chapter, one => one.verdict == :favorite)
    favorites = wedding.standings.count(one => one.chapter == chapter and one.verdict is :favorite)
    return :too_many_favorites(chapter, favorites)
  }

  proof counts_agree(pictures, wedding.standings, chapter, one => is_eligible(one))
  shot = wedding.standings.count(one => one.chapter == chapter)
  rejected = wedding.standings.count(one => one.chapter == chapter and one.verdict is :rejected)
  weak = wedding.standings.count(
    one => one.chapter == chapter and one.verdict is not :rejected and not one.is_eligible()
  )
  :too_few_frames(chapter, shot, rejected, weak)
}

pub fn Unmet.explanation(self, wedding: Wedding) -> Text {
  match self {
    :too_few_frames(chapter, shot, rejected, weak) => {
      planned = wedding.plan.chapters[chapter]
      var causes = List<Text>()
      if rejected > 0 { causes.push("{rejected} rejected") }
      if weak > 0 { causes.push("{weak} below the minimum") }
      "{planned.name} is {planned.pictures - (shot - rejected - weak)} short of {planned.pictures}: "
        + "it has {shot.with_noun("frame", "frames")}"
        + if causes.is_empty() { "" } else { ", with {causes.join(" and ")}" }
    }
    :too_many_favorites(chapter, favorites) => {
      planned = wedding.plan.chapters[chapter]
      "{planned.name} is {favorites - planned.pictures} over its limit of {planned.pictures}: "
        + "it has {favorites.with_noun("favorite", "favorites")}"
    }
    :missing_guest(name, reason) => "{name} isn't in the album: {reason.message}"
  }
}
