// The requests that an album doesn't meet, and why. They're worked out from the finished pictures,
// so a change to the selection can't leave one unreported.
import ./selection { Picture, chapter_size }
import ./guests { Guest }
import ./wedding { Wedding }

pub type Unmet =
  | too_few_frames(chapter: Size, shot: Int, rejected: Int)
  | too_many_favorites(chapter: Size, favorites: Int)
  | missing_guest(name: Text, reason: Absence)

pub table Absence | message: Str {
  never_tagged    | "no frame has that tag"
  always_rejected | "every frame with that tag was rejected"
  no_room         | "favorites and other guests left no room in the chapters with a usable frame"
}

pub spec fn reports_shortfall(unmet: [Unmet], chapter: Int) -> Bool {
  unmet.any(request => request is :too_few_frames(at, _, _) and at == chapter)
}

pub spec fn reports_excess(unmet: [Unmet], chapter: Int) -> Bool {
  unmet.any(request => request is :too_many_favorites(at, _) and at == chapter)
}

pub fn find(wedding: Wedding, pictures: [Picture]) -> List<Unmet> {
  claim every chapter in 0..wedding.plan.chapters.size {
    size = chapter_size(pictures, wedding, chapter)
    limit = wedding.plan.chapters[chapter].pictures
    reports_shortfall(result, chapter) == (size < limit)
      and reports_excess(result, chapter) == (size > limit)
  }

  var unmet = List<Unmet>()
  for chapter in 0..wedding.plan.chapters.size {
    invariant every at in 0..wedding.plan.chapters.size {
      excess = chapter_size(pictures, wedding, at) - wedding.plan.chapters[at].pictures
      reports_shortfall(unmet, at) == (at < chapter and excess < 0)
        and reports_excess(unmet, at) == (at < chapter and excess > 0)
    }

    if chapter_problem(wedding, pictures, chapter) is some(problem) { unmet.push(problem) }
  }

  var shown = List.filled(wedding.frames.guest_numbers().count(), false)
  for picture in pictures {
    for number in wedding.frames.guests(picture.frame) { shown[number] = true }
  }

  for guest in wedding.guests {
    if guest.number is some(number) and shown[number] { continue }
    unmet.push(:missing_guest(guest.name, absence_of(guest, wedding)))
  }

  unmet
}

fn absence_of(guest: Guest, wedding: Wedding) -> Absence {
  if guest.frames.is_empty() { return :never_tagged }
  is_usable = guest.frames.any(frame => wedding.standings[frame].verdict is not :rejected)
  if is_usable { :no_room } else { :always_rejected }
}

fn chapter_problem(wedding: Wedding, pictures: [Picture], chapter: Size) -> Unmet? {
  require chapter < wedding.plan.chapters.size
  spec excess = chapter_size(pictures, wedding, chapter) - wedding.plan.chapters[chapter].pictures
  claim match result {
    none => excess == 0
    some(:too_few_frames(at, _, _)) => at == chapter and excess < 0
    some(:too_many_favorites(at, _)) => at == chapter and excess > 0
    some(:missing_guest(_, _)) => false
  }

  size = pictures.count(picture => wedding.standings[picture.frame].chapter == chapter)
  limit = wedding.plan.chapters[chapter].pictures
  if size == limit { return none }
  if size > limit {
    favorites = wedding.standings.count(one => one.chapter == chapter and one.verdict is :favorite)
    return :too_many_favorites(chapter, favorites)
  }

  shot = wedding.standings.count(one => one.chapter == chapter)
  rejected = wedding.standings.count(one => one.chapter == chapter and one.verdict is :rejected)
  :too_few_frames(chapter, shot, rejected)
}

pub fn Unmet.explanation(self, wedding: Wedding) -> Text {
  match self {
    :too_few_frames(chapter, shot, rejected) => {
      planned = wedding.plan.chapters[chapter]
      "{planned.name} is {planned.pictures - (shot - rejected)} short of {planned.pictures}: "
        + "it has {shot.with_noun("frame", "frames")}"
        + if rejected > 0 { ", with {rejected} rejected" } else { "" }
    }
    :too_many_favorites(chapter, favorites) => {
      planned = wedding.plan.chapters[chapter]
      "{planned.name} is {favorites - planned.pictures} over its limit of {planned.pictures}: "
        + "it has {favorites.with_noun("favorite", "favorites")}"
    }
    :missing_guest(name, reason) => "{name} isn't in the album: {reason.message}"
  }
}
