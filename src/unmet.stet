// The requests that an album doesn't meet, and why. They're worked out from the finished pictures,
// so a change to the selection can't leave one unreported.
import ./selection { Picture }
import ./wedding { Standing, Wedding }

pub type Unmet =
  | too_few_frames(chapter: Size, shot: Int, rejected: Int)
  | too_many_favorites(chapter: Size, favorites: Int)

pub fn find(wedding: Wedding, pictures: [Picture]) -> List<Unmet> {
  var unmet = List<Unmet>()
  for chapter in 0..wedding.plan.chapters.size {
    if chapter_problem(wedding, pictures, chapter) is some(problem) { unmet.push(problem) }
  }

  unmet
}

fn chapter_problem(wedding: Wedding, pictures: [Picture], chapter: Size) -> Unmet? {
  size = pictures.count(picture => wedding.standings[picture.frame].chapter == chapter)
  limit = wedding.plan.chapters[chapter].pictures
  if size == limit { return none }
  if size > limit {
    favorites = wedding.standings.count(one => one == Standing { chapter, verdict: :favorite })
    return :too_many_favorites(chapter, favorites)
  }

  shot = wedding.standings.count(one => one.chapter == chapter)
  rejected = wedding.standings.count(one => one == Standing { chapter, verdict: :rejected })
  :too_few_frames(chapter, shot, rejected)
}

pub fn Unmet.explanation(self, wedding: Wedding) -> Text {
  match self {
    :too_few_frames(chapter, shot, rejected) => {
      planned = wedding.plan.chapters[chapter]
      "{planned.name} is {planned.pictures - (shot - rejected)} short of {planned.pictures}: "
        + "it has {shot.with_noun("frame", "frames")}"
        + if rejected > 0 { ", with {rejected} rejected" } else { "" }
    }
    :too_many_favorites(chapter, favorites) => {
      planned = wedding.plan.chapters[chapter]
      "{planned.name} is {favorites - planned.pictures} over its limit of {planned.pictures}: "
        + "it has {favorites.with_noun("favorite", "favorites")}"
    }
  }
}
