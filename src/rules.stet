// The rules that an album's pictures keep, in the words that claims use. They call none of
// the code that chooses the pictures, so that one slip can't change both.
import ./guests { Guest }
import ./picture { Picture }
import ./standing { Standing }
import ./wedding { Wedding }

// standing.stet explains these two words, and has the code's own versions.
pub spec fn is_usable(standing: Standing) -> Bool {
  standing.verdict is not :rejected and not standing.is_weak
}

pub spec fn is_eligible(standing: Standing) -> Bool {
  is_usable(standing)
    or standing.verdict is :favorite
    or (standing.is_earlier and standing.verdict is not :rejected)
}

pub spec fn has_frame(pictures: [Picture], frame: Int) -> Bool {
  pictures.any(picture => picture.frame == frame)
}

pub spec fn chapter_size(pictures: [Picture], wedding: Wedding, chapter: Int) -> Int {
  pictures.count(picture => wedding.standings.get(picture.frame)?.chapter == chapter)
}

pub spec fn are_eligible(pictures: [Picture], wedding: Wedding) -> Bool {
  every picture in pictures {
    picture.frame < wedding.frames.size and is_eligible(wedding.standings[picture.frame])
  }
}

pub spec fn has_favorites(pictures: [Picture], wedding: Wedding) -> Bool {
  every frame, standing in wedding.standings {
    if standing.verdict is :favorite { has_frame(pictures, frame) }
  }
}

// A chapter that's over its limit has nothing but favorites.
pub spec fn only_favorites_overflow(pictures: [Picture], wedding: Wedding) -> Bool {
  every frame, standing in wedding.standings {
    if has_frame(pictures, frame) and standing.verdict is not :favorite {
      chapter_size(pictures, wedding, standing.chapter)
        <= wedding.plan.chapters[standing.chapter].pictures
    }
  }
}

// A chapter that's under its limit has all of its eligible frames.
pub spec fn fills_chapters(pictures: [Picture], wedding: Wedding) -> Bool {
  every frame, standing in wedding.standings {
    if not has_frame(pictures, frame) and is_eligible(standing) {
      chapter_size(pictures, wedding, standing.chapter)
        >= wedding.plan.chapters[standing.chapter].pictures
    }
  }
}

pub spec fn is_seen(guest: Guest, pictures: [Picture], wedding: Wedding) -> Bool {
  pictures.any(picture => guest.is_in(wedding.frames, picture.frame))
}

// The frame is a favorite, or shows a requested guest.
spec fn was_asked_for(frame: Int, wedding: Wedding) -> Bool {
  wedding.standings.get(frame)?.verdict == :favorite
    or wedding.guests.any(guest => guest.is_in(wedding.frames, frame))
}

// The chapter has no room left, and nothing in it but frames that were asked for.
spec fn is_taken_up(chapter: Int, pictures: [Picture], wedding: Wedding) -> Bool {
  wedding.plan.chapters.get(chapter) is some(planned)
    and chapter_size(pictures, wedding, chapter) >= planned.pictures
    and every picture in pictures {
      if wedding.standings.get(picture.frame)?.chapter == chapter {
        was_asked_for(picture.frame, wedding)
      }
    }
}

// Favorites and other guests have taken up every chapter that has a usable frame of the guest.
pub spec fn is_crowded_out(guest: Guest, pictures: [Picture], wedding: Wedding) -> Bool {
  every frame, standing in wedding.standings {
    if guest.is_in(wedding.frames, frame) and is_usable(standing) {
      is_taken_up(standing.chapter, pictures, wedding)
    }
  }
}

pub spec fn places_guests(pictures: [Picture], wedding: Wedding) -> Bool {
  every guest in wedding.guests {
    is_seen(guest, pictures, wedding) or is_crowded_out(guest, pictures, wedding)
  }
}

// Just the favorites were chosen as favorites, and a guest's frame was the first to show them.
pub spec fn have_true_reasons(pictures: [Picture], wedding: Wedding) -> Bool {
  every picture in pictures {
    (picture.reason is :favorite) == (wedding.standings.get(picture.frame)?.verdict == :favorite)
      and if picture.reason is :for_guest(at) {
        wedding.guests.get(at) is some(guest)
          and guest.is_in(wedding.frames, picture.frame)
          and every other in pictures {
            if guest.is_in(wedding.frames, other.frame) {
              other.frame == picture.frame or other.turn > picture.turn
            }
          }
      }
  }
}

pub spec fn is_free_choice(picture: Picture, wedding: Wedding) -> Bool {
  picture.reason is :fills_place and wedding.standings.get(picture.frame)?.is_earlier != true
}

// An earlier picture is only left out if it's rejected, or its chapter is full with no free choice.
pub spec fn keeps_earlier(pictures: [Picture], wedding: Wedding) -> Bool {
  every frame, standing in wedding.standings {
    if standing.is_earlier
        and standing.verdict is not :rejected
        and not has_frame(pictures, frame) {
      chapter_size(pictures, wedding, standing.chapter)
          >= wedding.plan.chapters[standing.chapter].pictures
        and every picture in pictures {
          if wedding.standings.get(picture.frame)?.chapter == standing.chapter {
            not is_free_choice(picture, wedding)
          }
        }
    }
  }
}

// No frame enters for a guest who's in an earlier picture that stays.
pub spec fn enters_only_for_missing(pictures: [Picture], wedding: Wedding) -> Bool {
  every picture in pictures {
    if picture.reason is :for_guest(at)
        and wedding.standings.get(picture.frame)?.is_earlier != true {
      wedding.guests.get(at) is some(guest) and every frame, standing in wedding.standings {
        if standing.is_earlier and guest.is_in(wedding.frames, frame) {
          not has_frame(pictures, frame)
        }
      }
    }
  }
}

pub spec fn is_ascending(pictures: [Picture]) -> Bool {
  every j in 0..pictures.size {
    every i in 0..j { pictures[i].frame < pictures[j].frame }
  }
}

pub spec fn follows_plan(pictures: [Picture], wedding: Wedding) -> Bool {
  is_ascending(pictures)
    and are_eligible(pictures, wedding)
    and has_favorites(pictures, wedding)
    and only_favorites_overflow(pictures, wedding)
    and fills_chapters(pictures, wedding)
    and places_guests(pictures, wedding)
}
