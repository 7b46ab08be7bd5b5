// A finished album: its pictures, their alternates, the requests that it leaves unmet and, if it's
// a revision, what has changed.
import ./alternates { Alternate }
import ./changes { Changes }
import ./gains { StarWeight }
import ./picture { Picture }
import ./rules
import ./selection
import ./unmet { Unmet }
import ./wedding { Wedding }

pub data Album {
  pictures: List<Picture>,
  alternates: List<Alternate>,
  unmet: List<Unmet>,
  changes: Changes?,
}

pub fn Album.new(wedding: Wedding, star_weight: StarWeight, alternates_each: Size) -> Album {
  // Every favorite is in the album.
  claim every id in wedding.plan.favorites {
    result.pictures.any(picture => wedding.frames.id(picture.frame) == id)
  }

  // No rejection is a picture or an alternate.
  claim every picture in result.pictures {
    not wedding.plan.rejections.has(wedding.frames.id(picture.frame))
  }

  claim every alternate in result.alternates {
    not wedding.plan.rejections.has(wedding.frames.id(alternate.frame))
  }

  // No alternate is below the minimum, and a picture only is if it's a favorite or an earlier one.
  claim every picture in result.pictures {
    id = wedding.frames.id(picture.frame)
    wedding.frames.rating(picture.frame) >= wedding.min_stars
      or wedding.plan.favorites.has(id)
      or (wedding.earlier is some(ids) and ids.has(id))
  }

  claim every alternate in result.alternates {
    wedding.frames.rating(alternate.frame) >= wedding.min_stars
  }

  // The pictures are in time order, and no frame appears twice.
  claim every j in 0..result.pictures.size {
    every i in 0..j {
      (earlier, later) = (result.pictures[i].frame, result.pictures[j].frame)
      wedding.frames.taken(earlier) <= wedding.frames.taken(later)
        and wedding.frames.id(earlier) != wedding.frames.id(later)
    }
  }

  // An alternate is from its picture's chapter, and isn't a picture or another alternate.
  claim alternates.are_spare(result.alternates, result.pictures, wedding)

  // Swapping in any one alternate loses no requested guest.
  claim alternates.keep_guests(result.alternates, result.pictures, wedding)

  // A chapter has exactly its limit, unless it can't, and then that's reported.
  claim rules.fills_chapters(result.pictures, wedding)
  claim rules.only_favorites_overflow(result.pictures, wedding)
  claim every at, chapter in wedding.plan.chapters {
    size = rules.chapter_size(result.pictures, wedding, at)
    unmet.reports_shortfall(result.unmet, at) == (size < chapter.pictures)
      and unmet.reports_excess(result.unmet, at) == (size > chapter.pictures)
  }

  // A requested guest is in a picture, or else is reported missing.
  claim every key, name in wedding.plan.guests {
    result.pictures.any(picture => wedding.frames.is_tagged(picture.frame, key))
      or unmet.reports_missing(result.unmet, name)
  }

  // Each unmet request is really unmet, and has the right numbers or the right reason.
  claim every request in result.unmet { request.is_true(wedding, result.pictures) }

  // An earlier picture that isn't rejected stays, unless favorites, frames for missing guests and
  // other earlier pictures fill its chapter.
  claim rules.keeps_earlier(result.pictures, wedding)
  claim rules.have_true_reasons(result.pictures, wedding)

  // No frame enters for a guest who's in an earlier picture that stays.
  claim rules.enters_only_for_missing(result.pictures, wedding)

  // A revision's changes, and their counts, are exactly the difference between the two albums.
  claim (result.changes is none) == (wedding.earlier is none)
  claim if result.changes is some(found) {
    found.lists_the_difference(wedding, result.pictures)
      and found.counts_the_difference(wedding, result.pictures)
  }

  var chosen = selection.select(wedding, star_weight)
  Album {
    alternates: alternates.find(wedding, chosen.pictures, edit chosen.gains, alternates_each),
    unmet: unmet.find(wedding, chosen.pictures),
    changes: if wedding.earlier is none { none } else { changes.find(wedding, chosen.pictures) },
    pictures: chosen.pictures,
  }
}
