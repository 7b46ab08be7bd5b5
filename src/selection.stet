// Greedy selection. The favorites go in first, then a frame for each requested guest who's still
// missing, then the earlier pictures of a revision, and then whichever frame gains most, until none
// fits.
part selection/draft, selection/placing_guests

import ./gains { Gains, StarWeight }
import ./guests { Guest }
import ./picture { Picture, Reason }
import ./rules { chapter_size, has_favorites, has_frame, is_seen, places_guests }
import ./standing { Scope }
import ./wedding { Wedding }

// The pictures are in time order, and the gains are what's left once they've all been chosen.
pub data Selection { pictures: List<Picture>, gains: Gains }

pub fn select(wedding: Wedding, star_weight: StarWeight) -> Selection {
  claim rules.follows_plan(result.pictures, wedding)
  claim rules.keeps_earlier(result.pictures, wedding)
    and rules.have_true_reasons(result.pictures, wedding)
  claim rules.enters_only_for_missing(result.pictures, wedding)

  // Otherwise a slip in the lazy searches would only show as lost speed.
  tested claim Gains.best_by_updating_all never called

  var (draft, losses) = draft_requests(wedding, star_weight, :most_gain)

  // If there wasn't room to spare for everyone's best frame, group shots may lose less.
  if losses.missing_guests > 0 or losses.pushed_out > 0 {
    (grouped, grouped_losses) = draft_requests(wedding, star_weight, :most_missing_guests)
    if grouped_losses < losses { draft = grouped }
  }

  if wedding.earlier is not none {
    while draft.best_frame(:earlier_pictures) is some(frame) {
      invariant has_favorites(draft.pictures, wedding) and places_guests(draft.pictures, wedding)
      invariant every picture in draft.pictures { not rules.is_free_choice(picture, wedding) }

      draft.add(frame, :fills_place)
    }
  }

  while draft.best_frame(:any_usable_frame) is some(frame) {
    invariant has_favorites(draft.pictures, wedding) and places_guests(draft.pictures, wedding)
    invariant rules.keeps_earlier(draft.pictures, wedding)

    draft.add(frame, :fills_place)
  }

  Selection {
    pictures: draft.pictures.sorted_by(picture => picture.frame),
    gains: take draft.gains,
  }
}

// Returns a draft with the favorites, and as many of the requested guests as it finds room for.
fn draft_requests(
  wedding: Wedding,
  star_weight: StarWeight,
  preference: Preference,
) -> (Draft, Losses) {
  claim identical(result.0.wedding, wedding) and result.0.has_only_requests()
  claim places_guests(result.0.pictures, wedding)

  var draft = Draft.new(wedding, star_weight)
  for frame, standing in wedding.standings {
    invariant every other in 0..wedding.frames.size {
      draft.is_chosen[other] == (other < frame and wedding.standings[other].verdict is :favorite)
    }

    if standing.verdict is :favorite { draft.add(frame, :favorite) }
  }

  if wedding.earlier is not none { count_rejected_pictures(edit draft.gains, wedding) }
  losses = draft.place_guests(preference)
  (draft, losses)
}

// The couple have seen these moments and turned them down, so other takes should gain little.
fn count_rejected_pictures(edit gains: Gains, wedding: Wedding) {
  for frame, standing in wedding.standings {
    if standing.is_earlier and standing.verdict is :rejected {
      gains.count_as_chosen(wedding, frame)
    }
  }
}
