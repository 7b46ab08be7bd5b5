// An album as it's being chosen: what's in it, what room is left, and how a frame is added.
part of selection

type Draft {
  wedding: read Wedding,
  gains: Gains,
  pictures: List<Picture>,
  is_chosen: List<Bool>,
  chapter_sizes: List<Int>,
  // How many of each chapter's earlier pictures are neither rejected nor chosen.
  waiting: List<Int>,
  missing_guests: Set<u32>,
}
  claim @is_chosen.size == @wedding.frames.size
    and @chapter_sizes.size == @wedding.plan.chapters.size
  claim rules.are_eligible(@pictures, @wedding)
  claim every frame in 0..@is_chosen.size { @is_chosen[frame] == has_frame(@pictures, frame) }
  claim every j in 0..@pictures.size {
    every i in 0..j { @pictures[i].frame != @pictures[j].frame }
  }
  claim every chapter in 0..@chapter_sizes.size {
    @chapter_sizes[chapter] == chapter_size(@pictures, @wedding, chapter)
  }
  claim rules.only_favorites_overflow(@pictures, @wedding)
  claim every picture in @pictures { picture.turn <= @pictures.size }
  claim rules.have_true_reasons(@pictures, @wedding)
  claim entered_as_last_resort(@pictures, @wedding)
  claim every guest in @wedding.guests {
    if guest.number is some(number) {
      @missing_guests.has(number) != is_seen(guest, @pictures, @wedding)
    }
  }

// If a frame entered for a guest, none of their earlier pictures is in the album or can be added.
//
// A finished album needs just the first half, which is `rules.enters_only_for_missing`. A draft
// needs the second half too, or the next frame that's added could be one of those pictures.
spec fn entered_as_last_resort(pictures: [Picture], wedding: Wedding) -> Bool {
  every picture in pictures {
    if picture.reason is :for_guest(at)
        and wedding.standings.get(picture.frame)?.is_earlier != true {
      wedding.guests.get(at) is some(guest) and every frame, standing in wedding.standings {
        if standing.is_earlier and guest.is_in(wedding.frames, frame) {
          not has_frame(pictures, frame)
            and (standing.verdict is :rejected
              or chapter_size(pictures, wedding, standing.chapter)
                >= wedding.plan.chapters[standing.chapter].pictures)
        }
      }
    }
  }
}

fn Draft.new(wedding: Wedding, star_weight: StarWeight) -> Draft {
  Draft {
    wedding,
    gains: Gains.new(wedding, star_weight),
    pictures: [],
    is_chosen: List.filled(wedding.frames.size, false),
    chapter_sizes: List.filled(wedding.plan.chapters.size, 0),
    waiting: waiting_at_first(wedding),
    missing_guests: Set.of(wedding.guests.filter_map(guest => guest.number)),
  }
}

fn waiting_at_first(wedding: Wedding) -> List<Int> {
  var waiting = List.filled(wedding.plan.chapters.size, 0)
  if wedding.earlier is none { return waiting }
  for standing in wedding.standings {
    if standing.is_earlier and standing.verdict is not :rejected { waiting[standing.chapter] += 1 }
  }

  waiting
}

fn Draft.places_left(self, chapter: Size) -> Int {
  @wedding.plan.chapters[chapter].pictures - @chapter_sizes[chapter]
}

// How many of the waiting earlier pictures there's no place left for.
fn Draft.earlier_without_room(self) -> Int {
  var count = 0
  for chapter, waiting in @waiting {
    room = max(@places_left(chapter), 0)  // Favorites may have taken the chapter over its limit.
    if waiting > room { count += waiting - room }
  }

  count
}

fn Draft.has_room(self, chapter: Size) -> Bool {
  @chapter_sizes[chapter] < @wedding.plan.chapters[chapter].pictures
}

// Whether a choice in this scope could take the frame now. Favorites go in without asking.
fn Draft.can_add(self, frame: Size, scope: Scope) -> Bool {
  standing = @wedding.standings[frame]
  not @is_chosen[frame] and @has_room(standing.chapter) and match scope {
    :earlier_pictures => standing.is_earlier and standing.is_eligible()
    :spare_places =>
      standing.is_usable() and @places_left(standing.chapter) > @waiting[standing.chapter]
    :any_usable_frame => standing.is_usable()
  }
}

fn Draft.lacks(self, guest: Guest) -> Bool {
  guest.number is some(number) and @missing_guests.has(number)
}

// The earliest frame wins a tie. The lazy search only proposes a frame. If it ever slipped, the
// plain one would take over, so the chapters are filled whatever it says.
fn Draft.best_frame(edit self, scope: Scope) -> Size? {
  claim if result is some(frame) {
    frame < @is_chosen.size and @can_add(frame, scope)
  } else {
    every frame in 0..@is_chosen.size { not @can_add(frame, scope) }
  }

  (sizes, chapters) = (@chapter_sizes[..], @wedding.plan.chapters[..])
  proposed = @gains.best(@wedding, scope, chapter => sizes[chapter] < chapters[chapter].pictures)
  if proposed is some(frame) and frame < @is_chosen.size and @can_add(frame, scope) { return frame }

  var candidates = List<u32>()
  for frame in 0..@is_chosen.size {
    invariant every listed in candidates { listed < frame and @can_add(listed, scope) }

    if @can_add(frame, scope) { candidates.push(u32(frame)) }
  }

  if candidates.is_empty() { none } else { @gains.best_by_updating_all(@wedding, candidates) }
}

fn Draft.add(edit self, frame: Size, reason: Reason) {
  proved require frame < @is_chosen.size and not @is_chosen[frame]
  proved require rules.is_eligible(@wedding.standings[frame])

  // A favorite may break its chapter's limit, so nothing else can have been chosen before it.
  proved require @has_room(@wedding.standings[frame].chapter)
    or every other, standing in @wedding.standings {
      if other == frame or @is_chosen[other] { standing.verdict is :favorite }
    }

  proved require (reason is :favorite) == (@wedding.standings[frame].verdict is :favorite)
  proved require if reason is :for_guest(at) {
    @wedding.guests.get(at) is some(guest)
      and @lacks(guest)
      and guest.is_in(@wedding.frames, frame)
      and (@wedding.standings[frame].is_earlier or @has_tried_earlier(guest))
  }

  claim identical(@wedding, old @wedding)
  claim @pictures.size == old @pictures.size + 1 and @pictures[@pictures.size - 1].frame == frame
  claim @pictures[@pictures.size - 1].reason == reason
  claim identical(@pictures[..@pictures.size - 1], old @pictures)
  claim every other in 0..@is_chosen.size {
    @is_chosen[other] == (other == frame or (old @is_chosen)[other])
  }

  turn = @pictures.size + 1
  novelty = @gains.novelty(@wedding, frame)
  @pictures.push(Picture { frame, turn, novelty, gain: @gains.quality(frame) * novelty, reason })
  @is_chosen[frame] = true
  standing = @wedding.standings[frame]
  @chapter_sizes[standing.chapter] += 1
  if standing.is_earlier { @waiting[standing.chapter] -= 1 }
  remove_all(edit @missing_guests, @wedding.frames.guests(frame))
  @gains.record_choice(@wedding, frame)
}

fn remove_all(edit guests: Set<u32>, seen: [u32]) {
  claim every guest: u32 {
    guests.has(guest) == ((old guests).has(guest) and not seen.has(guest))
  }

  for guest in seen { _ = guests.swap_remove(guest) }
}
