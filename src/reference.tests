// The whole album, made the plain way: every frame is updated at every turn, and every ranking is
// sorted in full. Unlike plain.tests, it rounds as the program does, so the two agree to the bit.
import ./frames { Frame }
import ./plan { Plan }

pub data Line { id: Text, turn: Int, novelty: F32, gain: F32, alternates: List<Text> = [] }

type Candidate {
  frame: Frame,
  chapter: Int,
  quality: F32,
  is_available: Bool,  // It's not rejected, chosen or offered.
  is_weak: Bool,
  is_earlier: Bool,
  novelty: F32 = 1.0,
  factor: List<F32> = [],
  line: Line? = none,
}

type Draft { candidates: List<Candidate>, room: List<Int>, missing: Set<Text>, turn: Int = 0 }

pub fn album(
  frames: [Frame],
  plan: Plan,
  star_weight: F64,
  alternates_each: Size,
  earlier: [Text] = [],
  min_stars: F64 = 0.0,
) -> List<Line> {
  candidates = frames.sorted_by(frame => (frame.taken, frame.id[..])).map(frame => Candidate {
    frame,
    chapter: plan.chapters.count(chapter => chapter.starts <= frame.taken) - 1,
    quality: F32(star_weight.pow(frame.rating)),
    is_available: not plan.rejections.has(frame.id),
    is_weak: frame.rating < min_stars,
    is_earlier: earlier.has(frame.id),
  })

  var draft = finished(candidates, plan, prefers_groups: false)
  grouped = finished(candidates, plan, prefers_groups: true)
  if grouped.missing.size < draft.missing.size
      or (grouped.missing.size == draft.missing.size and grouped.kept() > draft.kept()) {
    draft = grouped
  }

  draft.deal_alternates(plan, alternates_each)
  draft.candidates.filter_map(one => one.line)
}

fn finished(candidates: [Candidate], plan: Plan, prefers_groups: Bool) -> Draft {
  var draft = draft_requests(candidates, plan, prefers_groups)
  while draft.best(one => draft.can_add(one) and one.is_earlier, one => (0, one.gain()))
      is some(at) {
    draft.add(at)
  }

  while draft.best(one => draft.can_add(one) and not one.is_weak, one => (0, one.gain()))
      is some(at) {
    draft.add(at)
  }

  draft
}

fn Draft.kept(self) -> Int {
  @candidates.count(one => one.is_earlier and one.line is not none)
}

pub fn similarity(a: Frame, b: Frame) -> F32 {
  var squares = 0
  for channel, level in a.colors { squares += (Int(level) - b.colors[channel]).pow(2) }
  gap = F32((a.taken - Moment.epoch()).float_seconds() - (b.taken - Moment.epoch()).float_seconds())
  in_both = a.guests.count(guest => b.guests.has(guest))
  in_either = a.guests.size + b.guests.size - in_both
  color_scale = F32(576 * a.colors.size)

  F32(0.45) * 900.0 / gap.mul_add(gap, 900.0)
    + 0.33 * color_scale / (color_scale + F32(squares))
    + 0.20 * F32(in_both + 1) / F32(in_either + 1)
}

fn Candidate.gain(self) -> F32 { @quality * @novelty }

fn draft_requests(candidates: [Candidate], plan: Plan, prefers_groups: Bool) -> Draft {
  room = plan.chapters.map(chapter => Int(chapter.pictures))
  var draft = Draft { candidates, room, missing: Set.of(plan.guests.keys()) }
  for at, one in candidates {
    if plan.favorites.has(one.frame.id) { draft.add(at) }
  }

  for at, one in candidates {
    if one.is_earlier and plan.rejections.has(one.frame.id) { draft.count_as_chosen(at) }
  }

  for pass in 1..=3 { place_guests(edit draft, plan, pass, prefers_groups) }
  draft
}

fn place_guests(edit draft: Draft, plan: Plan, pass: Int, prefers_groups: Bool) {
  keys = plan.guests.keys().sorted_by(key => {
    draft.candidates.count(one => one.frame.guests.has(key) and draft.can_add_in_pass(one, pass))
  })

  for key in keys {
    if not draft.missing.has(key) { continue }
    best = draft.best_of(key, prefers_groups, one => draft.can_add_in_pass(one, pass)) else continue
    draft.add(best)
  }
}

fn Draft.best_of(self, key: Text, prefers_groups: Bool, fits: fn(Candidate) -> Bool) -> Int? {
  @best(
    one => one.frame.guests.has(key) and fits(one),
    one => {
      missing = one.frame.guests.count(guest => @missing.has(guest))
      (if prefers_groups { missing } else { 0 }, one.gain())
    },
  )
}

fn Draft.spare_places(self, chapter: Int) -> Int {
  @room[chapter]
    - @candidates.count(one => one.is_earlier and one.is_available and one.chapter == chapter)
}

fn Draft.can_add_in_pass(self, one: Candidate, pass: Int) -> Bool {
  @can_add(one) and match pass {
    1 => one.is_earlier
    2 => not one.is_weak and @spare_places(one.chapter) > 0
    else => not one.is_weak
  }
}

fn Draft.can_add(self, one: Candidate) -> Bool { one.is_available and @room[one.chapter] > 0 }

// The earliest frame wins a tie.
fn Draft.best(self, fits: fn(Candidate) -> Bool, score: fn(Candidate) -> (Int, F32)) -> Int? {
  var best: Int? = none
  for at, one in @candidates {
    if not fits(one) { continue }
    if best is not some(leader) or score(one) > score(@candidates[leader]) { best = at }
  }

  best
}

fn Draft.add(edit self, at: Int) {
  chosen = copy @candidates[at]
  @turn += 1
  @room[chosen.chapter] -= 1
  for guest in chosen.frame.guests { _ = @missing.swap_remove(guest) }
  @candidates[at].is_available = false
  @candidates[at].line = Line {
    id: chosen.frame.id,
    turn: @turn,
    novelty: chosen.novelty,
    gain: chosen.gain(),
  }

  @count_as_chosen(at)
}

fn Draft.count_as_chosen(edit self, at: Int) {
  chosen = copy @candidates[at]
  scale = 1.0 / chosen.novelty.sqrt()
  for edit one in @candidates {
    var entry = similarity(one.frame, chosen.frame)
    for step, earlier in one.factor { entry = earlier.mul_add(-chosen.factor[step], entry) }
    entry *= scale
    one.novelty -= entry * entry
    one.factor.push(entry)
  }
}

fn Draft.deal_alternates(edit self, plan: Plan, count: Size) {
  pictures = @candidates.filter(one => one.line is not none)
  var closest = Map<Text, (Text, F32)>()
  for one in @candidates {
    for picture in pictures {
      likeness = similarity(one.frame, picture.frame)
      if picture.chapter == one.chapter and likeness > (closest.get(one.frame.id)?.1 else 0.0) {
        closest[one.frame.id] = (picture.frame.id, likeness)
      }
    }
  }

  for _ in 0..min(count, @candidates.size) {
    var served = Set<Text>()
    for wants_lookalike in [true, false] {
      for picture in pictures {
        if served.has(picture.frame.id) { continue }
        needed = picture.frame.guests.filter(guest => {
          plan.guests.has(guest) and pictures.count(other => other.frame.guests.has(guest)) == 1
        })

        at = @best(
          one => one.is_available
            and not one.is_weak
            and one.chapter == picture.chapter
            and needed.all(guest => one.frame.guests.has(guest))
            and (closest[one.frame.id].0 == picture.frame.id
              or (not wants_lookalike and closest[one.frame.id].1 < 0.8)),
          one => {
            lookalike_score = one.quality * closest[one.frame.id].1.powi(4)
            (0, if wants_lookalike { lookalike_score } else { one.gain() })
          },
        ) else continue

        served.add(picture.frame.id)
        @candidates[at].is_available = false
        id = copy @candidates[at].frame.id
        for edit one in @candidates {
          if edit one.line is some(line) and line.id == picture.frame.id {
            line.alternates.push(id)
          }
        }
      }
    }
  }
}
