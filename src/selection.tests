import random
import ./frames { Frame, Rating }
import ./plain
import ./plan { Chapter, Plan }
import ./samples { Inputs, chapter }

fn kiss_and_toast() -> List<Frame> {
  [
    samples.frame("kiss 1", 0, 4.5, ["ana", "ben"]),
    samples.frame("kiss 2", 1, 5.0, ["ana", "ben"]),
    samples.frame("kiss 3", 2, 5.0, ["ana", "ben"]),
    samples.frame("toast", 7200, 3.0, ["cleo"], gray: 30),
    samples.frame("blur", 9000, 0.0, ["dev"], gray: 220),
  ]
}

fn chosen_ids(
  frames: [Frame],
  plan: Plan,
  earlier: List<Text>? = none,
  min_stars: Rating = 0.0,
  star_weight: StarWeight = 2.0,
) -> List<Text> {
  wedding = samples.wedding(frames, plan, earlier, min_stars)
  select(wedding, star_weight).pictures.map(picture => wedding.frames.id(picture.frame))
}

fn plan_with_guests(chapters: [Chapter], keys: [Text]) -> Plan {
  Plan { chapters, guests: Map.of(keys, key => (key, key)) }
}

test "a new scene beats a better take of an old one, unless stars weigh a lot" {
  plan = Plan { chapters: [chapter("Day", 0, 2)] }
  expect chosen_ids(kiss_and_toast(), plan) == ["kiss 2", "toast"]
  expect chosen_ids(kiss_and_toast(), plan, star_weight: 10.0) == ["kiss 2", "kiss 3"]
}

test "a favorite gets in whatever its rating, and keeps its lookalikes out" {
  plan = Plan { chapters: [chapter("Day", 0, 3)], favorites: Set.of(["blur", "kiss 1"]) }
  expect chosen_ids(kiss_and_toast(), plan) == ["kiss 1", "toast", "blur"]
}

test "favorites outrank a chapter's limit" {
  plan = Plan { chapters: [chapter("Day", 0, each(0, 1))], favorites: Set.of(["blur", "kiss 1"]) }
  expect chosen_ids(kiss_and_toast(), plan) == ["kiss 1", "blur"]
}

test "a rejection stays out even if its chapter falls short" {
  plan = Plan { chapters: [chapter("Day", 0, 1 << 50)], rejections: Set.of(["kiss 2"]) }
  expect chosen_ids(kiss_and_toast(), plan) == ["kiss 1", "kiss 3", "toast", "blur"]
}

test "duplicates can fill a chapter, and the earliest wins a tie" {
  frames = ["d", "c", "b", "a"].map(id => samples.frame(id, 0))
  expect chosen_ids(frames, Plan { chapters: [chapter("Day", 0, 3)] }) == ["a", "b", "c"]
}

// Near ties may go either way, so this follows the selection's turns, and judges each by itself.
test "each turn takes the frame that plain determinants say is best" (
  seed: u64,
  star_weight: StarWeight,
) {
  wedding = samples.random_wedding(seed)
  frames = samples.unpacked(wedding.frames)
  var chosen = List<Frame>(), room = wedding.plan.chapters.map(part => Int(part.pictures))
  for picture in select(wedding, star_weight).pictures.sorted_by(picture => picture.turn) {
    frame = frames[picture.frame]
    expect plain.is_close(picture.gain, plain.gain(chosen, frame, star_weight))
    expect wedding.plan.favorites.has(frame.id) == (picture.turn <= wedding.plan.favorites.size)
    for index, rival in frames {
      if wedding.plan.favorites.has(frame.id) or wedding.plan.rejections.has(rival.id) { continue }
      if chosen.has(rival) or room[wedding.standings[index].chapter] <= 0 { continue }
      expect F64(picture.gain) >= plain.gain(chosen, rival, star_weight) * (1.0 - plain.tolerance)
    }

    chosen.push(frame)
    room[wedding.standings[picture.frame].chapter] -= 1
  }
}

test "a requested guest gets in whatever the rating" {
  plan = plan_with_guests([chapter("Day", 0, 2)], ["dev"])
  expect chosen_ids(kiss_and_toast(), plan) == ["kiss 2", "blur"]
}

test "a guest who is in a favorite takes no other place" {
  plan = Plan { ..plan_with_guests([chapter("Day", 0, 2)], ["ana"]), favorites: Set.of(["kiss 1"]) }
  expect chosen_ids(kiss_and_toast(), plan) == ["kiss 1", "toast"]
}

test "the guest with the fewest frames has the first choice of chapter" {
  frames = [
    samples.frame("ana early", 0, 5.0, ["ana"]),
    samples.frame("gran", 50, 1.0, ["gran"]),
    samples.frame("ana late", 900, 1.0, ["ana"]),
  ]

  plan = plan_with_guests([chapter("Vows", 0, 1), chapter("Cake", 100, 1)], ["ana", "gran"])
  expect chosen_ids(frames, plan) == ["gran", "ana late"]
}

test "a poor group shot is used only if there's no room for portraits" {
  frames = [
    samples.frame("ana", 0, 5.0, ["ana"]),
    samples.frame("ben", 500, 5.0, ["ben"]),
    samples.frame("both", 900, 1.0, ["ana", "ben"]),
  ]

  guests: List<Text> = ["ana", "ben", "never tagged"]
  expect chosen_ids(frames, plan_with_guests([chapter("Day", 0, 2)], guests)) == ["ana", "ben"]
  expect chosen_ids(frames, plan_with_guests([chapter("Day", 0, 1)], guests)) == ["both"]

  // Gran is missing either way, so the group shot gets nobody else in.
  plan = plan_with_guests([chapter("Day", 0, 2)], ["ana", "ben", "gran"])
  with_gran = frames.list() + [samples.frame("gran", 950, 5.0, ["gran"])]
  expect chosen_ids(with_gran, Plan { ..plan, rejections: Set.of(["gran"]) }) == ["ana", "ben"]
}

// Each slip is in gains that were made for other rejections than the draft has.
test "if the lazy search slips, the best frame is still found" {
  plan = Plan {
    ..plan_with_guests([chapter("Day", 0, 2)], ["ana"]),
    rejections: Set.of(["kiss 2"]),
  }

  wedding = samples.wedding(kiss_and_toast(), plan)
  proposes_a_rejection = Set<Text>()
  overlooks_everything = Set.of(kiss_and_toast().map(frame => frame.id))
  mistaken = samples.wedding(kiss_and_toast(), Plan {
    ..plan,
    rejections: each(proposes_a_rejection, overlooks_everything),
  })

  var draft = Draft.new(wedding, 2.0)
  draft.gains = Gains.new(mistaken, 2.0)
  expect draft.best_frame(:any_usable_frame).map(frame => copy wedding.frames.id(frame)) == "kiss 3"
  expect draft.best_frame_of(wedding.guests[0], :any_usable_frame, :most_gain)
      .map(frame => copy wedding.frames.id(frame))
    == "kiss 3"
}

test "earlier pictures beat any free choice, and the best of them stay if there's less room" {
  earlier: List<Text> = ["blur", "toast"]
  expect chosen_ids(kiss_and_toast(), Plan { chapters: [chapter("Day", 0, 3)] }, earlier)
    == ["kiss 2", "toast", "blur"]
  expect chosen_ids(kiss_and_toast(), Plan { chapters: [chapter("Day", 0, 2)] }, earlier)
    == ["toast", "blur"]
  expect chosen_ids(kiss_and_toast(), Plan { chapters: [chapter("Day", 0, 1)] }, earlier)
    == ["toast"]
}

test "other takes of a rejected picture stay out, unless the couple never saw it" {
  plan = Plan { chapters: [chapter("Day", 0, 1)], rejections: Set.of(["kiss 2"]) }
  expect chosen_ids(kiss_and_toast(), plan, ["kiss 2"]) == ["toast"]
  expect chosen_ids(kiss_and_toast(), plan, some([])) == ["kiss 3"]
}

test "a rejected picture shows no guest" {
  plan = Plan {
    ..plan_with_guests([chapter("Day", 0, 1)], ["ana"]),
    rejections: Set.of(["kiss 2"]),
  }

  expect chosen_ids(kiss_and_toast(), plan, ["kiss 2"]) == ["kiss 3"]
}

test "after the favorites, gains count the rejected pictures as plain determinants do" (
  seed: u64,
  star_weight: StarWeight,
) {
  inputs = samples.random_inputs(seed, samples.guest_names, most_earlier: 30)
  (frames, plan, earlier) = (inputs.frames, inputs.plan, inputs.earlier else [])
  rejected = frames.filter(frame => earlier.has(frame.id) and plan.rejections.has(frame.id))
  pictures = select(inputs.wedding(), star_weight).pictures
  var chosen = List<Frame>()
  for at, picture in pictures.sorted_by(picture => picture.turn) {
    if at == plan.favorites.size { chosen.extend(rejected) }
    expect picture.turn == at + 1
    expect plain.is_close(picture.gain, plain.gain(chosen, frames[picture.frame], star_weight))
    chosen.push(frames[picture.frame])
  }
}

test "a guest gets an earlier picture, or else a spare place, or else an earlier picture's place" {
  frames = [
    samples.frame("vows", 0, 3.0),
    samples.frame("fine gran", 50, 5.0, ["gran"]),
    samples.frame("cake", 900, 3.0),
    samples.frame("fair gran", 1500, 2.0, ["gran"]),
    samples.frame("poor gran", 2000, 0.0, ["gran"]),
  ]

  plan = plan_with_guests([chapter("Vows", 0, 1), chapter("Cake", 100, 1)], ["gran"])
  expect chosen_ids(frames, plan, ["vows", "cake", "poor gran"]) == ["vows", "poor gran"]
  expect chosen_ids(frames, plan, ["vows"]) == ["vows", "fair gran"]
  expect chosen_ids(frames, plan, ["vows", "cake"]) == ["fine gran", "cake"]
}

test "a spare place that one guest has taken is no longer spare" {
  frames = [
    samples.frame("vows", 0, 3.0),
    samples.frame("ana", 30, 5.0, ["ana"]),
    samples.frame("fine ben", 60, 5.0, ["ben"]),
    samples.frame("poor ben", 900, 1.0, ["ben"]),
  ]

  plan = plan_with_guests([chapter("Vows", 0, 2), chapter("Cake", 100, 1)], ["ben", "ana"])
  expect chosen_ids(frames, plan, ["vows"]) == ["vows", "ana", "poor ben"]
}

test "a guest in a weak earlier picture keeps it, and only gets another if it has no room" {
  frames = [
    samples.frame("vows", 0, 3.0),
    samples.frame("poor gran", 50, 1.0, ["gran"]),
    samples.frame("cake", 900, 5.0),
    samples.frame("fair gran", 1500, 3.0, ["gran"]),
  ]

  plan = plan_with_guests([chapter("Vows", 0, 2), chapter("Cake", 100, 1)], ["gran"])
  earlier: List<Text> = ["vows", "poor gran", "cake"]
  expect chosen_ids(frames, plan, earlier[..2], 3.0) == earlier
  expect chosen_ids(frames, plan, earlier, 3.0) == earlier

  tighter = Plan { ..plan, chapters: [chapter("Vows", 0, 1), chapter("Cake", 100, 1)] }
  expect chosen_ids(frames, tighter, earlier, 3.0) == ["poor gran", "cake"]
  expect chosen_ids(frames, Plan { ..tighter, favorites: Set.of(["vows"]) }, earlier, 3.0)
    == ["vows", "fair gran"]
}

test "revising with nothing new but a minimum loses no picture" (seed: u64, min_stars: Rating) {
  Inputs { frames, plan, .. } = samples.random_inputs(seed, samples.guest_names)
  ids = chosen_ids(frames, plan)
  seen = samples.guest_names.filter(
    key => frames.any(frame => ids.has(frame.id) and frame.guests.has(key))
  )
  for_those_seen = Plan { ..plan, guests: Map.of(seen, key => (key, key)) }
  expect chosen_ids(frames, for_those_seen, ids, min_stars) == ids
}

// Rejecting a frame that the couple never saw does nothing but keep it out.
test "a minimum does nothing to a revision but keep weak frames from entering" (seed: u64) {
  min_stars = samples.some_minimum(seed)
  inputs = samples.random_inputs(seed, samples.guest_names, most_earlier: 12, min_stars: min_stars)
  var by_hand = Inputs { ..inputs, min_stars: 0.0 }
  for frame in inputs.frames {
    if (inputs.earlier else []).has(frame.id) or inputs.plan.favorites.has(frame.id) { continue }
    if frame.rating < min_stars { by_hand.plan.rejections.add(frame.id) }
  }

  expect select(inputs.wedding(), 2.0).pictures == select(by_hand.wedding(), 2.0).pictures
}

test "new guests who share a frame cost a full album just one picture" (seed: u64) {
  var rng = random.new(seed), frames = samples.shoot(seed, 40)
  chapters = [0, 400].map(second => chapter("From {second}", second, 1 + rng.below(5)))
  earlier = chosen_ids(frames, Plan { chapters })
  family = List.filled_by(2 + rng.below(3), number => "cousin {number}")
  unseen = frames.map(frame => frame.id).filter(id => not earlier.has(id))
  group_shot = rng.choice(unseen) else panic("the album has at most ten of the frames")
  for edit frame in frames {
    if earlier.has(frame.id) { continue }
    count = if frame.id == group_shot { family.size } else { rng.below(family.size) }
    frame.guests = rng.sample(family, count).sorted()
  }

  revised = chosen_ids(frames, plan_with_guests(chapters, family), earlier)
  expect earlier.count(id => not revised.has(id)) == 1
  for key in family {
    expect frames.any(frame => revised.has(frame.id) and frame.guests.has(key))
  }
}
