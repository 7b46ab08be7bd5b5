import ./frames { Frame }
import ./samples { chapter, frame }

fn two_chapters(favorites: List<Text> = [], rejections: List<Text> = []) -> Plan {
  Plan {
    chapters: [chapter("Vows", 0, 1), chapter("Cake", 100, 1)],
    favorites: Set.of(favorites),
    rejections: Set.of(rejections),
  }
}

test "frames are put in time order, and a chapter begins at its very first second" {
  frames: List<Frame> = [frame("d", 999_999), frame("c", 100), frame("b", 100), frame("a", 99)]
  wedding = samples.wedding(frames, two_chapters(["c"], ["a"]))
  expect samples.unpacked(wedding.frames).map(each_frame => each_frame.id) == ["a", "b", "c", "d"]
  expect wedding.standings == [
    Standing { chapter: 0, verdict: :rejected },
    Standing { chapter: 1, verdict: :undecided },
    Standing { chapter: 1, verdict: :favorite },
    Standing { chapter: 1, verdict: :undecided },
  ]
}

test "frames and a plan that don't fit together are refused" {
  a = frame("a", 0)
  expect samples.wedding([a, frame("a", 500)], two_chapters()) fails :repeated_id("a")
  twice: List<Frame> = [frame("a", 900), frame("b", 2), frame("b", 1), a]
  expect samples.wedding(twice, two_chapters()) fails :repeated_id("b")
  expect samples.wedding([a, frame("b", -1)], two_chapters()) fails :before_first_chapter("b")
  early: List<Frame> = [frame("b", -1), frame("c", -2), a]
  expect samples.wedding(early, two_chapters()) fails :before_first_chapter("c")
  expect samples.wedding([a], two_chapters(["A"])) fails :unknown_favorite("A")
  expect samples.wedding([a], two_chapters([], ["A"])) fails :unknown_rejection("A")
  expect samples.wedding([a], two_chapters(["a"], ["a"])) fails :favorite_and_rejected("a")
}
