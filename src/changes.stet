// How a revision differs from the earlier album. It's worked out from the finished pictures, so a
// change to the selection can't leave a difference unreported.
import ./picture { Picture, Reason }
import ./rules { has_frame }
import ./wedding { Wedding }

pub type Move = entered(Reason) | rejected | crowded_out
pub data Change { frame: Size, move: Move }

// The list is in the frames' order.
pub data Changes { kept: Int, left: Int, entered: Int, list: List<Change> }

// Each frame that's in just one of the two albums is listed once, in order, and nothing else is.
pub spec fn Changes.lists_the_difference(self, wedding: Wedding, pictures: [Picture]) -> Bool {
  @list.map(change => Int(change.frame)) == range_list(0, wedding.frames.size)
      .filter(frame => was_in(wedding, frame) != has_frame(pictures, frame))
    and every change in @list { change.is_true(wedding, pictures) }
}

pub spec fn Changes.counts_the_difference(self, wedding: Wedding, pictures: [Picture]) -> Bool {
  @counts_among(range_list(0, wedding.frames.size), wedding, pictures)
}

spec fn Changes.counts_among(self, frames: [Int], wedding: Wedding, pictures: [Picture]) -> Bool {
  @kept == frames.count(frame => was_in(wedding, frame) and has_frame(pictures, frame))
    and @left == frames.count(frame => was_in(wedding, frame) and not has_frame(pictures, frame))
    and @entered == frames.count(frame => not was_in(wedding, frame) and has_frame(pictures, frame))
}

spec fn was_in(wedding: Wedding, frame: Int) -> Bool {
  wedding.standings.get(frame)?.is_earlier == true
}

spec fn Change.is_true(self, wedding: Wedding, pictures: [Picture]) -> Bool {
  is_rejected = wedding.standings.get(@frame)?.verdict == :rejected
  match @move {
    :entered(reason) =>
      pictures.any(picture => picture.frame == @frame and picture.reason == reason)
    :rejected => not has_frame(pictures, @frame) and is_rejected
    :crowded_out => not has_frame(pictures, @frame) and not is_rejected
  }
}

pub fn find(wedding: Wedding, pictures: [Picture]) -> Changes {
  proved require rules.is_ascending(pictures)
  claim result.lists_the_difference(wedding, pictures)
  claim result.counts_the_difference(wedding, pictures)

  var changes = Changes { kept: 0, left: 0, entered: 0, list: [] }, next: Size = 0
  for frame, standing in wedding.standings {
    invariant next <= pictures.size
      and every at, picture in pictures { (at < next) == (picture.frame < frame) }
    invariant changes.counts_among(range_list(0, frame), wedding, pictures)
    invariant every change in changes.list { change.is_true(wedding, pictures) }
    invariant changes.list.map(change => Int(change.frame))
      == range_list(0, frame).filter(other => was_in(wedding, other) != has_frame(pictures, other))

    prove has_frame(pictures, frame) == (pictures.get(next)?.frame == frame)
    if pictures.get(next) is some(picture) and picture.frame == frame {
      next += 1
      if standing.is_earlier {
        changes.kept += 1
      } else {
        changes.entered += 1
        changes.list.push(Change { frame, move: :entered(picture.reason) })
      }
    } else if standing.is_earlier {
      move: Move = if standing.verdict is :rejected { :rejected } else { :crowded_out }
      changes.left += 1
      changes.list.push(Change { frame, move })
    }
  }

  changes
}

pub fn Change.explanation(self, wedding: Wedding) -> Text {
  id = wedding.frames.id(@frame)
  chapter = wedding.plan.chapters[wedding.standings[@frame].chapter]
  match @move {
    :entered(:favorite) => "in {id}: favorite"
    :entered(:for_guest(at)) => "in {id}: for {wedding.guests[at].name}"
    :entered(:fills_place) => "in {id}: fills a place"
    :rejected => "out {id}: rejected"
    :crowded_out => "out {id}: no room in {chapter.name}"
  }
}
