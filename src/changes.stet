// How a revision differs from the earlier album. It's worked out from the finished pictures, so a
// change to the selection can't leave a difference unreported.
import ./selection { Picture, Reason }
import ./wedding { Wedding }

pub type Move = entered(Reason) | rejected | crowded_out
pub data Change { frame: Size, move: Move }

// The list is in the frames' order.
pub data Changes { kept: Int, left: Int, entered: Int, list: List<Change> }

pub fn find(wedding: Wedding, pictures: [Picture]) -> Changes {
  var changes = Changes { kept: 0, left: 0, entered: 0, list: [] }, next: Size = 0
  for frame, standing in wedding.standings {
    if pictures.get(next) is some(picture) and picture.frame == frame {
      next += 1
      if standing.is_earlier {
        changes.kept += 1
      } else {
        changes.entered += 1
        changes.list.push(Change { frame, move: :entered(picture.reason) })
      }
    } else if standing.is_earlier {
      move: Move = if standing.verdict is :rejected { :rejected } else { :crowded_out }
      changes.left += 1
      changes.list.push(Change { frame, move })
    }
  }

  changes
}

pub fn Change.explanation(self, wedding: Wedding) -> Text {
  id = wedding.frames.id(@frame)
  chapter = wedding.plan.chapters[wedding.standings[@frame].chapter]
  match @move {
    :entered(:favorite) => "in {id}: favorite"
    :entered(:for_guest(at)) => "in {id}: for {wedding.guests[at].name}"
    :entered(:fills_place) => "in {id}: fills a place"
    :rejected => "out {id}: rejected"
    :crowded_out => "out {id}: no room in {chapter.name}"
  }
}
