// Greedy selection: the favorites first, and then whichever frame gains most, until none fits.
import ./gains { Gains, StarWeight }
import ./similarity
import ./wedding { Wedding }

// A chosen frame, with its novelty and gain as they were when its turn came. The first turn is 1.
pub data Picture { frame: Size, turn: Int, novelty: F32, gain: F32 }

// The pictures are in time order.
pub data Selection { pictures: List<Picture> }

type Draft {
  wedding: read Wedding,
  similarities: similarity.Table,
  gains: Gains,
  pictures: List<Picture>,
  is_chosen: List<Bool>,
  chapter_sizes: List<Int>,
}

pub fn select(wedding: Wedding, star_weight: StarWeight) -> Selection {
  var draft = Draft.new(wedding, star_weight)
  for frame, standing in wedding.standings {
    if standing.verdict is :favorite { draft.add(frame) }
  }

  while draft.best_open_frame() is some(frame) { draft.add(frame) }
  Selection { pictures: draft.pictures.sorted_by(picture => picture.frame) }
}

fn Draft.new(wedding: Wedding, star_weight: StarWeight) -> Draft {
  Draft {
    wedding,
    similarities: similarity.Table.new(wedding.frames),
    gains: Gains.new(wedding.frames, star_weight),
    pictures: [],
    is_chosen: List.filled(wedding.frames.size, false),
    chapter_sizes: List.filled(wedding.plan.chapters.size, 0),
  }
}

// Whether the frame may be added without being a favorite.
fn Draft.is_open(self, frame: Size) -> Bool {
  standing = @wedding.standings[frame]
  not @is_chosen[frame]
    and standing.verdict is not :rejected
    and @chapter_sizes[standing.chapter] < @wedding.plan.chapters[standing.chapter].pictures
}

// The earliest frame wins a tie.
fn Draft.best_open_frame(self) -> Size? {
  var best: Size? = none, best_gain = F32(0)
  for frame in 0..@is_chosen.size {
    gain = @gains.gain(frame)
    if (gain > best_gain or best is none) and @is_open(frame) { (best, best_gain) = (frame, gain) }
  }

  best
}

fn Draft.add(edit self, frame: Size) {
  turn = @pictures.size + 1
  @pictures.push(Picture { frame, turn, novelty: @gains.novelty(frame), gain: @gains.gain(frame) })
  @is_chosen[frame] = true
  @chapter_sizes[@wedding.standings[frame].chapter] += 1
  @gains.record_choice(frame, @similarities.row(@wedding.frames[frame]))
}
