// A frame is a lookalike of the one picture in its chapter that it's most like. If they're
// very alike, it's also a retake of that picture.
import parallel
import sorted/numbers
import ./gains { Gains }
import ./picture { Picture }
import ./rank { Rank, frame_of, no_rank, rank_of }
import ./similarity { Block, Probe, lane_count }
import ./wedding { Wedding }

const least_retake_similarity: F32 = 0.8

// How many frames a core takes at a time. It's enough to fill several blocks for each chapter.
const job_size = 1024

// Few pictures are asked for more lookalikes than this, so these are found without sorting.
const found_by_search = 4

// The ranks of the lookalikes that picture p has left are `ranks[starts[p]..ends[p]]`.
pub type Lookalikes {
  starts: List<Size>,
  ends: List<Size>,
  ranks: List<Rank>,
  pub readonly is_retake: List<Bool>,  // By frame.
}

// A frame, the picture that it's most like, and its score as a stand-in for that picture.
type Match { frame: u32, picture: u32, score: F32, is_retake: Bool }

// The pictures have to be in time order, and the gains have to be those that chose them.
pub fn Lookalikes.new(wedding: Wedding, pictures: [Picture], gains: Gains) -> Lookalikes {
  probes = pictures.map(picture => gains.probe(picture.turn))

  // Chapter c's pictures are those in `firsts[c]..firsts[c + 1]`.
  firsts = List.filled_by(wedding.plan.chapters.size + 1, chapter => {
    pictures.partition_point(picture => wedding.standings[picture.frame].chapter < chapter)
  })

  found = parallel.map(wedding.frames.stored.chunks(job_size).list(), frames => {
    matches_in(frames, wedding, probes, firsts, gains)
  })

  // A counting sort by picture, which fills each picture's part from its end.
  var starts = List<Size>.filled(pictures.size + 1, 0)
  for matches in found {
    for one in matches { starts[one.picture] += 1 }
  }

  for at in 1..starts.size { starts[at] += starts[at - 1] }
  var ranks = List.filled(starts[pictures.size], no_rank)
  var is_retake = List.filled(wedding.frames.size, false)
  for matches in found {
    for one in matches {
      starts[one.picture] -= 1
      ranks[starts[one.picture]] = rank_of(one.score, one.frame)
      is_retake[one.frame] = one.is_retake
    }
  }

  Lookalikes { ends: starts[1..], starts, ranks, is_retake }
}

// Removes the best lookalike that the picture has left, and returns it.
pub fn Lookalikes.take_best(edit self, picture: Size) -> Size? {
  edit left = @ranks[@starts[picture]..@ends[picture]]
  if left.is_empty() { return none }
  taken = @starts[picture + 1] - @ends[picture]
  if taken < found_by_search {
    var best = no_rank
    for rank in left { best = max(best, rank) }
    left.swap(left.find(best) else panic("it came from there"), left.size - 1)
  } else if taken == found_by_search {
    numbers.sort_u64s(edit left)
  }

  @ends[picture] -= 1
  Size(frame_of(left[left.size - 1]))
}

fn matches_in(
  frames: [u32],
  wedding: Wedding,
  probes: [read Probe],
  firsts: [Int],
  gains: Gains,
) -> List<Match> {
  var matches = List<Match>(), block = Block.new(wedding.frames), sorted = copy frames
  matches.reserve_exact(frames.size)
  numbers.sort_u32s(edit sorted)
  for own in sorted.chunks_by(frame => wedding.standings[frame].chapter) {
    chapter = wedding.standings[own[0]].chapter
    (first, end) = (firsts[chapter], firsts[chapter + 1])
    if first == end { continue }
    for members in own.chunks(lane_count) {
      block.load(wedding.frames, members)
      closest = block.closest(probes[first..end])
      for lane, frame in members {
        // The fourth power puts a fair take of the same moment above a fine one of a nearby moment.
        score = gains.quality(frame) * closest.likeness[lane].powi(4)
        is_retake = closest.likeness[lane] >= least_retake_similarity
        matches.push(Match { frame, picture: u32(first) + closest.probe[lane], score, is_retake })
      }
    }
  }

  matches
}
