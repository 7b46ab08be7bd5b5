// A frame is a lookalike of the one picture in its chapter that it's most like.
import parallel
import ./gains { Gains }
import ./rank { Rank, no_rank, rank_of }
import ./selection { Picture }
import ./similarity { Block, Probe, lane_count }
import ./wedding { Wedding }

// How many frames a core takes at a time.
const span_size = 16 * lane_count

// The ranks of picture p's lookalikes are `ranks[starts[p]..starts[p + 1]]`, unsorted.
pub type Lookalikes { starts: List<Size>, ranks: List<Rank> }

// Some frames of a chapter, and all of its pictures.
type Span { start: Int, end: Int, first_picture: Int, picture_count: Int }

// A frame's score as a stand-in for the picture that it's most like.
type Match { picture: u32, score: F32 }

// The pictures have to be in time order.
pub fn Lookalikes.new(wedding: Wedding, pictures: [Picture], gains: Gains) -> Lookalikes {
  probes = pictures.map(picture => Probe.new(wedding.frames, picture.frame))
  spans = spans_of(wedding, pictures)
  found = parallel.map(spans, span => matches_in(span, wedding, probes, gains))

  // A counting sort by picture, which fills each picture's part from its end.
  var starts = List<Size>.filled(pictures.size + 1, 0)
  for matches in found {
    for one in matches { starts[one.picture] += 1 }
  }

  for at in 1..starts.size { starts[at] += starts[at - 1] }
  var ranks = List.filled(starts[pictures.size], no_rank)
  for number, matches in found {
    for at, one in matches {
      starts[one.picture] -= 1
      ranks[starts[one.picture]] = rank_of(one.score, u32(spans[number].start + at))
    }
  }

  Lookalikes { starts, ranks }
}

pub fn Lookalikes.of(self, picture: Size) -> [Rank] {
  @ranks[@starts[picture]..@starts[picture + 1]]
}

fn spans_of(wedding: Wedding, pictures: [Picture]) -> List<Span> {
  var spans = List<Span>(), first_picture = 0
  for own in pictures.chunks_by(picture => wedding.standings[picture.frame].chapter) {
    (first, last) = wedding.frames_of(wedding.standings[own[0].frame].chapter)
    for start in first..last by span_size {
      end = min(start + span_size, last)
      spans.push(Span { start, end, first_picture, picture_count: own.size })
    }

    first_picture += own.size
  }

  spans
}

fn matches_in(span: Span, wedding: Wedding, probes: [Probe], gains: Gains) -> List<Match> {
  frames = List.filled_by(span.end - span.start, at => u32(span.start + at))
  var matches = List<Match>(), block = Block.new(wedding.frames)
  matches.reserve_exact(frames.size)
  for members in frames.chunks(lane_count) {
    block.load(wedding.frames, members)
    closest = block.closest(probes[span.first_picture..][..span.picture_count])
    for lane, frame in members {
      // The fourth power puts a fair take of the same moment above a fine one of a nearby moment.
      score = gains.quality(frame) * closest.likeness[lane].powi(4)
      matches.push(Match { picture: u32(span.first_picture) + closest.probe[lane], score })
    }
  }

  matches
}
