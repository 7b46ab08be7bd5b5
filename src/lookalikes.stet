// A frame is a lookalike of the one picture in its chapter that it's most like.
import ./gains { Gains, Rank, rank_of }
import ./selection { Picture }
import ./similarity { Block, Probe, lane_count }
import ./wedding { Wedding }

// Returns the ranks of each picture's lookalikes, unsorted. The pictures have to be in time order.
pub fn of(wedding: Wedding, pictures: [Picture], gains: Gains) -> List<List<Rank>> {
  var ranks = List<List<Rank>>()
  for own in pictures.chunks_by(picture => wedding.standings[picture.frame].chapter) {
    ranks.append(in_chapter(wedding, own, gains))
  }

  ranks
}

fn in_chapter(wedding: Wedding, pictures: [Picture], gains: Gains) -> List<List<Rank>> {
  (start, end) = wedding.frames_of(wedding.standings[pictures[0].frame].chapter)
  probes = pictures.map(picture => Probe.new(wedding.frames, picture.frame))
  var ranks = List.filled(pictures.size, List<Rank>()), block = Block.new(wedding.frames)
  for members in List.filled_by(end - start, at => u32(start + at)).chunks(lane_count) {
    block.load(wedding.frames, members)
    closest = block.closest(probes)
    for lane, frame in members {
      // The fourth power puts a fair take of the same moment above a fine one of a nearby moment.
      score = gains.quality(frame) * closest.likeness[lane].powi(4)
      ranks[closest.probe[lane]].push(rank_of(score, frame))
    }
  }

  ranks
}
