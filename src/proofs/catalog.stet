// Why the catalog's frames are those that it was given, in time order.
part of catalog

// All that the catalog tells of a frame is what it holds.
pub proof fn Catalog.tells_truly(self, frame: Size, shot: Frame) {
  require @holds(frame, shot)
  claim @id(frame) == shot.id
    and @taken(frame) == shot.taken
    and identical(@rating(frame), shot.rating)
  claim @guest_numbers().names(@guests(frame), shot.guests)
  claim @looks(frame).taken == shot.taken and @looks(frame).guests == @guests(frame)
  claim @looks(frame).colors == shot.colors
}

pub proof fn Catalog.has_a_source(self, frame: Int) {
  require 0 <= frame < @size

  spec source = @source_of(frame)
  claim 0 <= source.0 < @batch_count() and 0 <= source.1 < @rows_in(source.0)
  claim @frame_from(source.0, source.1) == frame
}

proof fn rough_times_keep_order(a: Moment, b: Moment, earliest: Int, latest: Int) {
  require earliest <= a.micros() <= b.micros() <= latest, latest - earliest <= Int.max_value()
  claim rough_time(a, earliest, latest) <= rough_time(b, earliest, latest)

  shift_keeps_order(u64(a.micros() - earliest), u64(b.micros() - earliest), u64(latest - earliest))
}

proof fn shift_keeps_order(a: u64, b: u64, most: u64) {
  require a <= b <= most
  claim a <<% (most | 1).leading_zeros() <= b <<% (most | 1).leading_zeros() by bits
}
