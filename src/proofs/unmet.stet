// Why the numbers in a shortfall or an excess account for the chapter's pictures.
part of unmet

// If a chapter's pictures are just its frames of some kind, it has as many of each.
proof fn counts_agree(
  pictures: [Picture],
  standings: [Standing],
  chapter: Int,
  is_of_kind: fn(Standing) -> Bool,
) {
  require rules.is_ascending(pictures), every picture in pictures { picture.frame < standings.size }
  require every frame, one in standings {
    if one.chapter == chapter { rules.has_frame(pictures, frame) == is_of_kind(one) }
  }

  claim pictures.count(picture => standings.get(picture.frame)?.chapter == chapter)
    == standings.count(one => one.chapter == chapter and is_of_kind(one))
  decreases standings.size

  if standings.size > 0 {
    last = standings.size - 1
    is_pictured = pictures.last()?.frame == last
    counts_agree(
      pictures[..pictures.size - Int(is_pictured)],
      standings[..last],
      chapter,
      is_of_kind,
    )
  }
}
