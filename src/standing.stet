// Whether a frame may be used. The code, the claims and the tests have two words for that:
// - A *usable* frame is neither rejected nor weak. The program may bring it into the album, or
//   offer it as an alternate.
// - An *eligible* frame may be a picture. It's usable, or else it's a weak favorite or a weak
//   earlier picture that isn't rejected, since the minimum keeps out neither of those.
//
// Neither depends on what has been chosen so far. For that, see `Draft.can_add`.

pub type Verdict = favorite | rejected | undecided

// What the plan says about one frame. The chapter is a position in the plan's list. An earlier
// picture is one from the album that's being revised, whatever its verdict is now. A weak frame is
// one that's rated below the minimum, whatever else it is.
pub data Standing {
  chapter: u32,
  verdict: Verdict,
  is_earlier: Bool = false,
  is_weak: Bool = false,
}

pub fn Standing.is_usable(self) -> Bool { @verdict is not :rejected and not @is_weak }

pub fn Standing.is_eligible(self) -> Bool {
  @verdict is not :rejected and (not @is_weak or @verdict is :favorite or @is_earlier)
}

// Which of the eligible frames a choice is among.
pub type Scope =
  | earlier_pictures  // These may be weak.
  | spare_places      // Usable frames, in chapters with a place that no earlier picture waits for.
  | any_usable_frame
