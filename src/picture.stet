// A frame that's in the album, and how it got there.

// Why a frame was chosen. A guest is a position in the wedding's guests.
pub type Reason = favorite | for_guest(Int) | fills_place

// A chosen frame, with its novelty and gain as they were when its turn came. The first turn is 1.
pub data Picture { frame: Size, turn: Int, novelty: F32, gain: F32, reason: Reason }
