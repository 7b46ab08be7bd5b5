# Notes

## Open questions
There are none.

## Rules that must always hold
1. Every one of our favorites is in the album.
2. We never see a frame that we rejected, either as a picture or as an alternate.
3. No frame appears twice.
4. Each chapter has exactly the number of pictures that we asked for, or we're told why not.
5. The album runs in the order that the day did.
6. Each free choice is the allowed frame that adds the most, and every gain is within 0.1% of the one that plain determinants give. In a revision, once the favorites are in, those count the earlier pictures that we've now rejected as though they'd been chosen.
7. A picture that we've seen and haven't rejected stays, unless its chapter is filled by favorites, frames chosen for missing guests and other earlier pictures. It never loses its place to a free choice.
8. The changes, and their counts, are exactly the difference between the two albums.
9. A saved album has just the printed pictures, and reads back as those pictures, whatever their ids.
10. A saved file is replaced whole or left untouched. Nothing is saved on bad input, or over the frames or the plan.
11. No frame below the minimum enters the album unless it's a favorite, and none is offered as an alternate. An earlier picture may stay whatever its rating.
12. When the minimum leaves a chapter short or a guest out, we're told, with true counts and a true reason.
13. No frame enters for a guest who's in an earlier picture that stays.
14. With piped frames or a piped plan, saving never replaces a file that holds something other than an album.
15. A retake of one picture is never offered for another.

## Other rules
- If a chapter has more favorites than its limit, the favorites win, the chapter gets nothing else, and the excess is reported. Other chapters don't shrink to make up for it, and they don't grow to make up for a shortfall.
- A frame that's both a favorite and a rejection gets the plan refused.
- A favorite or a rejection that names no frame is refused, and so is an unknown field in the plan, since a typing mistake could let a rejected frame in.
- A frame from before the first chapter is refused, since it usually means that a camera's clock is wrong. The last chapter has no end.
- The plan's ids, and the earlier pictures', must match the frames' exactly.
- Of frames that gain the same, the earliest wins. Frames with the same time are ordered by id.
- Guests with the fewest usable frames are placed first, each by their best frame, and the plan's order settles a tie. Group shots are preferred instead if that gets more of the guests in, or gets just as many in and the finished album keeps more earlier pictures.
- A revision places guests in three passes: by earlier pictures, then in chapters with a place that no earlier picture is waiting for, then anywhere. Each pass counts the frames that it may use as it starts. Group shots are preferred in all three passes or in none.
- An unrejected earlier picture counts in the first pass whatever its rating, both for ordering the guests and for showing them. But if it has no room, it isn't a usable frame in the reason that's given for a missing guest.
- A shortfall's "below the minimum" counts just the frames that were left out for their rating, and not favorites or earlier pictures, so that its numbers add up.
- With piped input, an album's first line may have a byte-order mark or end with CR LF, as a spreadsheet leaves it. A file that can't be read to tell is left untouched, and counts as a failed save and not as bad input.
- The album is saved before it's printed, so it's saved even if the printout is cut short.
