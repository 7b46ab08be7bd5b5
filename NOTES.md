# Notes

## Open questions
There are none.

## Rules that must always hold
1. Every one of our favorites is in the album.
2. We never see a frame that we rejected, either as a picture or as an alternate.
3. No frame below the minimum enters the album unless it's a favorite, and none is offered as an alternate. An earlier picture may stay whatever its rating.
4. No frame appears twice, and a retake of one picture is never offered for another.
5. Each chapter has exactly the number of pictures that we asked for, and each guest that we asked for is in a picture. Otherwise we're told, with true counts and a true reason, even when the minimum is the cause.
6. The album runs in the order that the day did.
7. Each free choice is the usable frame that adds the most, and every gain is within 0.1% of the one that plain determinants give. In a revision, once the favorites are in, those count the earlier pictures that we've now rejected as though they'd been chosen.
8. A picture that we've seen and haven't rejected stays, unless its chapter is filled by favorites, frames chosen for missing guests and other earlier pictures. It never loses its place to a free choice, and if it stays, no frame enters for a guest who's in it.
9. The changes, and their counts, are exactly the difference between the two albums.
10. A saved album has just the printed pictures, and reads back as those pictures, whatever their ids.
11. A saved file is replaced whole or left untouched. Nothing is saved on bad input, or over the frames or the plan. If either of those is piped, saving never replaces a file that holds something other than an album.

## Other rules
- A chapter doesn't shrink to make up for another's extra favorites, or grow to make up for another's shortfall.
- An unknown field in the plan is refused, since a typing mistake could let a rejected frame in.
- The plan's ids, and the earlier pictures', must match the frames' exactly.
- Of frames that gain the same, the earliest wins. Frames with the same time are ordered by id.
- Guests with the fewest usable frames are placed first, and the plan's order settles a tie. In a revision, each of the three passes orders the guests afresh, by the frames that it could add as it starts.
- Group shots are preferred in all three of a revision's passes, or in none.
- An earlier picture that's below the minimum and has no room doesn't count as usable in the reason that's given for a missing guest.
- A shortfall's "below the minimum" counts just the frames that were left out for their rating, and not favorites or earlier pictures, so that its numbers add up.
- With piped input, an album's first line may have a byte-order mark or end with CR LF, as a spreadsheet leaves it. A file that can't be read to tell is left untouched, and counts as a failed save and not as bad input.
