# Notes

## Open questions
- **What if a chapter has more favorites than its limit?** The spec promises both. The favorites win, the chapter gets nothing else, and the excess is reported. Other chapters don't shrink to make up for it, and they don't grow to make up for a shortfall.
- **What if a frame is both a favorite and a rejection?** No album can honor both, so the plan is refused.
- **What is a chapter?** The spec gives frames no chapter, so it's taken to be a stretch of the day, with the number of pictures that it should have.
- **What can be requested?** Chapter sizes, and guests who should be seen at least once. A guest never breaks a chapter's limit.
- **Should it search harder to show every requested guest?** Guests are placed greedily and never moved, so when places are scarce, one may be reported missing though some other album would show everyone. Take three chapters of one picture each, with Al in the first two, and Bo and Cy apart in the first and the last. If Al's best frame is in the first, Cy is left out. A search would show more guests, by worse pictures, and no quick one always finds a way.
- **How loosely should guests' names match?** Only case, spaces at the ends and how an accent is encoded are overlooked. So O'Neil isn't O’Neil, and since I is paired with i, the Turkish IŞIK isn't Işık. Such a guest is reported as having no tag, as is a requested name that's blank or has a `;`. Looser matching could take two people for one.
- **Should an id that can be misread be refused?** Any id is taken. The table leaves out invisible direction marks, and puts `, ` between alternates, so an id that has either can look like another frame's, even a rejected one's.
- **Is the whole similarity table needed?** Selection only compares the chosen frames with those that might be chosen next, so only those entries are built. Likewise, a frame's gain is only updated while it might be the best. The album is the same as if all were.

## Rules that must always hold
1. Every one of our favorites is in the album.
2. We never see a frame that we rejected, either as a picture or as an alternate.
3. No frame appears twice.
4. Each chapter has exactly the number of pictures that we asked for, or we're told why not.
5. The album runs in the order that the day did.
6. Each free choice is the frame that adds the most, and every gain is within 0.1% of the one that plain determinants give.

## Other rules
- A favorite or a rejection that names no frame is refused, and so is an unknown field in the plan, since a typing mistake could let a rejected frame in.
- A frame from before the first chapter is refused, since it usually means that a camera's clock is wrong. The last chapter has no end.
- The plan's ids must match the frames' exactly.
- Of frames that gain the same, the earliest wins. Frames with the same time are ordered by id.
- Guests with the fewest usable frames are placed first, each by their best frame. Group shots are preferred instead if that gets more of the guests in.
- A picture's alternates are the frames that are more like it than like any other picture in its chapter, ranked by likeness and rating. When those run out, it gets the chapter's frames that would add the most. It gets fewer if no frame is left.
- Swapping in any one alternate loses no requested guest. Swapping in several may.
