# Reviews

## 2027-01-08, at 83d8030
I found one bug, which needs `--revise` and `--min-stars` together.

### What I tried
All of it was on the built program.
- 5,600 random weddings of up to 500 frames, each made and then revised three times, with changing limits, guests, favorites, rejections, star weights and minimums. A separate double-precision replay agreed with every turn, gain, change, unmet request and saved file, and the alternates kept their rules.
- Odd but allowed ids, names, times, ratings, colors, line endings, plans and options, through both readers, and odd ids saved and read back.
- Files cut short, reached through links or replaced while in use, four saves at once, a full disk, and the program piped into itself.
- Up to 100,000 frames, 5,000 chapters, 3,000 guests and 20,000 colors, and all duplicates or all favorites. One core and four gave the same albums. All took under 5 s but one that no studio would have: 1,500 requested guests in one chapter of 60,000 frames, with `--alternates 1000`, took 42 s.

### Bug: an approved picture is lost to a second frame of a guest who's in the album anyway
frames.csv:

    id,time,rating,guests,colors
    gran_weak,2026-06-20 14:10:00,2,Gran,808080
    dance,2026-06-20 20:00:00,5,,102030
    gran_good,2026-06-20 20:30:00,4,Gran,a0b0c0
    femi,2026-06-20 21:00:00,4,Femi,c04020

plan.json:

    {"chapters": [{"name": "Ceremony", "starts": "2026-06-20 14:00:00", "pictures": 1},
                  {"name": "Party", "starts": "2026-06-20 19:00:00", "pictures": 2}],
     "guests": ["Gran", "Femi"]}

album.csv has the three lines `id`, `gran_weak` and `dance`. Run:

    album frames.csv plan.json --revise album.csv --min-stars 3

**The right answer** is gran_weak, dance and femi, with `Changes: 2 kept, 0 out, 1 in`. Gran isn't missing, since gran_weak has room and stays, and rule 7 only gives up a picture for a missing guest. NOTES.md's second open question says so of this very case: a guest who's only in a weak earlier picture doesn't get a better frame at the cost of another earlier picture, so long as the weak one has room to stay. The program gives this answer without `--min-stars`, or if the plan lists Femi before Gran.

**The program** keeps gran_weak, adds a second picture of Gran, drops the five-star dance and exits with 0. With `--save`, the saved album loses it too.

    Changes: 1 kept, 1 out, 2 in
    - out dance: no room in Party
    - in gran_good: for Gran
    - in femi: for Femi

**It can cost a guest instead.** Give Party one picture, and list only gran_weak in album.csv. Without the minimum, the album is gran_weak and femi, and every request is met. With it, the album is gran_weak and gran_good, and "Femi isn't in the album", though his frame has four stars.

### For the owner to decide
Each of these follows README.md, NOTES.md or a ticket, but could hurt. I saw each one happen.
1. **A minimum can take a requested guest out of an approved album.** The earlier pictures are Gran's only frame (2 stars) and one of nobody (2.5), and their chapter shrinks to one place. Without a minimum, Gran's stays. With `--min-stars 3` the other stays, though it's below the minimum too, and Gran is reported missing. Should a weak earlier picture be preferred when it's the only way to show a guest?
2. **Two approved pictures can go where one would do.** A full chapter has to take in Al and Bo. Al gets his best frame, which shows him alone, and then Bo gets one that shows them both. Should group shots also be preferred when they spare an earlier picture?
3. **A rejected moment can come back in the second revision.** Reject kiss1, revise and save, then reject its replacement and revise again. In comes kiss2, shot a second after kiss1, though the plan still rejects kiss1.
4. **A guest can be reported missing when there's an album that shows everyone,** as in README.md's example of Al, Bo and Cy. A revision with nothing changed sometimes gets such a guest in, by dropping an approved picture (2 of the random weddings).
5. **A tag can be missed for a difference that's hard to see:** a curly apostrophe, two spaces or a no-break space inside a name, or a direction mark. The report then says that no frame has that tag.
6. **A picture can be printed under a rejected frame's id,** if its own id differs only by a direction mark.
7. **The list of changes can be lost.** With `--revise album.csv --save album.csv`, the earlier album is replaced before the report is printed. If printing fails, the exit code is 3, but a second run says `0 out, 0 in`.
8. **Piped frames can be saved over.** `cat frames.csv | album /dev/stdin plan.json --save frames.csv` replaces the frames with the album, since the program can't tell where a pipe's text came from.
