# Reviews

## 2027-01-08, at 83d8030
I found one bug, which needs `--revise` and `--min-stars` together.

### What I tried
All of it was on the built program.
- 5,600 random weddings of up to 500 frames, each made and then revised three times, with changing limits, guests, favorites, rejections, star weights and minimums. A separate double-precision replay agreed with every turn, gain, change, unmet request and saved file, and the alternates kept their rules.
- Odd but allowed ids, names, times, ratings, colors, line endings, plans and options, through both readers, and odd ids saved and read back.
- Files cut short, reached through links or replaced while in use, four saves at once, a full disk, and the program piped into itself.
- Up to 100,000 frames, 5,000 chapters, 3,000 guests and 20,000 colors, and all duplicates or all favorites. One core and four gave the same albums. All took under 5 s but one that no studio would have: 1,500 requested guests in one chapter of 60,000 frames, with `--alternates 1000`, took 42 s.

### Bug: an approved picture is lost to a second frame of a guest who's in the album anyway
frames.csv:

    id,time,rating,guests,colors
    gran_weak,2026-06-20 14:10:00,2,Gran,808080
    dance,2026-06-20 20:00:00,5,,102030
    gran_good,2026-06-20 20:30:00,4,Gran,a0b0c0
    femi,2026-06-20 21:00:00,4,Femi,c04020

plan.json:

    {"chapters": [{"name": "Ceremony", "starts": "2026-06-20 14:00:00", "pictures": 1},
                  {"name": "Party", "starts": "2026-06-20 19:00:00", "pictures": 2}],
     "guests": ["Gran", "Femi"]}

album.csv has the three lines `id`, `gran_weak` and `dance`. Run:

    album frames.csv plan.json --revise album.csv --min-stars 3

**The right answer** is gran_weak, dance and femi, with `Changes: 2 kept, 0 out, 1 in`. Gran isn't missing, since gran_weak has room and stays, and rule 7 only gives up a picture for a missing guest. NOTES.md's second open question says so of this very case: a guest who's only in a weak earlier picture doesn't get a better frame at the cost of another earlier picture, so long as the weak one has room to stay. The program gives this answer without `--min-stars`, or if the plan lists Femi before Gran.

**The program** keeps gran_weak, adds a second picture of Gran, drops the five-star dance and exits with 0. With `--save`, the saved album loses it too.

    Changes: 1 kept, 1 out, 2 in
    - out dance: no room in Party
    - in gran_good: for Gran
    - in femi: for Femi

**It can cost a guest instead.** Give Party one picture, and list only gran_weak in album.csv. Without the minimum, the album is gran_weak and femi, and every request is met. With it, the album is gran_weak and gran_good, and "Femi isn't in the album", though his frame has four stars.

### For the owner to decide
Each of these follows README.md, NOTES.md or a ticket, but could hurt. I saw each one happen.
1. **A minimum can take a requested guest out of an approved album.** The earlier pictures are Gran's only frame (2 stars) and one of nobody (2.5), and their chapter shrinks to one place. Without a minimum, Gran's stays. With `--min-stars 3` the other stays, though it's below the minimum too, and Gran is reported missing. Should a weak earlier picture be preferred when it's the only way to show a guest?
2. **Two approved pictures can go where one would do.** A full chapter has to take in Al and Bo. Al gets his best frame, which shows him alone, and then Bo gets one that shows them both. Should group shots also be preferred when they spare an earlier picture?
3. **A rejected moment can come back in the second revision.** Reject kiss1, revise and save, then reject its replacement and revise again. In comes kiss2, shot a second after kiss1, though the plan still rejects kiss1.
4. **A guest can be reported missing when there's an album that shows everyone,** as in README.md's example of Al, Bo and Cy. A revision with nothing changed sometimes gets such a guest in, by dropping an approved picture (2 of the random weddings).
5. **A tag can be missed for a difference that's hard to see:** a curly apostrophe, two spaces or a no-break space inside a name, or a direction mark. The report then says that no frame has that tag.
6. **A picture can be printed under a rejected frame's id,** if its own id differs only by a direction mark.
7. **The list of changes can be lost.** With `--revise album.csv --save album.csv`, the earlier album is replaced before the report is printed. If printing fails, the exit code is 3, but a second run says `0 out, 0 in`.
8. **Piped frames can be saved over.** `cat frames.csv | album /dev/stdin plan.json --save frames.csv` replaces the frames with the album, since the program can't tell where a pipe's text came from.

## 2027-01-08, second review, at d01b7a0
I found one bug. It does the same harm as the one above, but with no spare place. The code hasn't changed since that review.

### What I tried
All of it was on the built program, where the first review didn't look.
- 60,000 tiny random weddings, each made and then revised twice. I didn't replay the documented steps, but looked for harm: an approved picture or a guest lost, a revision that doesn't settle, and a picture short of alternates while a frame could stand in. That led to item 10. The bug and the other items came from cases that I made by hand.
- Gains and free choices against a separate double-precision replay: weddings of 12,000 and 60,000 frames and their revisions, 6,000 guests, 25,000 colors, time-lapses, clusters of duplicates, and albums of up to 12,000 pictures. The worst error was 0.02%. The runs with many guests and colors were as close under valgrind, which has no AVX-512.
- Lone CRs, stray quotes, padded and repeated column names, repeated JSON names, the years 0 and 9999, huge limits, and odd spellings of `--min-stars`. A file and a pipe always agreed.
- Saving to odd names, a named pipe and the printout's own file, saving with the output closed, and giving all three inputs as pipes.
- On 60,000 frames: all 150 guests requested, `--alternates 100000`, most frames rejected, and the frames file as the earlier album. Each took under a second. An album of all 8,025 five-star or favorite frames took 15 s and 1.3 GB.

### Bug: one new guest costs two approved pictures, and the second goes for a guest who's in the album anyway
frames.csv:

    id,time,rating,guests,colors
    gran_weak,2026-06-20 14:10:00,2,Gran,808080
    vows,2026-06-20 14:30:00,4.5,Ana;Ben,e0d0c0
    vows_femi,2026-06-20 14:30:02,4,Ana;Ben;Femi,e0d0c0
    dance,2026-06-20 20:00:00,5,,102030
    gran_good,2026-06-20 20:30:00,4,Gran,a0b0c0

plan.json:

    {"chapters": [{"name": "Ceremony", "starts": "2026-06-20 14:00:00", "pictures": 2},
                  {"name": "Party", "starts": "2026-06-20 19:00:00", "pictures": 1}],
     "guests": ["Femi", "Gran"]}

album.csv has the four lines `id`, `gran_weak`, `vows` and `dance`, which is the album that the program makes when no guests are requested. Run:

    album frames.csv plan.json --revise album.csv --min-stars 3

**The right answer** is gran_weak, vows_femi and dance, with `Changes: 2 kept, 1 out, 1 in`. Femi needs one of Ceremony's places, and gran_weak keeps the other. So Gran isn't missing, and rule 7 only gives up a picture for a missing guest. The program gives this answer without `--min-stars`, or if the plan lists Gran before Femi, or doesn't ask for Gran at all.

**The program** keeps gran_weak too, but also drops the five-star dance for a second picture of Gran, and exits with 0. With `--save`, the saved album loses it too.

    Changes: 1 kept, 2 out, 2 in
    - out vows: no room in Ceremony
    - in vows_femi: for Femi
    - out dance: no room in Party
    - in gran_good: for Gran

NOTES.md disagrees with itself here. Its other rules allow this, since Ceremony no longer has room for *all* of its earlier pictures. Rule 7 doesn't, and nor does the second open question, which says that a guest gets no such frame "so long as the weak one has room to stay".

### For the owner to decide
These go on from the list above. Each follows the documents or could fairly be wanted, but could hurt. I saw each one happen.

9. **Preferring group shots can leave a guest out, under a minimum.** Gran and Pop are in a weak earlier picture that stays, and Party has one free place. Its frames show Al and Bo (5 stars), Al, Gran and Pop (4), Bo (3), and Gran and Pop (3). The plan asks for Al, Bo, Gran and Pop. Without a minimum, the first frame goes in and every request is met. With `--min-stars 3` the second does, and Bo is reported missing for "no room". NOTES.md names this gap. Should guests who are in a picture that stays count as shown?
10. **One new guest can push two requested guests out, under a minimum.** Ceremony's one picture is Gran and Pop's only frame (2 stars), and Party's shows nobody. The plan adds Femi, who has a five-star frame in Ceremony and a four-star one in Party. Without a minimum, he goes in Party and every request is met. With `--min-stars 3` he goes in Ceremony, and both are reported missing. It's item 1's question, but no chapter has to shrink.
11. **An alternate can repeat another picture.** Take three frames of the kiss, a second apart, and one of the rings, for two places. The rings are offered the third kiss, with nothing to tell it from a true lookalike, so swapping it in puts the kiss in twice. Should such a picture get no alternate?
12. **Two names can count as one guest.** Anna Weiß and Anna Weiss do, though README.md's limits don't mention ß. With Anna Weiß requested, an album that only shows Anna Weiss says "Every request was met".
13. **A camera whose clock is ahead goes unnoticed.** A frame dated a year late joins the last chapter, and the table shows only its time of day. A frame from before the first chapter is refused for just this reason.
14. **Two stray quotes can hide frames.** If a cell of an ignored column begins with `"`, and that column's cell in a later row ends with one, as in `5"`, the frames after the first row and up to that one are lost. That's valid CSV, so only the heading's count shows it.
15. **The printout can be lost without an error.** `--save out.txt >> out.txt` leaves just the saved album in the file, and the exit code isn't 3.
