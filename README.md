# An Album Without Repeats

`album` chooses a varied wedding album from thousands of frames, weighing each frame's rating against how much it resembles those already chosen. It prints the album in time order, with alternates for each picture and any requests that it couldn't meet.

    stet build -o tmp/album
    tmp/album demo/frames.csv demo/plan.json

```text
10 pictures from 160 frames

chapter        time      frame     stars  turn  novelty   gain  note      alternates
Getting ready  13:04:33  IMG_0010    4.5     7      96%  21.81            IMG_0007, IMG_0008
Getting ready  13:31:26  IMG_0019    5.0     3      99%  31.66            IMG_0024, IMG_0022
Ceremony       14:02:09  IMG_0028    4.5     8      91%  20.54            IMG_0025, IMG_0027
Ceremony       14:33:57  IMG_0053    3.0    10      94%   7.55            IMG_0052, IMG_0051
Ceremony       14:36:56  IMG_0072    4.0     9      93%  14.85            IMG_0069, IMG_0070
Portraits      16:03:23  IMG_0086    5.0     5      96%  30.82            IMG_0084, IMG_0083
Portraits      16:24:10  IMG_0100    3.0     1     100%   8.00  favorite  IMG_0101, IMG_0102
Party          17:52:55  IMG_0107    5.0     6      94%  30.03            IMG_0105, IMG_0111
Party          20:18:25  IMG_0144    2.5     2      99%   5.61            IMG_0147, IMG_0145
Party          22:19:13  IMG_0157    5.0     4      98%  31.26            IMG_0158, IMG_0160

Unmet requests:
- Send-off is 1 short of 1: it has 0 frames
- Aunt Hana isn't in the album: no frame has that tag
```

`turn` is the order in which the pictures were chosen, and `novelty` and `gain` are what each added at its turn.

- `--alternates N` lists up to N alternates for each picture (2 by default).
- `--star-weight N`, from 1 to 1000, is what a star multiplies a gain by (2 by default). Raise it for quality, or lower it for variety.
- `--min-stars N`, from 0 (the default) to 5, keeps the program from choosing a frame that's rated below N, or offering it as an alternate. Favorites and earlier pictures stay whatever their rating.
- `--save FILE` also writes the album as CSV, with the columns `id` and `chapter`. It does so even with unmet requests, but never on bad input. FILE is replaced whole or left untouched, and can't be the frames or the plan. A pipe's source can't be known, so when the frames or the plan come from a pipe, an ordinary file is only replaced if it's empty or its first line is `id,chapter`, as in a saved album. Any other is bad input.
- `--revise FILE` starts from the pictures that FILE lists, and prints what changed. Both options may name one file.

The exit code is 0 if every request was met, 1 if the album has unmet requests, 2 for bad input and 3 if output was lost. An album that can't be saved is still printed, and the code is 3.

## Input
**The frames** are a CSV file in UTF-8, like [demo/frames.csv](demo/frames.csv). Rows and columns may be in any order. Spaces and tabs around a cell's text are ignored, and so are other columns, but no two columns may have the same name.

| Column | Holds |
|-|-|
| id | A name that no other frame has |
| time | The camera's clock, such as `2026-06-20 14:03:22` or `2026-06-20T14:03:22.250`, with no time zone |
| rating | 0 to 5 stars, which may have a fraction |
| guests | Names with `;` between them, or nothing |
| colors | Hex colors with spaces between them, such as the average of each quarter of the frame. Every frame needs the same number |

**The plan** is a JSON file like [demo/plan.json](demo/plan.json). It has `chapters`, in time order, each of which lasts until the next one starts. It may list the ids of `favorites` and `rejections`, and the `guests` who should be seen at least once.

**The earlier album,** for `--revise`, is read like the frames' CSV, but needs only an `id` column, and may list no pictures. An id that names no frame, or appears twice, is refused. Chapters come from today's plan, whatever the file says.

## How it chooses
The favorites go in first, then a frame for each requested guest who's still missing. After that, each turn takes the frame with the highest gain, from the chapters that have room.

Frames that enter for guests, free choices and alternates come from the *usable* frames, which are neither rejected nor below the minimum. That goes by the rating as given, so 3.29 is below 3.3, though it's printed as 3.3. A chapter that runs out of them stays short, and a guest who has none may go missing. Both are unmet requests:

    - Ceremony is 2 short of 5: it has 6 frames, with 2 rejected and 1 below the minimum
    - Gran isn't in the album: every frame with that tag is rejected or below the minimum

A frame's gain is worked out like this:

    gain       = star weight ^ rating × novelty
    novelty    = det(S of the chosen frames and this one) / det(S of the chosen frames)
    similarity = 0.45 / (1 + (seconds apart / 30)²)
               + 0.33 / (1 + (RMS difference of the color channels / 24)²)
               + 0.20 × (guests in both + 1) / (guests in either + 1)

S is the table of similarities, with 1 on its diagonal. SIMD code builds its entries and updates the novelties, 16 frames at a time. A choice can only lower a gain, so a frame is only updated while it might still be the best, which gives the same album as updating them all. **Each gain is within 0.1%** of what these formulas give in double precision, before it's rounded to two places for printing.

A picture's alternates come from its chapter. Take the picture of a frame's chapter that it's most similar to, the earliest on a tie. If their similarity is 0.8 or more, the frame is a *retake* of that picture, and is offered for no other. So a picture may get fewer alternates than were asked for, or none. Similarities are compared in single precision, and one within 0.1% of 0.8 may go either way.

To try an invented wedding at full size:

    python3 demo/invent_wedding.py tmp/wedding 4000 80
    tmp/album tmp/wedding/frames.csv tmp/wedding/plan.json

## Revising an album
Save the album that the couple will see. When they come back, put their changes in the plan, and revise it:

    tmp/album frames.csv plan.json --save album.csv
    tmp/album frames.csv plan.json --revise album.csv --save album.csv

A revision chooses in this order, with turns numbered afresh:
1. The favorites.
2. From here on, earlier pictures that are now rejected count in every novelty as though they'd been chosen, so other takes of those moments gain little. They take no turn and no place, and show no guest.
3. Requested guests who are still missing: first by earlier pictures, then in chapters that have more places left than earlier pictures waiting, and then by any usable frame. Group shots are preferred to guests' best frames if that gets more guests in, or gets just as many in and keeps more earlier pictures.
4. The other earlier pictures that aren't rejected, highest gain first, where their chapters have room.
5. Free choices.

`--min-stars` only keeps frames from entering. An earlier picture that's below it counts like any other in steps 3 and 4, so reject it to take it out.

After the table come the changes, in time order. A picture leaves as `rejected` or with `no room in CHAPTER`, and enters as `favorite`, `for GUEST` or `fills a place`. A change isn't an unmet request.

    Changes: 3 kept, 1 out, 1 in
    - out kiss1: rejected
    - in aisle: fills a place

Only the rejections that the earlier album lists count in step 2. A saved revision no longer lists them, so another take of such a moment may fill a place that opens in a later revision. It may also be offered as an alternate.

## Limits
- **Placing guests.** A guest never breaks a chapter's limit. Guests are placed greedily and never moved, so when places are scarce, one may be reported missing though some other album would show everyone. Take three chapters of one picture each, with Al in the first two, and Bo and Cy apart in the first and the last. If Al's best frame is in the first, Cy is left out. Making a frame of Cy a favorite gets Cy in. In the same way, a revision may not spare the most earlier pictures possible.
- **Matching names.** Only case, spaces at the ends and how an accent is encoded are overlooked. So O'Neil isn't O’Neil, and since I is paired with i, the Turkish IŞIK isn't Işık. Such a guest is reported as having no tag, as is a requested name that's blank or has a `;`.
- **Ids that can be misread.** Any id that isn't blank is taken. The table leaves out invisible direction marks, and puts `, ` between alternates, so an id that has either can look like another frame's, even a rejected one's.
- **Names with ß.** In a name, ß and ss count as the same. So a picture of Anna Weiss meets a request for Anna Weiß.
- **A camera whose date is ahead.** The last chapter has no end, so such a camera goes unnoticed. Its frames join that chapter, and the table shows only their time of day.
- **Stray quotes.** Two stray quotes in the frames can hide the rows between them, since that's valid CSV for one long cell. Only the count of frames in the printout's heading shows it.
- **A failed printout.** The album is saved before it's printed, so a failed printout can lose the list of changes. If the earlier album was saved over, a second run finds nothing changed.
- **Saving over the printout.** Saving to the file that the printout is sent to, as in `--save out.txt > out.txt`, loses the printout with no error.

## Speed
These are for whole runs on four shared cores of a Xeon with AVX-512, where times vary with the machine's load.

| Pictures | Frames | Time | Memory |
|-|-|-|-|
| 80 | 4,000 | 3 to 4 ms | 5 MB |
| 200 | 12,000 | 6 to 11 ms | 8 MB |
| 800 | 60,000 | 50 to 90 ms | 38 MB |
| 1,000 | 100,000 | 170 ms | 75 MB |

Time grows with pictures² × the frames that are rated well enough to compete, so it's two or more times longer if all are rated alike, or with `--star-weight 1`. Memory can reach 4 bytes × pictures × frames. A revision takes about as long as a first album, or less. But each rejected earlier picture costs as much as one more picture, so rejecting all 800 takes three times as long. And if a guest pushes out an earlier picture, the guests are placed a second time, to try group shots. `STET_CORES=1` keeps it to one core. The frames are read by slower code, which takes about four times as long in all, if they come from a pipe, or have a quote or a line break inside a cell, or a rating with a sign or an exponent. To time a season of 100 weddings and an enlarged one:

    python3 bench/invent_season.py tmp/season
    time PROGRAM=tmp/album sh bench/season.sh tmp/season > /dev/null

## What's proved, and what's tested
The proofs hold for every run that finishes, whatever the vector code computes and whichever frames the fast search proposes. They don't cover reading the CSV cells or putting the printed page together, so a slip in either could still show a wrong album. `stet prove --list-claims` lists them.

**Proved of the album** (src/album.stet):
- Every favorite is a picture.
- No picture or alternate has a rejected id.
- No alternate is rated below the minimum, and a picture only is if it's a favorite or an earlier picture.
- The pictures are in time order, and no frame appears twice among the pictures and alternates.
- A chapter only falls short if all of its usable frames and unrejected earlier pictures are in the album. It only goes over if it has nothing but favorites. It's reported as short or over exactly when it is, with true counts.
- A requested guest is in a picture, or is reported missing with a true reason. "No room" means that favorites and pictures of requested guests fill every chapter that has a usable frame of them.
- An alternate comes from its picture's chapter, and swapping in any one loses no requested guest.
- An earlier picture that isn't rejected never loses its place to a free choice. It only leaves if its chapter is filled by favorites, other earlier pictures and frames chosen for requested guests.
- No frame enters for a guest who's in an earlier picture that stays, whatever its rating.
- A revision's changes and their three counts are exactly the difference between the two albums. Each change is listed once, in time order, with a true reason.

**It isn't proved that a guest's frame was needed,** only that its guest is in no picture from an earlier turn and, if the frame enters, in no earlier picture that stays. So a frame may push out an earlier picture, or leave "no room" for somebody else, though a frame that enters later shows its guest too.

**Proved of reading, printing and saving:**
- The fast reader gives one frame for each line after the first that isn't blank, if the file doesn't change meanwhile (src/loader.stet).
- Putting the frames in order loses, adds and changes none of them (src/catalog.stet).
- The plan has just the favorites, rejections and chapters that its JSON lists, and every guest that it lists (src/plan.stet). That plan, the earlier ids that were read and the minimum reach the album unchanged (src/main.stet).
- The frames and the plan are accepted together exactly when the ids all differ, every favorite and rejection names a frame, none is both, and no frame is from before the first chapter. For a revision, each earlier id also has to name a frame, and be listed once. Each frame is then in the chapter that its time falls in (src/wedding.stet).
- A row is made for each picture, in order, with its own chapter and id, and it's marked as a favorite exactly when it is one. A line is made for each change and each unmet request (src/report.stet).
- Once an album is made, the exit code is 3 if printing or saving fails. Otherwise it's 1 if a request is unmet, and 0 if none is (src/main.stet).
- The saved text is CSV with the line `id,chapter`, and then just each picture's id and chapter, in order (src/album_file.stet). Nothing is saved on bad input (src/main.stet).

**Only tested:**
- That each free choice adds the most, and the 0.1% tolerance. Small weddings are compared with plain determinants, and to the bit with a plain version that updates every frame at every turn. The built program is compared with a double-precision replay of up to 4,000 frames, and with the exact gains for 4,000 duplicates. Both kinds of test include ties, frames all rated alike, star weights of 1 and 1000, a minimum rating, and more than 86 colors.
- That the number of cores doesn't change the album, and that the slow search, which takes over if the fast one proposes a frame that can't be added or overlooks an empty place, is never needed.
- Which frame a guest is given, when group shots are preferred, and how many alternates a picture gets and in what order.
- That a retake of one picture is never offered for another, which is checked against double-precision similarities.
- In a revision: that guests are placed so as to spare earlier pictures, which of those stay when not all can, that a minimum only keeps weak frames from entering, and how the rejected ones lower the gains. Revisions are compared with the same plain versions and replay.
- Reading the frames: what each cell means, which spellings count as one guest, that the slower reader misses no row, and that the album is made from the frames that were read. The two readers are compared on an awkward file, split at every byte and with every one-byte change, and on generated files.
- That `--revise` reads a saved album back as its pictures, which is tried on awkward ids and generated ones.
- That a saved file is whole or untouched, which is tried with a simulated kill, power loss and failing disk.
- That `--save` recognizes the frames, the plan, a pipe and a saved album. It's proved to make those checks before every save.
- That the rows and lines all reach the printed page, and how they're worded: times, alternates' ids, the other columns and sums such as "2 short of 3". Invented weddings are run from their files to the printed page, and compared word for word with the plain version.
- That bad input gives exit code 2, and what its message says.
- That the program finishes and doesn't crash. Indexes and sums are checked as it runs, so a slip could still stop it with no album.
