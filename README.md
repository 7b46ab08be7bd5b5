# An Album Without Repeats

A wedding studio shoots thousands of frames and delivers about eighty, and the highest rated ones often show the same moment. `album` is a command that chooses a varied album, by weighing each frame's rating against how much it resembles those already chosen. The couple's favorites always go in, and their rejections never do.

## Making an album
The command takes a CSV file that lists the frames, and a JSON plan with the album's chapters and the couple's requests. To build it and try the demo, run this at the top of the project:

    stet build -o tmp/album
    tmp/album demo/frames.csv demo/plan.json

It prints the album in time order, and then any requests that it couldn't meet. The demo's plan has two of those on purpose, so each run with it exits with 1.

```text
10 pictures from 160 frames

chapter        time      frame     stars  turn  novelty   gain  note      alternates
Getting ready  13:04:33  IMG_0010    4.5     7      96%  21.81            IMG_0007, IMG_0008
Getting ready  13:31:26  IMG_0019    5.0     3      99%  31.66            IMG_0024, IMG_0022
Ceremony       14:02:09  IMG_0028    4.5     8      91%  20.54            IMG_0025, IMG_0027
Ceremony       14:33:57  IMG_0053    3.0    10      94%   7.55            IMG_0052, IMG_0051
Ceremony       14:36:56  IMG_0072    4.0     9      93%  14.85            IMG_0069, IMG_0070
Portraits      16:03:23  IMG_0086    5.0     5      96%  30.82            IMG_0084, IMG_0083
Portraits      16:24:10  IMG_0100    3.0     1     100%   8.00  favorite  IMG_0101, IMG_0102
Party          17:52:55  IMG_0107    5.0     6      94%  30.03            IMG_0105, IMG_0111
Party          20:18:25  IMG_0144    2.5     2      99%   5.61            IMG_0147, IMG_0145
Party          22:19:13  IMG_0157    5.0     4      98%  31.26            IMG_0158, IMG_0160

Unmet requests:
- Send-off is 1 short of 1: it has 0 frames
- Aunt Hana isn't in the album: no frame has that tag
```

A frame that's in the album is called a *picture*, and its *alternates* are frames that could take its place. `turn` is the order in which the pictures were chosen. `novelty` is how much of a picture was new at its turn, and `gain` is that novelty weighted by its rating.

## Saving and revising it
Save the album that the couple will see:

    tmp/album demo/frames.csv demo/plan.json --save tmp/album.csv

When they come back, put their changes in the plan. In [demo/second_plan.json](demo/second_plan.json), they've rejected IMG_0053 and made IMG_0084 a favorite. Then revise the saved album, and save it again:

    tmp/album demo/frames.csv demo/second_plan.json --revise tmp/album.csv --save tmp/album.csv

The pictures of the saved album, called the *earlier pictures*, stay unless they're now rejected or have no room. The changes are listed below the table.

```text
10 pictures from 160 frames

chapter        time      frame     stars  turn  novelty   gain  note      alternates
Getting ready  13:04:33  IMG_0010    4.5     7      96%  21.80            IMG_0007, IMG_0008
Getting ready  13:31:26  IMG_0019    5.0     4      97%  31.08            IMG_0024, IMG_0022
Ceremony       14:02:09  IMG_0028    4.5     8      90%  20.38            IMG_0025, IMG_0027
Ceremony       14:08:59  IMG_0037    3.0    10      94%   7.48            IMG_0033, IMG_0039
Ceremony       14:36:56  IMG_0072    4.0     9      92%  14.76            IMG_0069, IMG_0070
Portraits      16:03:22  IMG_0084    5.0     1     100%  32.00  favorite  IMG_0086, IMG_0083
Portraits      16:24:10  IMG_0100    3.0     2      98%   7.83  favorite  IMG_0101, IMG_0102
Party          17:52:55  IMG_0107    5.0     6      93%  29.77            IMG_0105, IMG_0111
Party          20:18:25  IMG_0144    2.5     3      99%   5.59            IMG_0147, IMG_0145
Party          22:19:13  IMG_0157    5.0     5      97%  30.97            IMG_0158, IMG_0160

Changes: 8 kept, 2 out, 2 in
- in IMG_0037: fills a place
- out IMG_0053: rejected
- in IMG_0084: favorite
- out IMG_0086: no room in Portraits

Unmet requests:
- Send-off is 1 short of 1: it has 0 frames
- Aunt Hana isn't in the album: no frame has that tag
```

To try an invented wedding at full size, with 80 pictures from 4,000 frames, run this:

    python3 demo/invent_wedding.py tmp/wedding 4000 80
    tmp/album tmp/wedding/frames.csv tmp/wedding/plan.json

## Options and exit codes
- `--alternates N` lists up to N alternates for each picture (2 by default).
- `--star-weight N`, from 1 to 1000, is what a star multiplies a gain by (2 by default). Raise it for quality, or lower it for variety.
- `--min-stars N`, from 0 (the default) to 5, keeps the program from choosing a frame that's rated below N, or offering it as an alternate. Favorites and earlier pictures stay whatever their rating.
- `--save FILE` also writes the album as CSV, with the columns `id` and `chapter`. It does so even with unmet requests, but never on bad input. FILE is replaced whole or left untouched, and can't be the frames or the plan. A pipe's source can't be known, so when the frames or the plan come from a pipe, an ordinary file is only replaced if it's empty or its first line is `id,chapter`, as in a saved album. Any other is bad input.
- `--revise FILE` starts from the pictures that FILE lists, and prints what changed. Both options may name one file.

The exit code is 0 if every request was met, 1 if the album has unmet requests, 2 for bad input and 3 if output was lost. An album that can't be saved is still printed, and the code is 3.

## Input
**The frames** are a CSV file in UTF-8, like [demo/frames.csv](demo/frames.csv). Rows and columns may be in any order. Spaces and tabs around a cell's text are ignored, and so are other columns, but no two columns may have the same name.

| Column | Holds |
|-|-|
| id | A name that no other frame has |
| time | The camera's clock, such as `2026-06-20 14:03:22` or `2026-06-20T14:03:22.250`, with no time zone |
| rating | 0 to 5 stars, which may have a fraction |
| guests | Names with `;` between them, or nothing |
| colors | Hex colors with spaces between them, such as the average of each quarter of the frame. Every frame needs the same number |

**The plan** is a JSON file like [demo/plan.json](demo/plan.json). It has `chapters`, in time order, each of which lasts until the next one starts. It may list the ids of `favorites` and `rejections`, and the `guests` who should be seen at least once.

**The earlier album,** for `--revise`, is read like the frames' CSV, but needs only an `id` column, and may list no pictures. An id that names no frame, or appears twice, is refused. Chapters come from today's plan, whatever the file says.

## How it chooses
The favorites go in first. If a chapter has more of them than its limit, they all go in, it gets nothing else, and the excess is reported. Next, each requested guest who's still missing gets their best frame. Group shots are used instead if that gets more of the guests in. The rest are *free choices*: each turn takes the frame with the highest gain, from the chapters that have room.

Frames that enter for guests, free choices and alternates come from the *usable* frames, which are neither rejected nor below the minimum that `--min-stars` sets. That goes by the rating as given, so 3.29 is below 3.3, though it's printed as 3.3. A chapter that runs out of them stays short, and a guest who has none may go missing. Both are unmet requests:

    - Ceremony is 2 short of 5: it has 6 frames, with 2 rejected and 1 below the minimum
    - Gran isn't in the album: every frame with that tag is rejected or below the minimum

A frame's gain is worked out like this:

    gain       = star weight ^ rating × novelty
    novelty    = det(S of the chosen frames and this one) / det(S of the chosen frames)
    similarity = 0.45 / (1 + (seconds apart / 30)²)
               + 0.33 / (1 + (RMS difference of the color channels / 24)²)
               + 0.20 × (guests in both + 1) / (guests in either + 1)

S is the table of similarities, with 1 on its diagonal. SIMD code builds its entries and updates the novelties, 16 frames at a time. A choice can only lower a gain, so a frame is only updated while it might still be the best, which gives the same album as updating them all. **Each gain is within 0.1%** of what these formulas give in double precision, before it's rounded to two places for printing.

### Alternates
A picture's alternates are usable frames of its chapter that aren't in the album, and no frame is offered twice. If it's the only picture of a requested guest, its alternates have to show that guest too.

A frame is a *lookalike* of the picture in its chapter that it's most similar to, the earliest on a tie. If their similarity is 0.8 or more, it's also a *retake* of that picture, and is offered for no other. Similarities are compared in single precision, and one within 0.1% of 0.8 may go either way.

Alternates are dealt in rounds, and a picture gets at most one in each. A round has two steps, in each of which the pictures go in time order:
1. Each picture gets the best lookalike that it has left, going by `star weight ^ rating × similarity⁴`.
2. Each picture that got none gets the frame that would add the most to the album, of those left in its chapter that aren't retakes.

So a picture may get fewer alternates than were asked for, or none.

### Revisions
A revision chooses in this order, with turns numbered afresh:
1. The favorites.
2. From here on, earlier pictures that are now rejected count in every novelty as though they'd been chosen, so other takes of those moments gain little. They take no turn and no place, and show no guest.
3. Requested guests who are still missing: first by earlier pictures, then in chapters that have more places left than earlier pictures waiting, and then by any usable frame. Group shots are preferred to guests' best frames if that gets more guests in, or gets just as many in and keeps more earlier pictures.
4. The other earlier pictures that aren't rejected, highest gain first, where their chapters have room.
5. Free choices.

`--min-stars` only keeps frames from entering. An earlier picture that's below it counts like any other in steps 3 and 4, so reject it to take it out.

After the table come the changes, in time order. A picture leaves as `rejected` or with `no room in CHAPTER`, and enters as `favorite`, `for GUEST` or `fills a place`. A change isn't an unmet request.

Only the rejections that the earlier album lists count in step 2. A saved revision no longer lists them, so another take of such a moment may fill a place that opens in a later revision. It may also be offered as an alternate.

## Limits
- **Placing guests.** A guest never breaks a chapter's limit. Guests are placed greedily and never moved, so when places are scarce, one may be reported missing though some other album would show everyone. Take three chapters of one picture each, with Al in the first two, and Bo and Cy apart in the first and the last. If Al's best frame is in the first, Cy is left out. Making a frame of Cy a favorite gets Cy in. In the same way, a revision may not spare the most earlier pictures possible.
- **Matching names.** Only case, spaces at the ends and how an accent is encoded are overlooked. So O'Neil isn't O’Neil, and since I is paired with i, the Turkish IŞIK isn't Işık. Such a guest is reported as having no tag, as is a requested name that's blank or has a `;`.
- **Ids that can be misread.** Any id that isn't blank is taken. The table leaves out invisible direction marks, and puts `, ` between alternates, so an id that has either can look like another frame's, even a rejected one's.
- **Names with ß.** In a name, ß and ss count as the same. So a picture of Anna Weiss meets a request for Anna Weiß.
- **A camera whose date is ahead.** The last chapter has no end, so such a camera goes unnoticed. Its frames join that chapter, and the table shows only their time of day.
- **Stray quotes.** Two stray quotes in the frames can hide the rows between them, since that's valid CSV for one long cell. Only the count of frames in the printout's heading shows it.
- **A failed printout.** The album is saved before it's printed, so a failed printout can lose the list of changes. If the earlier album was saved over, a second run finds nothing changed.
- **Saving over the printout.** Saving to the file that the printout is sent to, as in `--save out.txt > out.txt`, loses the printout with no error.

## Speed
These are for whole runs on four shared cores of a Xeon with AVX-512, where times vary with the machine's load.

| Pictures | Frames | Time | Memory |
|-|-|-|-|
| 80 | 4,000 | 3 to 4 ms | 5 MB |
| 200 | 12,000 | 6 to 11 ms | 8 MB |
| 800 | 60,000 | 50 to 90 ms | 38 MB |
| 1,000 | 100,000 | 170 ms | 75 MB |

Time grows with pictures² × the frames that are rated well enough to compete, so it's two or more times longer if all are rated alike, or with `--star-weight 1`. Memory can reach 4 bytes × pictures × frames. A revision takes about as long as a first album, or less. But each rejected earlier picture costs as much as one more picture, so rejecting all 800 takes three times as long. And if a guest pushes out an earlier picture, the guests are placed a second time, to try group shots. `STET_CORES=1` keeps it to one core. The frames are read by slower code, which takes about four times as long in all, if they come from a pipe, or have a quote or a line break inside a cell, or a rating with a sign or an exponent. To time a season of 100 weddings and an enlarged one, run this:

    python3 bench/invent_season.py tmp/season
    time PROGRAM=tmp/album sh bench/season.sh tmp/season > /dev/null

## What's proved, and what's tested
The proofs hold for every run that finishes, whatever the vector code computes and whichever frames the fast search proposes. They don't cover reading the CSV cells or putting the printed page together, so a slip in either could still show a wrong album. `stet prove --list-claims` lists them.

**These things are proved of the album** (src/album.stet):
- Every favorite is a picture.
- No picture or alternate has a rejected id.
- No alternate is rated below the minimum, and a picture only is if it's a favorite or an earlier picture.
- The pictures are in time order, and no frame appears twice among the pictures and alternates.
- A chapter only falls short if all of its usable frames and unrejected earlier pictures are in the album. It only goes over if it has nothing but favorites. It's reported as short or over exactly when it is, with true counts.
- A requested guest is in a picture, or is reported missing with a true reason. "No room" means that favorites and pictures of requested guests fill every chapter that has a usable frame of them.
- An alternate comes from its picture's chapter, and swapping in any one loses no requested guest.
- An earlier picture that isn't rejected never loses its place to a free choice. It only leaves if its chapter is filled by favorites, other earlier pictures and frames chosen for requested guests.
- No frame enters for a guest who's in an earlier picture that stays, whatever its rating.
- A revision's changes and their three counts are exactly the difference between the two albums. Each change is listed once, in time order, with a true reason.

**It isn't proved that a guest's frame was needed,** only that its guest is in no picture from an earlier turn and, if the frame enters, in no earlier picture that stays. So a frame may push out an earlier picture, or leave "no room" for somebody else, though a frame that enters later shows its guest too.

**These things are proved of reading, printing and saving:**
- The fast reader gives one frame for each line after the first that isn't blank, if the file doesn't change meanwhile (src/loader.stet).
- Putting the frames in order loses, adds and changes none of them (src/catalog.stet).
- The plan has just the favorites, rejections and chapters that its JSON lists, and every guest that it lists (src/plan.stet). That plan, the earlier ids that were read and the minimum reach the album unchanged (src/main.stet).
- The frames and the plan are accepted together exactly when the ids all differ, every favorite and rejection names a frame, none is both, and no frame is from before the first chapter. For a revision, each earlier id also has to name a frame, and be listed once. Each frame is then in the chapter that its time falls in (src/wedding.stet).
- A row is made for each picture, in order, with its own chapter and id, and it's marked as a favorite exactly when it is one. A line is made for each change and each unmet request (src/report.stet).
- Once an album is made, the exit code is 3 if printing or saving fails. Otherwise it's 1 if a request is unmet, and 0 if none is (src/main.stet).
- The saved text is CSV with the line `id,chapter`, and then just each picture's id and chapter, in order (src/album_file.stet). Nothing is saved on bad input (src/main.stet).

**These things are only tested:**
- Each free choice adds the most, and each gain is within the 0.1% tolerance. Small weddings are compared with plain determinants, and to the bit with a plain version that updates every frame at every turn. The built program is compared with a double-precision replay of up to 4,000 frames, and with the exact gains for 4,000 duplicates. Both kinds of test include ties, frames all rated alike, star weights of 1 and 1000, a minimum rating, and more than 86 colors.
- The number of cores doesn't change the album. The slow search, which takes over if the fast one proposes a frame that can't be added or overlooks an empty place, is never needed.
- Guests get their frames, group shots are preferred and alternates are dealt as this page describes.
- A retake of one picture is never offered for another. This is checked against double-precision similarities.
- A revision places guests so as to spare earlier pictures, keeps those that gain most when not all can stay, and lowers the gains by the rejected ones. A minimum does nothing to it but keep frames from entering. Revisions are compared with the same plain versions and replay.
- Each cell of the frames' file is read as this page describes, the right spellings count as one guest, the slower reader misses no row, and the album is made from the frames that were read. The two readers are compared on an awkward file, split at every byte and with every one-byte change, and on generated files.
- `--revise` reads a saved album back as its pictures. This is tried on awkward ids and generated ones.
- A saved file is whole or untouched. This is tried with a simulated kill, power loss and failing disk.
- `--save` recognizes the frames, the plan, a pipe and a saved album. It's proved to make those checks before every save.
- The rows and lines all reach the printed page, with the right times, alternates' ids, other columns and sums such as "2 short of 3". Invented weddings are run from their files to the printed page, and compared word for word with the plain version.
- Bad input gives exit code 2, and a message that says what's wrong.
- The program finishes and doesn't crash. Indexes and sums are checked as it runs, so a slip could still stop it with no album.

## Changing the program
[NOTES.md](NOTES.md) lists the rules that must always hold. Start reading at src/main.stet, and go on to src/album.stet and src/selection.stet. src/standing.stet says which frames may be used, and src/rules.stet defines the words in the album's claims. The tests in src/command/ run the whole command on a simulated machine, and the scripts in test/ run the built one. To check a change, run both of these:

    stet prove --thorough
    stet test --thorough --scripts
