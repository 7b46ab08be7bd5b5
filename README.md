# An Album Without Repeats

`album` chooses a varied wedding album from thousands of frames, weighing each frame's rating against how much it resembles those already chosen. It prints the album in time order, with alternates for each picture and any requests that it couldn't meet.

    stet build -o tmp/album
    tmp/album demo/frames.csv demo/plan.json

```text
10 pictures from 160 frames

chapter        time      frame     stars  turn  novelty   gain  note      alternates
Getting ready  13:04:33  IMG_0010    4.5     7      96%  21.81            IMG_0007, IMG_0008
Getting ready  13:31:26  IMG_0019    5.0     3      99%  31.66            IMG_0024, IMG_0022
Ceremony       14:02:09  IMG_0028    4.5     8      91%  20.54            IMG_0025, IMG_0027
Ceremony       14:33:57  IMG_0053    3.0    10      94%   7.55            IMG_0052, IMG_0051
Ceremony       14:36:56  IMG_0072    4.0     9      93%  14.85            IMG_0069, IMG_0070
Portraits      16:03:23  IMG_0086    5.0     5      96%  30.82            IMG_0084, IMG_0083
Portraits      16:24:10  IMG_0100    3.0     1     100%   8.00  favorite  IMG_0101, IMG_0102
Party          17:52:55  IMG_0107    5.0     6      94%  30.03            IMG_0105, IMG_0111
Party          20:18:25  IMG_0144    2.5     2      99%   5.61            IMG_0147, IMG_0145
Party          22:19:13  IMG_0157    5.0     4      98%  31.26            IMG_0158, IMG_0160

Unmet requests:
- Send-off is 1 short of 1: it has 0 frames
- Aunt Hana isn't in the album: no frame has that tag
```

`turn` is the order in which the pictures were chosen, and `novelty` and `gain` are what each added at its turn.

- `--alternates N` lists up to N alternates for each picture (2 by default).
- `--star-weight N`, from 1 to 1000, is what a star multiplies a gain by (2 by default). Raise it for quality, or lower it for variety.

The exit code is 0 if every request was met, 1 if the album has unmet requests, 2 for bad input and 3 if output was lost.

## Input
**The frames** are a CSV file like [demo/frames.csv](demo/frames.csv). Rows and columns may be in any order, and other columns are ignored.

| Column | Holds |
|-|-|
| id | A name that no other frame has |
| time | The camera's clock, such as `2026-06-20 14:03:22` or `2026-06-20T14:03:22.250`, with no time zone |
| rating | 0 to 5 stars, which may have a fraction |
| guests | Names with `;` between them, or nothing |
| colors | Hex colors with spaces between them, such as the average of each quarter of the frame. Every frame needs the same number |

**The plan** is a JSON file like [demo/plan.json](demo/plan.json). It has `chapters`, in time order, each of which lasts until the next one starts. It may list the ids of `favorites` and `rejections`, and the `guests` who should be seen at least once.

## How it chooses
The favorites go in first, then a frame for each requested guest who's still missing. After that, each turn takes the frame with the highest gain, from the chapters that have room.

    gain       = star weight ^ rating × novelty
    novelty    = det(S of the chosen frames and this one) / det(S of the chosen frames)
    similarity = 0.45 / (1 + (seconds apart / 30)²)
               + 0.33 / (1 + (RMS difference of the color channels / 24)²)
               + 0.20 × (guests in both + 1) / (guests in either + 1)

S is the table of similarities, with 1 on its diagonal. SIMD code builds its entries and updates the novelties, 16 frames at a time. A choice can only lower a gain, so a frame is only updated while it might still be the best, which gives the same album as updating them all. **Each gain is within 0.1%** of what these formulas give in double precision.

To try an invented wedding at full size:

    python3 demo/invent_wedding.py tmp/wedding 4000 80
    tmp/album tmp/wedding/frames.csv tmp/wedding/plan.json

## Speed
These are for whole runs on four shared cores of a Xeon with AVX-512, where times vary with the machine's load.

| Pictures | Frames | Time | Memory |
|-|-|-|-|
| 80 | 4,000 | 3 to 4 ms | 5 MB |
| 200 | 12,000 | 6 to 11 ms | 8 MB |
| 800 | 60,000 | 50 to 90 ms | 38 MB |
| 1,000 | 100,000 | 170 ms | 75 MB |

Time grows with pictures² × the frames that are rated well enough to compete, so it's two or more times longer if all are rated alike, or with `--star-weight 1`. `STET_CORES=1` keeps it to one core. The frames are read by slower code, which takes about four times as long in all, if they come from a pipe, or have a quote or a line break inside a cell, or a rating with a sign or an exponent. To time a season of 100 weddings and an enlarged one:

    python3 bench/invent_season.py tmp/season
    time PROGRAM=tmp/album sh bench/season.sh tmp/season > /dev/null

## What's proved, and what's tested
Before it chooses, the program puts the frames in time order, checks that their ids differ, finds each one's chapter and marks the rejected ones. **That step is only tested.** These are proved of every album that's made, whatever the vector code computes (src/album.stet):
- Every favorite is a picture.
- No frame that was marked as rejected is a picture or an alternate.
- The pictures follow the order that the frames were put in, and no frame appears twice among the pictures and alternates.
- An alternate comes from its picture's chapter.
- A chapter falls short only if it has all of its frames that weren't rejected, and goes over only if it has nothing but favorites. It's reported as short or over exactly when it is.

Some of those hold because they're checked on every run: the program would stop rather than take a frame that the search for the best one shouldn't have proposed, or leave a place that it could have filled.

These are only tested too:
- The 0.1% tolerance, and that each turn takes the best frame. Small weddings are compared with plain determinants, and to the bit with a plain version that updates every frame at every turn. The built program is compared with a double-precision replay of 4,000 frames, and with the exact gains for 4,000 duplicates.
- Everything about requested guests, and how many alternates a picture gets and in what order.
- That the fast reader agrees with the general one, and that the number of cores doesn't change the album.
- Reading the files, printing the album, the numbers in its explanations, and that the program doesn't crash.
