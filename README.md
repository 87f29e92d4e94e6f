# visframes

Reads a film edit that's drawn as text, and says which source frames of each shot reach the screen. Given two edits, or an edit and a sheet of what's filmed and done, it tells effects artists which frames need new work and which are no longer needed.

Build it with `stet release -o out/visframes`. Here is examples/cut1.txt:

    # The chase, first cut
    frame 0                   40                  80                  120
          |...................|...................|...................|
    V3                                       [rain 101 transparent //]
    V2         [sh015 501 ==]
    V1    [sh010 1001 =================/////sh020 2001 50% ==========]

`list` gives the frames that are **seen**, and those that are **needed** once spare frames are added:

    $ out/visframes list examples/cut1.txt
    shot   status  count  frames
    rain   seen       50  101-150
    rain   needed     66  93-158
    sh010  seen       40  1001-1010,1039-1068
    sh010  needed     72  993-1018,1031-1076
    sh015  seen       28  501-528
    sh015  needed     44  493-536
    sh020  seen       31  2001-2031
    sh020  needed     47  1993-2039

    149 frames seen, 229 needed with 8 spare at each end.

`compare` takes the earlier edit and then the later one:

    $ out/visframes compare examples/cut1.txt examples/cut2.txt
    shot   status    count  frames
    sh010  new          12  1019-1030
    sh010  new+seen     12  1019-1030
    sh010  unneeded     18  1059-1076
    sh015  unneeded     44  493-536
    sh020  unneeded      6  2034-2039

    12 frames of new work (12 seen), 68 no longer needed.

**new** frames are needed now and weren't before, and **unneeded** ones are the reverse. **new+seen** is the part of the new work that's on screen, and not just spare.

- `--spare N` sets how many spare frames go at both ends of each run of seen frames. It's 8 by default. None go below frame 0.
- A range includes both its ends, and `3001-3047x2` is every second frame.
- `-` in place of a file reads standard input, for one file at most.
- The exit code is 0 for a report, 1 for a mistake in a timeline or a sheet, 2 for a bad command line or an unreadable file, 3 if the report couldn't be written, and 4 if `todo` finds a seen frame that wasn't filmed. A closed pipe, as with `| head`, ends it quietly with 141.

## Reporting on one stretch
`--during A-B` limits `list` or `compare` to frames A to B of the timeline, as its rulers number them. Both are included, and one frame alone will do. The stretch may cross from one ruler to the next, or lie outside the edit.

    $ out/visframes list examples/cut1.txt --during 30-69
    shot   status  count  frames
    sh010  seen       30  1039-1068
    sh010  needed     46  1031-1076
    sh015  seen        8  521-528
    sh015  needed     24  513-536
    sh020  seen        6  2001-2006
    sh020  needed     22  1993-2014

    44 frames seen, 92 needed with 8 spare at each end.

- `list` gives the frames that reach the screen during the stretch, and spare frames go at the ends that it makes too. A shot with no clip there is left out, and one that's hidden throughout has no frames.
- `compare` gives the new work that the later edit's stretch needs, and the unneeded frames that the earlier one's did. A frame that the other edit needs *anywhere* is neither, so a shot that only moves into or out of the stretch gets no row.
- A mistake anywhere in a timeline is still reported. A stretch that runs backward, has a step or a comma, or goes above 999,999,999 is a bad command line, and so is `--during` with `todo`.

A stretch costs nothing for its length, though a clip faster than 100% is still worked out frame by frame. `list` does that only for the part that's in the stretch. `compare` does it for the whole of both edits and again for the stretch, so it can take up to twice as long as without `--during`.

## Ordering work against a sheet
`compare` only knows the previous edit. `todo` goes by a sheet of what's been filmed and what's done, such as examples/sheet.txt:

    # The chase: what's been filmed, and the work that's finished
    filmed sh010 1001-1100
    filmed sh020 2001-2024
    done rain 93-158
    done sh010 1001-1018,1031-1076
    done sh015 493-536
    done sh020 2001-2020

Each line has three words, separated by spaces, and the lines may come in any order. Comments, blank lines, shot names and the limit on frames are as in a timeline. An empty sheet is valid, but gets a warning.
- `filmed` gives one plain range or one frame, once at most for each shot. Without it, every frame from 0 to 999,999,999 counts as filmed.
- `done` gives finished frames as a report writes them. They may overlap, and a shot's lines add up. A done frame that wasn't filmed is a mistake.
- Frames are written without separators. So in a `done` line, a number of exactly three digits that begins with 0 is a mistake straight after a comma, as in `1,001-1,040`. Other padding is valid, as in `0981-0990,0991`.

`todo` takes the edit and then the sheet:

    $ out/visframes todo examples/cut2.txt examples/sheet.txt
    shot   status    count  frames
    sh010  new          12  1019-1030
    sh010  new+seen     12  1019-1030
    sh010  unneeded     18  1059-1076
    sh015  unneeded     44  493-536
    sh020  new           4  2021-2024
    sh020  new+seen      4  2021-2024
    sh020  unfilmed      1  2025

    16 frames of new work (16 seen), 62 no longer needed.
    1 frame seen but never filmed.

- **unfilmed** frames are seen but weren't filmed. They bring no spare frames and are never ordered.
- A seen, filmed frame is *short* if any filmed frame within K of it, itself included, isn't done. `--least K` can't be above `--spare N`. It's 0 by default, so an edit may use up its spare frames for free.
- **new** frames are filmed, not done, and within N of a short frame. So a short frame gets its full spare again, and the shot's other ends are left alone.
- **unneeded** frames are done, but not within N of a seen, filmed frame. That includes shots that are hidden or out of the edit.

`--as-done` prints only the new work, as lines to add to the sheet once it's finished. The line about unfilmed frames then goes to standard error. The program never writes the sheet, but the lines can be added with `>>`. If the sheet isn't empty and doesn't end in LF, one LF is printed before the first of them. With no new work, nothing is printed.

    $ out/visframes todo examples/cut2.txt examples/sheet.txt --as-done 2> /dev/null
    done sh010 1019-1030
    done sh020 2021-2024

A sheet of 100,000 lines takes under a second, and a plain range costs no more for being long. A stepped range, such as `1040-1046x2`, is worked out frame by frame, each time that it's listed. That takes about 50 bytes of memory for each frame, or about 150 if the frames between are new work.

## Warnings
Some slips leave a file valid, so they get a warning on standard error. A warning never changes standard output or the exit code, and is only printed when that code is 0 or 4.

Every command warns of a file with nothing in it, which may have been cut short or come from a pipe that failed. That goes by the whole file, whatever `--during` says:

    visframes: new.txt has no clips
    visframes: sheet.txt has no 'filmed' or 'done' lines

If the sheet has any `filmed` line, `todo` warns of each shot that has new work and no such line, since its name may be misspelled in either file:

    visframes: sh020 has no 'filmed' line, so its new work wasn't checked

Warnings about files come first, in the command line's order. Then come those about shots, in the report's order, and last `--as-done`'s line about unfilmed frames.

No rule can catch every such slip. These can still give a wrong order, with no mistake and no warning:
- A lost ruler where no track's name repeats. If the tracks under it fit the ruler above, they're read as lower tracks of that section, and may be hidden.
- A number such as `1,100` in a `done` line, which is read as frames 1 and 100.
- A file that's cut short after some of its tracks or lines. What's missing is taken as out of the edit, or as never written in the sheet.

## Drawing a timeline
Use UTF-8, a fixed-width font and no tabs. Blank lines, and lines that begin with `#`, are skipped.

**The ruler** is the word `frame` and two or more rising numbers. The column of a number's first digit begins at that frame. A line of ticks, made of `|`, `.` and `-`, may follow, with each `|` under a first digit.

**A track** is a line with a one-word name and some bars. It hides the tracks that are drawn below it, whatever their names. Two tracks under one ruler can't have the same name, since that usually means that a ruler is missing. Names are matched as shots' are, and a track with no bars counts. Tracks with no name never clash.

**A bar** takes in the columns of both its brackets. So `[` goes under the frame where it starts, and `]` one column *before* the frame where it stops. Spaces and `=` fill it out. Its label is the shot, the source frame that it starts on, and optionally a speed and `transparent`.

| Drawing | Meaning |
|-|-|
| `[a 1001 ][b 2001 ]` | A straight cut. |
| `[a 1001 ////b 2001 ]` | A dissolve. Both clips fill the slashes' columns, so 2001 is at the first slash. |
| `[///a 1001 ///]` | A fade in and a fade out, during which the tracks below are seen. Backslashes work too. |
| `[a 1001 transparent]` | The clip is seen, but hides nothing. |
| `[a 1001 50%]` | Half speed: 1001, 1001, 1002, 1002 and so on. |
| `[a 1001 150%]` | 1001, 1002, 1004, 1005 and so on. Skipped frames aren't seen. |
| `[a 1001 -100%]`, `[a 1001 0%]` | Backward from 1001, and a freeze on it. |

**The ruler needn't be to scale.** An edge at a number is always exact, so even a clip of one frame has room for its label. An edge between two numbers is accepted only if each column there holds the same whole number of frames. A long edit can carry on under another ruler, which starts at or after the last one's end:

    frame 0           500         501            750
    V1    [sh010 1001][flash 12  ][sh010 1502   ]

    frame 750               774
    V1    [sh030 3001 200% ]

So that the arithmetic stays exact, frames go up to 999,999,999, and speeds up to 100000% with four decimals. An edit of 100,000 clips on up to 1,000 tracks takes under a second, and beyond that the time grows with the tracks times the clips. Clips faster than 100% are worked out frame by frame, which takes about 50 bytes of memory for each.

## What's proved and what's tested
The proofs start from a line that's been split into brackets, slashes and words, each with its column. For a sheet, they start from the ranges that were read. They stop at the sets of frames and their counts, before those are printed.

Proved, of reading a line:
- A ruler is accepted just when it has two or more rising frames, and doesn't start before the one above ends. It then has the numbers that were drawn.
- An edge is accepted just when it's at a number, or between two whose columns each hold the same whole number of frames. It's given that number, or the frame exactly in proportion.
- Unless its name repeats, a track is accepted just when its bars are whole, their edges are exact and their labels are valid. It then has one clip for each label, which begins, ends and fades where it's drawn.
- A clip has the shot, source frame, speed and transparency that its label gives, and never shows a frame below 0. For what a speed's digits and a name's accents mean, the proof relies on Stet's libraries.
- A straight cut, `][`, never drops or doubles a frame: just one clip on that track has the frame before it, and just one other has the frame after.
- Both clips fill the whole of a dissolve's slashes, and both shots are seen throughout, wherever no higher track hides them.
- A track is hidden by just the tracks above it under the same ruler, and it never hides one that's drawn earlier in the file.

Proved, for any clips and tracks:
- A source frame counts as seen just when a clip shows it at a moment when no higher track hides it, at any speed.
- In `list` and `compare`, the needed frames are just those from 0 up that are within the spare distance of a seen frame.
- In `compare` of whole edits, new work is just what's needed now and wasn't before, and the unneeded frames are just the reverse. A frame on screen is never unneeded.
- In `compare`, a shot that shows only source frames that it showed before has no new work, however it's moved.
- A shot's count is the number of frames in its set, and a total is the sum of those over the shots.

Proved, of `--during`:
- A source frame counts as seen just when a clip shows it, unhidden, at a moment from A to B.
- In `compare`, new work is just what the later edit needs for the stretch, and the earlier one didn't need anywhere. The unneeded frames are just those that the earlier edit needed for the stretch, and the later one doesn't need anywhere.
- A shot that shows only source frames that it showed before has no new work, even if it moves into the stretch. A frame that's on screen anywhere in the later edit is never unneeded.
- Two stretches that meet lose nothing: together they see just the frames that one stretch over both would.
- A stretch that takes in every clip has the same seen, new, new+seen and unneeded frames as no `--during`. That the printed report is the same is only tested.

Proved, of `todo`:
- A sheet's ranges are accepted just when every done frame was filmed. A shot's done frames are then just those in its `done` ranges.
- The unfilmed, new, new+seen and unneeded frames are just those that the rules above give.
- Every frame on screen is exactly one of done, new and unfilmed, and none is unneeded. No frame is ordered that's done, unfilmed or beyond a sheet's limit.
- Once a shot's new frames are done too, it has no new work with the same options, in that edit or any that shows only source frames that it showed. That `--as-done` prints those frames, and that they're read back, is only tested.
- Moving a shot without changing which of its frames are seen leaves its new work as it was.
- If a sheet has any `filmed` line, the shots that are picked for a warning are just those with new work and no such line. So every frame that's then ordered is in its shot's `filmed` range, or else that shot is picked. Printing the warnings is only tested.

Only tested:
- Reading a sheet's lines into shots and ranges, refusing a second `filmed` or a thousands separator, and which line a mistake names.
- Splitting a line, and so which column each bracket and slash is in. It's only proved that they come from left to right, without overlapping.
- Telling rulers, ticks, tracks and comments apart, and handing each track on to be read and added. Checking the ticks, and refusing a repeated track name, or a comment or a lone word that could pass for something else.
- That the limit on speeds is the one given above, since the proofs take it from the code.
- Reading the stretch after `--during`, and refusing a bad one.
- Which shots with no seen frames get rows in `list`: that a hidden shot is shown, and that one with no clip in the stretch is left out.
- That each command passes on the right files and options. The printed report: its ranges, the order of its rows, and that each count is in the right place. The messages and exit codes.
- Which files get a warning, the order of the warnings, and that they change neither standard output nor the exit code.
- The LF that `--as-done` prints first, and that its output can be added to a sheet however that ends.
- That no drawing or sheet crashes the program. Indexes and overflow are checked as it runs.

The tests compare the program with three others, which use none of its code:
- src/model.tests draws random edits and plays them a frame at a time. They have several sections, rulers that aren't to scale, speeds with decimals and source frames near 0. The rows, totals and warnings of `list` and `compare` have to agree with it, for whole edits and for stretches that begin and end near their clips' edges.
- src/sheet_model.tests writes random sheets for those edits, and follows `todo`'s rules a frame at a time. The report, the lines from `--as-done`, the warnings and the exit code have to agree with it.
- src/reference.tests is a second reader of drawings. Given random edits with up to three slips, and a sample with each of 21 slips at every position, the program has to refuse the same line or read the same clips. A slip that leaves another exact drawing, such as a wrong digit in a label, can't be noticed.
