# visframes

visframes is a command for a visual effects house that gets its film edits as timelines drawn in text. It works out which source frames of each shot reach the screen. When the edit changes, it tells the artists which frames need new work and which are no longer needed.

## A first run
Build the program from this folder:

    stet release -o out/visframes

A timeline has a ruler of frames, and clips drawn as bars on tracks that hide those below them. Each bar names its shot and the source frame that it starts on. Here is examples/cut1.txt:

    # The chase, first cut
    frame 0                   40                  80                  120
          |...................|...................|...................|
    V3                                       [rain 101 transparent //]
    V2         [sh015 501 ==]
    V1    [sh010 1001 =================/////sh020 2001 50% ==========]

`list` gives the frames that are **seen**, and those that are **needed** once eight spare frames are added at each end:

    $ out/visframes list examples/cut1.txt
    shot   status  count  frames
    rain   seen       50  101-150
    rain   needed     66  93-158
    sh010  seen       40  1001-1010,1039-1068
    sh010  needed     72  993-1018,1031-1076
    sh015  seen       28  501-528
    sh015  needed     44  493-536
    sh020  seen       31  2001-2031
    sh020  needed     47  1993-2039

    149 frames seen, 229 needed with 8 spare at each end.

A range includes both its ends, and one such as `3001-3047x2` means every second frame.

`compare` takes the earlier edit and then the later one. In examples/cut2.txt, sh015 is gone and the dissolve comes earlier:

    $ out/visframes compare examples/cut1.txt examples/cut2.txt
    shot   status    count  frames
    sh010  new          12  1019-1030
    sh010  new+seen     12  1019-1030
    sh010  unneeded     18  1059-1076
    sh015  unneeded     44  493-536
    sh020  unneeded      6  2034-2039

    12 frames of new work (12 seen), 68 no longer needed.

The **new** frames are needed now and weren't before, and the **unneeded** ones are the reverse. **new+seen** is the part of the new work that's on screen, and not just spare.

## Drawing a timeline
Write a timeline in UTF-8, with a fixed-width font and no tabs. Blank lines are skipped, and so are comments, which are lines that begin with `#`.

**The ruler** is the word `frame` and two or more rising numbers. The column of a number's first digit begins at that frame. A line of ticks, made of `|`, `.` and `-`, may follow, with each `|` under a first digit.

**A track** is a line with a one-word name and some bars. It hides the tracks that are drawn below it, whatever their names. Two tracks under one ruler can't have the same name, since that usually means that a ruler is missing. Names are matched as shots' are, and a track with no bars counts. The name may be left out, and tracks with no name never clash.

**A bar** takes in the columns of both its brackets. So `[` goes under the frame where it starts, and `]` one column *before* the frame where it stops. Spaces and `=` fill it out. Its label is the shot, the source frame that it starts on, and optionally a speed and `transparent`.

| Drawing | Meaning |
|-|-|
| `[a 1001 ][b 2001 ]` | A straight cut. |
| `[a 1001 ////b 2001 ]` | A dissolve. Both clips fill the slashes' columns, so 2001 is at the first slash. |
| `[///a 1001 ///]` | A fade in and a fade out, during which the tracks below are seen. Backslashes work too. |
| `[a 1001 transparent]` | The clip is seen, but hides nothing. |
| `[a 1001 50%]` | Half speed: 1001, 1001, 1002, 1002 and so on. |
| `[a 1001 150%]` | 1001, 1002, 1004, 1005 and so on. Skipped frames aren't seen. |
| `[a 1001 -100%]`, `[a 1001 0%]` | Backward from 1001, and a freeze on it. |

**The ruler needn't be to scale.** An edge at a number is always exact, so even a clip of one frame has room for its label. An edge between two numbers is accepted only if each column there holds the same whole number of frames. A long edit can carry on under another ruler, which starts at or after the last one's end:

    frame 0           500         501            750
    V1    [sh010 1001][flash 12  ][sh010 1502   ]

    frame 750               774
    V1    [sh030 3001 200% ]

A drawing has these limits:
- Every track is picture, so sound has to be commented out, or it hides the tracks below. A track named `#2` is a comment.
- Type a longer label over the filling. If you insert it, the bar's end moves, and the clip has other frames.
- Capitals matter in a shot's name, so `SH010` and `sh010` are two shots.
- Break a drawing between clips. A bar can't run on from one ruler to the next, so a clip that's split is two clips, and the second starts on a whole source frame. At a speed such as 150%, that can show other source frames.
- So that the arithmetic stays exact, frames go up to 999,999,999, and speeds up to 100000% with four decimals.

## Options and exit codes
- `--spare N` sets how many spare frames go at both ends of each run of seen frames. It's 8 by default, and none go below frame 0.
- `-` in place of a file reads standard input, for one file at most.
- The exit code is 0 for a report, 1 for a mistake in a timeline or a sheet, 2 for a bad command line or an unreadable file, 3 if the report couldn't be written, and 4 if `todo` finds a seen frame that wasn't filmed. A closed pipe, as with `| head`, ends the program quietly with 141.

## Reporting on one stretch
`--during A-B` limits `list` or `compare` to frames A to B of the timeline, as its rulers number them. Both are included, and one frame alone will do. The stretch may cross from one ruler to the next, or lie outside the edit.

    $ out/visframes list examples/cut1.txt --during 30-69
    shot   status  count  frames
    sh010  seen       30  1039-1068
    sh010  needed     46  1031-1076
    sh015  seen        8  521-528
    sh015  needed     24  513-536
    sh020  seen        6  2001-2006
    sh020  needed     22  1993-2014

    44 frames seen, 92 needed with 8 spare at each end.

- `list` gives the frames that reach the screen during the stretch, and spare frames go at the ends that it makes too. A shot with no clip there is left out, and one that's hidden throughout has no frames.
- `compare` gives the new work that the later edit's stretch needs, and the unneeded frames that the earlier one's did. A frame that the other edit needs *anywhere* is neither, so a shot that only moves into or out of the stretch gets no row.
- A mistake anywhere in a timeline is still reported. A stretch that runs backward, has a step or a comma, or goes above 999,999,999 is a bad command line, and so is `--during` with `todo`.

## Ordering work against a sheet
`compare` only knows the previous edit. `todo` goes by a sheet of what's been filmed and what's done, such as examples/sheet.txt:

    # The chase: what's been filmed, and the work that's finished
    filmed sh010 1001-1100
    filmed sh020 2001-2024
    done rain 93-158
    done sh010 1001-1018,1031-1076
    done sh015 493-536
    done sh020 2001-2020

Each line has three words, separated by spaces, and the lines may come in any order. Comments, blank lines, shot names and the limit on frames are as in a timeline. An empty sheet is valid, but gets a warning.
- `filmed` gives one plain range or one frame, once at most for each shot. Without it, every frame from 0 to 999,999,999 counts as filmed.
- `done` gives finished frames as a report writes them. They may overlap, and a shot's lines add up. A done frame that wasn't filmed is a mistake.
- Frames are written without separators. So in a `done` line, a number of exactly three digits that begins with 0 is a mistake straight after a comma, as in `1,001-1,040`. Other padding is valid, as in `0981-0990,0991`.

`todo` takes the edit and then the sheet:

    $ out/visframes todo examples/cut2.txt examples/sheet.txt
    shot   status    count  frames
    sh010  new          12  1019-1030
    sh010  new+seen     12  1019-1030
    sh010  unneeded     18  1059-1076
    sh015  unneeded     44  493-536
    sh020  new           4  2021-2024
    sh020  new+seen      4  2021-2024
    sh020  unfilmed      1  2025

    16 frames of new work (16 seen), 62 no longer needed.
    1 frame seen but never filmed.

- **unfilmed** frames are seen but weren't filmed. They bring no spare frames and are never ordered.
- A seen, filmed frame is *short* if any filmed frame within K of it, itself included, isn't done. `--least K` can't be above `--spare N`. It's 0 by default, so an edit may use up its spare frames for free.
- **new** frames are filmed, not done, and within N of a short frame. So a short frame gets its full spare again, and the shot's other ends are left alone.
- **unneeded** frames are done, but not within N of a seen, filmed frame. That includes shots that are hidden or out of the edit.

`--as-done` prints only the new work, as lines to add to the sheet once it's finished. The line about unfilmed frames then goes to standard error. The program never writes the sheet, but the lines can be added with `>>`. If the sheet isn't empty and doesn't end in LF, one LF is printed before the first of them. With no new work, nothing is printed.

    $ out/visframes todo examples/cut2.txt examples/sheet.txt --as-done 2> /dev/null
    done sh010 1019-1030
    done sh020 2021-2024

## Warnings
Some slips leave a file valid, so they get a warning on standard error. A warning never changes standard output or the exit code, and is only printed when that code is 0 or 4.

Every command warns of a file with nothing in it, which may have been cut short or come from a pipe that failed. That goes by the whole file, whatever `--during` says:

    visframes: new.txt has no clips
    visframes: sheet.txt has no 'filmed' or 'done' lines

If the sheet has any `filmed` line, `todo` warns of each shot that has new work and no such line, since its name may be misspelled in either file:

    visframes: sh020 has no 'filmed' line, so its new work wasn't checked

Warnings about files come first, in the command line's order. Then come those about shots, in the report's order, and last `--as-done`'s line about unfilmed frames.

No rule can catch every such slip. These can still give a wrong order, with no mistake and no warning:
- A lost ruler where no track's name repeats. If the tracks under it fit the ruler above, they're read as lower tracks of that section, and may be hidden.
- A number such as `1,100` in a `done` line, which is read as frames 1 and 100.
- A file that's cut short after some of its tracks or lines. What's missing is taken as out of the edit, or as never written in the sheet.

## Time and memory
These figures were measured on a release build, and a slower machine may take two or three times as long.

An edit of 100,000 clips on a few tracks, or a sheet of 100,000 lines, takes up to about half a second. The time grows with the tracks times the clips, and with the size of the file. With 99,000 clips on one track and 1,000 more on a track each, `list` and `todo` take about a second, `compare` 1.5 seconds, and `compare --during` up to 3. With each of 100,000 clips in columns of its own, on 1,000 tracks, a drawing of 700 MB takes 2 seconds to list and up to 5 to compare.

A clip at 100% or slower, a plain range and a stretch cost no more for being long. But a faster clip is worked out frame by frame, and so is a stepped range such as `1040-1046x2`, each time that it's listed. Here is what one clip of ten million frames costs:

| Command | At 200% | At 2000%, where the spare frames don't meet |
|-|-|-|
| `list` | 0.2 s and 490 MB | 1 s and 730 MB |
| `compare`, from an empty edit | 0.2 s and 490 MB | 0.9 s and 890 MB |
| The same, with `--during 0-999999999` | 1.1 s and 960 MB | 2.4 s and 1,290 MB |
| `todo`, with an empty sheet | 2 s and 1,290 MB | 6 s and 2,090 MB |

So a fast clip takes from 50 to over 200 bytes a frame, and the longest would need 50 GB or more. A stepped range takes about 50 bytes a frame, or about 150 if the frames between are new work.

`list --during` works out only the part of a fast clip that's in the stretch. `compare --during` works out the whole of both edits, and then the stretch again. That takes up to twice as long as without `--during` for ordinary clips, but it took ten times as long for the clip at 200% with `--spare 0`.

## What's proved and what's tested
The proofs start from a line that's already split into brackets, slashes and words, or from the ranges that were read from a sheet. They stop at the sets of frames and their counts, before those are printed. Between those points, this is proved:

- **Drawings.** A ruler's line of numbers, an edge, or a track whose name doesn't repeat is accepted just when it follows the rules above, and is read as it's drawn. No clip shows a frame below 0. For what a speed's digits and a name's accents mean, the proofs rely on Stet's libraries.
- **Cuts and dissolves.** A straight cut never drops or doubles a frame. Both shots are seen throughout a dissolve, wherever no higher track hides them.
- **Seen frames.** A source frame is seen just when a clip shows it, at any speed, while no higher track under the same ruler hides it. With `--during`, that has to be in the stretch.
- **Reports.** The needed, new, new+seen, unneeded and unfilmed frames are just those that the rules above give, and each count is the number of frames in its sets. A frame on screen is never unneeded.
- **Moves.** Moving a shot without changing which of its source frames are seen never adds to its new work.
- **Stretches.** Two stretches that meet see just what one stretch over both would. One that takes in every clip has the same frames as no `--during`.
- **Sheets.** A sheet's ranges are accepted just when every done frame was filmed. In `todo`, every frame on screen is exactly one of done, new and unfilmed, and no done or unfilmed frame is ordered. Once a shot's new frames are done too, it has no new work with the same options. The shots that are picked for a warning are just those described above.

The rest is only tested. That includes splitting a line into columns, telling the kinds of line apart and handing each on, and the checks on ticks, comments, lone words, repeated track names and the highest speed. It includes reading a sheet's lines and the command line, and passing on the right files and options. It includes the exit codes and all that's printed, such as the warnings, the rows for shots with no frames, and that `--as-done`'s lines can be added to a sheet. That no input crashes the program is only tested too, though indexes and overflow are checked as it runs.

The tests compare the program with three others, which use none of its code. src/model.tests plays random edits a frame at a time, src/sheet_model.tests does the same for `todo` with random sheets, and src/reference.tests is a second reader for drawings with slips in them. A slip that leaves another exact drawing, such as a wrong digit in a label, can't be noticed. The tests of whole commands are in src/main.tests and src/end_to_end/, and `stet test --scripts` runs them all.
