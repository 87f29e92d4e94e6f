# Reviews

## 2027-01-09, at 7b19585 (after `--during`)
**No bug found.**

### What was tried
- 2,500 random pairs of edits, against a new frame-by-frame model written from README.md. They had several rulers, dissolves, fades, transparent clips and speeds from -250% to 1000%. Every row of `list` and `compare` agreed, whole and with `--during`. So did `todo` with random sheets and `--least`, and adding the lines from `--as-done` always left no new work.
- Stretches at the edit's end and at the limit, outside the edit, given twice, with `todo`, and in 17 bad forms.
- Odd speeds, frames and names: too many decimals, huge exponents, shots named `frame` or `transparent`, wide and combining characters, a byte order mark, and other line ends.
- The example edit and sheet cut short at every byte, an edit pasted twice, a sheet behind a link, the two files swapped, and the program's output piped back in.
- 100,000 clips as one bar of dissolves, as 100,000 rulers and on 1,000 tracks, and a sheet of 100,000 lines. `list` and `todo` took under a second. The slowest `compare` took 1.2 s, or 2.1 s with `--during`. A contrived drawing of 180 MB, with 300 full-length transparent tracks under 50,000 clips, took 1.9 s to list, which is over README.md's second.

### For the owner to decide
Each of these follows README.md or NOTES.md, so none is counted as a bug. But each could mislead someone, and exits with 0.

1. **A misspelled shot in a `filmed` line turns off the check for unfilmed frames.** In examples/sheet.txt, change `filmed sh020` to `filmed sh20`, and run `todo` with examples/cut2.txt. It orders sh020 2021-2033, though filming stopped at 2024. The `unfilmed` row is gone, and the exit code is 0 where it was 4. Should a `filmed` line get a warning if its shot is in neither the edit nor a `done` line?
2. **A file that's cut short can pass for a whole one.** `head -n 5 examples/cut1.txt | visframes compare examples/cut1.txt -` calls all 119 frames of sh010 and sh020 unneeded. With only the ruler left, all 229 are. An empty sheet, as from a failed pipe, has everything ordered again. Should an edit with no clips at all get a warning?
3. **`compare --during` is silent about shots that move across the stretch's edge.** This is the open question in NOTES.md. Take `a` at 0-39 and `b` at 40-79, and swap them. `--during 0-39` prints "No new work, and every frame is still needed.", though every frame of that stretch has changed. That's right for the artists, and keeps SPEC.md's rule on moves. Is it enough for someone who reviews that one sequence?
4. **Adding `--as-done`'s lines with `>>` can lose the first of them.** If the sheet ends in `# end` with no line break, the first line joins that comment, as `# enddone rain 93-158`, and the next `todo` orders those 66 frames again. After a `done` line with no break, the sheet is refused instead. Should README.md warn of this?
5. **A track that's named `#2` is a comment.** Rename V2 to `#2` in examples/cut1.txt, and sh015 drops out of `list`, while the 28 frames of sh010 that it hid count as seen. That's also how a track is commented out on purpose. Does anyone number tracks this way?

### What's called proved
Two sentences on `--during` in README.md said more than their claims do, and are corrected there.
- "A shot is handed to `list`'s report just when it has a clip there." That's claimed for one track, in `Track.add_seen`, but not for the edit. `Timeline.seen_during` could drop a hidden shot, or add an empty one, with every claim still true. The program does it right, and tests cover it.
- "A move creates no new work." The claim, like SPEC.md, covers only a move that shows no new source frame. A shot that moves out from under another is rightly new work.
