# Reviews

## 2027-01-09, at 7b19585 (after `--during`)
**No bug found.**

### What was tried
- 2,500 random pairs of edits, against a new frame-by-frame model written from README.md. They had several rulers, dissolves, fades, transparent clips and speeds from -250% to 1000%. Every row of `list` and `compare` agreed, whole and with `--during`. So did `todo` with random sheets and `--least`, and adding the lines from `--as-done` always left no new work.
- Stretches at the edit's end and at the limit, outside the edit, given twice, with `todo`, and in 17 bad forms.
- Odd speeds, frames and names: too many decimals, huge exponents, shots named `frame` or `transparent`, wide and combining characters, a byte order mark, and other line ends.
- The example edit and sheet cut short at every byte, an edit pasted twice, a sheet behind a link, the two files swapped, and the program's output piped back in.
- 100,000 clips as one bar of dissolves, as 100,000 rulers and on 1,000 tracks, and a sheet of 100,000 lines. `list` and `todo` took under a second. The slowest `compare` took 1.2 s, or 2.1 s with `--during`. A contrived drawing of 180 MB, with 300 full-length transparent tracks under 50,000 clips, took 1.9 s to list, which is over README.md's second.

### For the owner to decide
Each of these follows README.md or NOTES.md, so none is counted as a bug. But each could mislead someone, and exits with 0.

1. **A misspelled shot in a `filmed` line turns off the check for unfilmed frames.** In examples/sheet.txt, change `filmed sh020` to `filmed sh20`, and run `todo` with examples/cut2.txt. It orders sh020 2021-2033, though filming stopped at 2024. The `unfilmed` row is gone, and the exit code is 0 where it was 4. Should a `filmed` line get a warning if its shot is in neither the edit nor a `done` line?
2. **A file that's cut short can pass for a whole one.** `head -n 5 examples/cut1.txt | visframes compare examples/cut1.txt -` calls all 119 frames of sh010 and sh020 unneeded. With only the ruler left, all 229 are. An empty sheet, as from a failed pipe, has everything ordered again. Should an edit with no clips at all get a warning?
3. **`compare --during` is silent about shots that move across the stretch's edge.** This is the open question in NOTES.md. Take `a` at 0-39 and `b` at 40-79, and swap them. `--during 0-39` prints "No new work, and every frame is still needed.", though every frame of that stretch has changed. That's right for the artists, and keeps SPEC.md's rule on moves. Is it enough for someone who reviews that one sequence?
4. **Adding `--as-done`'s lines with `>>` can lose the first of them.** If the sheet ends in `# end` with no line break, the first line joins that comment, as `# enddone rain 93-158`, and the next `todo` orders those 66 frames again. After a `done` line with no break, the sheet is refused instead. Should README.md warn of this?
5. **A track that's named `#2` is a comment.** Rename V2 to `#2` in examples/cut1.txt, and sh015 drops out of `list`, while the 28 frames of sh010 that it hid count as seen. That's also how a track is commented out on purpose. Does anyone number tracks this way?

### What's called proved
Two sentences on `--during` in README.md said more than their claims do, and are corrected there.
- "A shot is handed to `list`'s report just when it has a clip there." That's claimed for one track, in `Track.add_seen`, but not for the edit. `Timeline.seen_during` could drop a hidden shot, or add an empty one, with every claim still true. The program does it right, and tests cover it.
- "A move creates no new work." The claim, like SPEC.md, covers only a move that shows no new source frame. A shot that moves out from under another is rightly new work.

## 2027-01-09, at 0df5202 (where the review above didn't look)
**No bug found.** What README.md calls proved wasn't checked again, as the issue asked.

### What was tried
- Every printable character of Unicode 14 in a shot's name. The 277 that were refused are invisible or skin tones. The other 144,233 were listed under the right name and read back from `--as-done`. Their widths agree with the C library's, but for 133 rare characters, such as trigrams.
- Every set of 16 neighboring frames, at 0 and at the limit, printed and read back. Every `done` list of up to six characters from `024-x,`, 55,986 in all, against a separate reader.
- 40 sheets, each kept through 25 edits with changing `--spare` and `--least`, some at the limit on frames. The lines from `--as-done` and the exit code always agreed with a frame-by-frame model, even after lines were added twice.
- Input from a named pipe, from `<(…)`, and from pipes that stall for two minutes or don't block. Closed streams, a full disk, a narrow terminal, and signals during a read. No report was made from part of a file, and none was lost without a bad exit code.
- Odd file names, `..` after a link, odd spellings of options, and the highest speed on the longest clip.
- The gaps that README.md and NOTES.md name, and the costs that README.md gives. Both are below.

### For the owner to decide
These add to the five above. Each follows README.md or NOTES.md, but could mislead someone, and gives no warning.

6. **A label that grows moves the bar's end.** In examples/cut1.txt, type ` 50%` after `sh015 501`, and leave the `==` in. The `]` moves four columns, so sh015 hides 8 more frames, and `compare` with the original calls sh010 1031-1038 unneeded. That's the gap in README.md's last sentence, and it's the easiest slip to make. Should README.md say to type over the filling?
7. **If a ruler is left out, the tracks under it are hidden by the section before.** Draw `a` and `b` on V1 at 0-79, and `c` and `d` on V1 under a second ruler. Delete that ruler or comment it out, and `compare` with the original calls all 112 frames of `c` and `d` unneeded. Should the same track name twice under one ruler be refused?
8. **Thousands separators in a `done` line are read as a list.** `done a 1,001-1,040` is taken as `1`, `001-1` and `040`, so frames 1 and 40 are unneeded, and 1001-1040 are ordered again. A report writes its totals with such commas. A `filmed` line catches it, if it starts above 1. Should a number with a leading zero be refused after a comma?
9. **A track of sound hides the picture.** Add `A1 [music 0 …]` at full length above V3 in examples/cut1.txt, and `compare` with the original calls all 229 frames unneeded. NOTES.md says to comment out sound, but README.md doesn't. Should it?
10. **A shot's name with a slip in it is a new shot.** Write `SH010` in examples/cut2.txt, and `todo` calls all 64 done frames of sh010 unneeded. It orders 66 frames of SH010, though 8 of those are before sh010's first filmed frame. A fade in another style does the same: `[<<<c 501 ]` is an opaque shot named `<<<c`. Should names that differ only in capitals get a warning?
11. **A clip at an uneven speed can't always be carried on under the next ruler.** It has to be drawn as two clips, and the second starts on a whole source frame. Ten frames of `[a 1001 150%]` show 1007, 1010 and 1013. Split after three frames, and carried on as `[a 1005 150%]`, they show 1006, 1009 and 1012 instead. With `--spare 0`, that's 3 frames of new work. Should README.md say to break a drawing between clips?
12. **Standard input can be given twice under two names.** `todo - -` is refused, but `cat examples/cut2.txt | visframes todo - /dev/stdin` takes the sheet as empty, and orders all 173 frames. A warning for an empty sheet, as in case 2, would cover it.

### Costs above README.md's figures
None is counted as a bug, since each takes seconds, on far more than a real edit. Each was measured three times on a release build.
- `todo` with an empty sheet takes about 130 bytes for each frame of a fast clip, where README.md says about 50. Ten million frames at 200% took 1.2 GB, against 0.46 GB for `list`.
- `compare --during 0-999999999`, from an empty edit to that clip, took 2.4 to 2.9 s, against 0.5 s without `--during`. README.md says up to twice as long.
- 99,000 rulers with one clip each and gaps between them, and then one ruler with 1,000 tracks, took 1.4 s to list. README.md says under a second.
