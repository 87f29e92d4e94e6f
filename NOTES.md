# Notes

## Open questions about the spec
None.

## Rules that must always hold
1. A frame is listed as seen if it reaches the screen, and never otherwise. With `--during`, it has to reach it during the stretch.
2. A straight cut never drops or doubles a frame.
3. Both shots count as visible throughout a dissolve.
4. In `list` and `compare`, every seen frame is needed, with its spare frames on both sides, and nothing else is.
5. In `compare`, new work is just what's needed now and wasn't before. With `--during`, it's the part of that which the stretch needs.
6. In any command, a frame that's on screen or otherwise needed, anywhere in the edit, is never called unneeded.
7. Moving a shot without changing which of its source frames are seen never creates new work.
8. A drawing that doesn't give exact frames is refused, and never guessed at.
9. In `todo`, every frame on screen is exactly one of done, new and unfilmed. No done or unfilmed frame is ever ordered.
10. Once the output of `--as-done` is added, byte for byte, to the end of the sheet that it read, the sheet is still valid. With the same options, there's then no new work for that edit, or for any that shows only source frames that it showed.
11. Two stretches that meet lose nothing: the frames that `list` sees during either are just those that it sees during the two taken as one.
12. A stretch that takes in the whole of every edit given prints the same report as no `--during`.
13. A warning never changes standard output or the exit code.

## Other rules
### Timelines and sheets alike
- Shots are matched by name, and two ways of typing the same accent are one name. A name can't hold a space, a bracket, a slash or `=`.
- Columns go by width on screen, so a Chinese character takes two. Hebrew and Arabic are allowed, and their columns are counted in the order of typing, however an editor shows them.
- Invisible characters, including blank symbols such as U+2800, are refused outside comments and blank lines. So is an emoji's skin tone, since screens disagree about its width.
- Lines end with LF or CR LF. A comment that goes on after another line break, such as a lone CR or U+2028, is refused, since what follows looks like a line of its own.
- Only the first mistake is reported, with its line and column, and no report is printed. A file that isn't UTF-8 is refused as a whole, with no line.

### Timelines
- A file with no ruler is refused, and so is an edge beyond either end of the ruler. A ruler with no tracks is an empty edit.
- A row of `=` is skipped. A line of one word is a track with no bars. It's refused if the word begins under the ruler or holds a `|`, since that's likelier to be a bar or ticks in another style.
- A repeated track name is reported before any mistake in that track's bars, since they may have been drawn for the missing ruler.
- A dissolve is hidden by an opaque clip above it. It hides the tracks below if both its clips are opaque, and not if either is transparent.
- A speed may have a sign, a point or an exponent, as in `+50%`, `.5%` and `5e1%`, which is exactly 50%. Slow motion doesn't blend in neighboring frames, and a fast clip's length has no limit.
- A clip that plays back past frame 0 is refused, even if that part is hidden.

### Sheets
- Only spaces separate a sheet's words, so `=` is refused, even as a row by itself.
- `done` accepts `5-5`, `1-3x2` and `1-9x1`, though a report writes those another way. It refuses `none`, and a step on a single frame, as in `5x2`.
- A `done` list is read from left to right, so `993-1,040` is refused for running backward from 993 to 1, and not for its separator.
- A sheet's first mistake is the first line that can't be read or is a second `filmed`. If there's none, it's the first `done` range with an unfilmed frame. The sheet isn't opened if the timeline has a mistake.

### The command line
- Any option may come before the command. If `--during` is given twice, the last one counts.
- `--least` and `--as-done` are refused with any command but `todo`, and that includes `--least 0`.
- `--during` and a `filmed` line both accept `5-5`, and refuse any step, even `x1`.

### Reports
- Shots are printed in the order of their names' bytes. `list` shows a wholly hidden shot with no frames, and `compare` leaves out a shot that hasn't changed.
- Spare frames also go at the ends that a clip above makes. `list` and `compare` don't know a shot's length, so their spare frames may run past the last frame that was filmed.
- In `compare --during`, `new+seen` is the new work that's on screen during the stretch. A new frame that's spare there, and seen just outside it, is only `new`.
- The reports for two stretches may name the same frame, as where the spare frames of one are seen in the other. So their totals needn't add up to the whole edit's.
- An edit with no clips that's given twice to `compare` is warned of twice.
