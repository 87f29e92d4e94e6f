# Notes

## Open questions about the spec
None.

## Rules that must always hold
1. A frame is listed as seen if it reaches the screen, and never otherwise. With `--during`, it has to reach it during the stretch.
2. A straight cut never drops or doubles a frame.
3. Both shots count as visible throughout a dissolve.
4. In `list` and `compare`, every seen frame is needed, with its spare frames on both sides, and nothing else is.
5. In `compare`, new work is just what's needed now and wasn't before. With `--during`, it's the part of that which the stretch needs. In any command, a frame that's still needed, anywhere in the edit, is never called unneeded.
6. Moving a shot without changing which of its source frames are seen never creates new work.
7. A drawing that doesn't give exact frames is refused, and never guessed at.
8. In `todo`, every frame on screen is exactly one of done, new and unfilmed, and none is unneeded. No done or unfilmed frame is ever ordered.
9. Once the output of `--as-done` is added, byte for byte, to the end of the sheet that it read, the sheet is still valid. With the same options, there's then no new work for that edit, or for any that shows only source frames that it showed.
10. Two stretches that meet lose nothing: the frames that `list` sees during either are just those that it sees during the two taken as one.
11. A stretch that takes in the whole of every edit given prints the same report as no `--during`.
12. A warning never changes standard output or the exit code.

## Other rules
### Decided by the owner
- Timelines are drawn as README.md describes.
- An opaque clip hides a dissolve below it. The two shots of a dissolve don't hide each other.
- A frame that a fast clip skips isn't seen, and slow motion doesn't blend in its neighbors.
- There are eight spare frames by default, at both ends of every run of seen source frames. That includes the ends made by a clip above.
- In `compare`, when a shot grows into its old spare frames, those aren't new work, but the spare frames beyond them are.
- A fast clip's length has no limit. At about 50 bytes a frame, the longest would need about 50 GB.
- Shots may be named in Hebrew or Arabic. Columns are counted in the order of typing, however an editor shows them.
- A speed may have an exponent, and `5e1%` is exactly 50%.
- A shot with no `filmed` line counts as filmed from 0 to 999,999,999, the highest frame that a sheet can name. In `todo`, spare frames stop there, and a seen frame beyond it is `unfilmed`.
- In `compare --during`, a shot that only moves across the stretch's edge gets no row. The stretch says which frames to report on, and the whole of the other edit says whether they're new or unneeded.

### Timelines
- Shots are matched by name, and capitals matter. Two ways of typing the same accent are one name. A name can't hold a space, a bracket, a slash or `=`.
- Shots are printed in the order of their names' bytes. `list` shows a wholly hidden shot with no frames, and `compare` leaves out a shot that hasn't changed.
- A speed may have a sign or a point, as in `+50%` and `.5%`.
- A repeated track name is reported before any mistake in that track's bars, since they may have been drawn for the missing ruler.
- A track's name may be left out. A row of `=` is skipped.
- A line of one word is a track with no bars. It's refused if the word begins under the ruler or holds a `|`, since that's likelier to be a bar or ticks in another style.
- A dissolve between two opaque clips hides the tracks below. One to or from a transparent clip doesn't.
- Every track is picture. A track of sound has to be commented out.
- `list` and `compare` don't know a shot's length, so their spare frames may run past the last frame that was filmed.
- A clip that plays back past frame 0 is refused, even if that part is hidden.
- A file with no ruler is refused, and so is an edge beyond either end of the ruler. A ruler with no tracks is an empty edit.
- An edit with no clips that's given twice to `compare` is warned of twice.
- A bar can't run on from one ruler to the next. It has to be drawn as two clips.
- Columns go by width on screen, so a Chinese character takes two. Invisible characters, including blank symbols such as U+2800, are refused outside comments and blank lines. So is an emoji's skin tone, since screens disagree about its width.
- Lines end with LF or CR LF. A comment that goes on after another line break, such as a lone CR or U+2028, is refused, since what follows looks like a line of its own.
- Only the first mistake in a timeline is reported, with its line and column, and no report is printed. A file that isn't UTF-8 is refused as a whole, with no line.

### Sheets and `todo`
- The rules above for names, comments, line ends and invisible characters hold in a sheet too. Only spaces separate its words, so `=` is refused, even as a row by itself.
- `done` accepts `5-5`, `1-3x2` and `1-9x1`, though a report writes those another way. It refuses `none`, and a step on a single frame, as in `5x2`. `filmed` refuses any step, even `x1`.
- A `done` list is read from left to right, so `993-1,040` is refused for running backward from 993 to 1, and not for its separator.
- The mistake that's reported is the first line that can't be read or is a second `filmed`. If there's none, it's the first `done` range with an unfilmed frame. The sheet isn't opened if the timeline has a mistake.
- `--least` and `--as-done` may come before the command, as `--spare` may. Even `--least 0` is refused with another command.

### Stretches
- `--during` accepts `5-5`, and refuses any step, even `x1`. It may come before the command, and if it's given twice, the last one counts.
- In `compare --during`, `new+seen` is the new work that's on screen during the stretch. A new frame that's spare there, and seen just outside it, is only `new`.
- The reports for two stretches may name the same frame, as where the spare frames of one are seen in the other. So their totals needn't add up to the whole edit's.
