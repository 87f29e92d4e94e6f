# Notes

## Open questions about the spec
SPEC.md is a brief, so these were decided without the owner.

- **How is a timeline drawn?** No sample came with the brief. README.md gives the format that was chosen.
- **Does an upper clip hide a dissolve?** Yes. "Both shots count as visible throughout a dissolve" is taken to mean that neither hides the other, and not that they show through an opaque clip above them.
- **Is a frame that a fast clip skips seen?** No, since it never reaches the screen. Nor does slow motion blend in its neighbors. Spare frames usually cover both.
- **Where do spare frames go, and how many?** Eight, unless the user says otherwise, at both ends of every run of seen source frames. That includes the ends made by a clip above, since spare frames that followed the bars would make new work out of a move.
- **Is it new work when a shot grows into its old spare frames?** The frames that were spare aren't, but the spare frames beyond them are. The report also counts how much of the new work is on screen, for those who don't top up their spare frames.
- **Should there be a limit on a fast clip's length?** There's none. Above 100%, each frame takes about 50 bytes, so a day at 24 frames a second takes 100 MB. But a slip in a ruler that makes such a clip 999,999,999 frames long would need about 50 GB, and could exhaust the machine. A limit would turn that into a message, and refuse any real edit beyond it.
- **May shots be named in Hebrew or Arabic?** They're accepted, and columns are counted in the order of typing. An editor that shows such text from right to left may draw a dissolve between two of them in other columns than the ones that are read. The alternative is to refuse those names.
- **Should a speed be allowed an exponent?** It is, and `5e1%` is read as exactly 50%. The alternative is to refuse it as a likely slip.

## Rules that must always hold
1. A frame is listed as seen if it reaches the screen, and never otherwise.
2. A straight cut never drops or doubles a frame.
3. Both shots count as visible throughout a dissolve.
4. Every seen frame is needed, with its spare frames on both sides, and nothing else is.
5. New work is just what's needed now and wasn't before, and a frame that's still needed is never called unneeded.
6. Moving a shot without changing which of its source frames are seen never creates new work.
7. A drawing that doesn't give exact frames is refused, and never guessed at.

## Other rules
- Shots are matched by name, and capitals matter. Two ways of typing the same accent are one name. A name can't hold a space, a bracket, a slash or `=`.
- Shots are printed in the order of their names' bytes. `list` shows a wholly hidden shot with no frames, and `compare` leaves out a shot that hasn't changed.
- A speed may have a sign, a point or an exponent, as in `+50%`, `.5%` and `5e1%`.
- A track's name may be left out. A row of `=` is skipped.
- A line of one word is a track with no bars. It's refused if the word begins under the ruler or holds a `|`, since that's likelier to be a bar or ticks in another style.
- A dissolve between two opaque clips hides the tracks below. One to or from a transparent clip doesn't.
- Every track is picture. A track of sound has to be commented out.
- A shot's length isn't known, so spare frames may run past the last frame that was filmed.
- A clip that plays back past frame 0 is refused, even if that part is hidden.
- A file with no ruler is refused, and so is an edge beyond either end of the ruler. A ruler with no tracks is an empty edit.
- A bar can't run on from one ruler to the next. It has to be drawn as two clips.
- Columns go by width on screen, so a Chinese character takes two. Invisible characters, including blank symbols such as U+2800, are refused outside comments and blank lines. So is an emoji's skin tone, since screens disagree about its width.
- Lines end with LF or CR LF. A comment that goes on after another line break, such as a lone CR or U+2028, is refused, since what follows looks like a line of its own.
- Only the first mistake in a timeline is reported, with its line and column, and no report is printed. A file that isn't UTF-8 is refused as a whole, with no line.
