# Reviews

## 2027-01-08, at 61acb20

Tried on the built server: good and bad `edited_from` ids, strangers and other machines' keys, retries,
racing decisions, a kill while busy, the old build's data, the quota, G98 and G99 spelled in many ways,
and the largest files (under 6 s a request). 15,000 random pairs of programs gave no 500. Bugs 1 and 4
also showed among 3,900 edits whose right answer was known. Below, `|` separates a program's lines.

### Bugs, worst first

1. **Taking speeds gives an untouched cut the feed of a cut that the machinist added.**
   - Approve `G0 X0 Y0 Z1|G1 Z-1 F20|X10 F200`. The return adds a fast approach:
     `G0 X0 Y0 Z1|G1 Z0.1 F500|G1 Z-1 F20|X10 F220`. Take its speeds.
   - Only F200 should change, to F220. The plunge to Z-1 has F20 in both files (rule 14).
   - It made `G0 X0 Y0 Z1|G1 Z-1 F500|X10 F220`, which plunges 25 times too fast. The return's list of
     changes says that Z-1 became Z0.1, that F20 became F500, and that the untouched plunge was added.
   - So it goes for an added pass. Approve `G0 X0 Y0 Z1|G1 Z-1 F20|X5 F50|X0`, and send back
     `G0 X0 Y0 Z2|G1 Z-0.5 F20|X5 F500|X0|G1 Z-1 F20|X5 F50|X0`. That should be `nothing_to_take`, but the
     finishing pass got F500. A dropped pass, and three positions moved by a micron, also mixed up feeds.
2. **A feed per minute can still become a feed per turn.**
   - Approve `G98|G1 X1 F0.5|G99|M98 P1000`, and take the speeds of `G98|G1 X1 F40|M98 P1000`.
   - README.md promises `cannot_take`, since neither file calls P1000 at F40 a turn.
   - It made `G98|G1 X1 F40|G99|M98 P1000`.
   - Likewise `#1=99|G#1|G1 X1 F0.01`, with the return `#1=98|G#1|G1 X1 F40`, made `#1=99|G#1|G1 X1 F40`.
     README.md promises `cannot_take` where it isn't sure that the modes are the same.
3. **With the usual two-line G76, a lathe's turning feed is taken for the thread's pitch.**
   - Approve `S3000 M3|G71 P10 Q20 U0.05 F0.05|N10 G0 X1|N20 G1 Z-2|S800|G76 P010060 Q10 R0.01|G76 X0.8 Z-1.5 P100 Q30 F0.25`,
     and send it back with F0.06 for F0.05.
   - It should be `speed`, and F0.06 should be taken, as happens without the first G76 line. That line
     cuts nothing, and the thread names its own pitch, F0.25 in both files.
   - It was quarantined, and taking its speeds got `nothing_to_take`. With S2500 for S3000 as well, the
     new file had S2500 and the old F0.05, with no warning.
4. **An added or dropped cut is listed as cosmetic.**
   - List the changes of the added pass in bug 1.
   - None should be cosmetic, since each line that differs is a changed or added move.
   - The return's line 4, the cut `X0`, is listed as an added cosmetic line. The verdict is rightly `shape`.
5. **GOTO in a quoted message makes renumbering a shape change.**
   - Approve `N10 MSG("GOTO PARK")|N20 G1 X1 F80`, and send it back with N30 for N20.
   - It should be `cosmetic`, as it is with `"GO PARK"`. Nothing jumps to that line (rule 3).
   - It was quarantined.

### Gaps for the owner to decide

Each was tried. README.md or NOTES.md names these:
- These edits are `cosmetic`, though they move the tool differently on some controls:
  - Dropping the G0 of `G0 X5` after a lathe's `G0 X1 Z0|G90 X0.9 Z-2`, or a repeated `G0 X1 Z0` after T0202.
  - `X10.` to `X10`, `X1 F80;Y2;` to `X1 F80;Y3;`, and `X(#1)-2` to `X(#2)-2`.
  - Dropping a repeated chamfer in a file that has a Y, or a repeated F under G93.
  - Dropping a repeated position on a G40 line, after M60, or in a `GOTOB` loop that turns G91 on.
- A changed pitch is only `speed` in `F0.25|G32 Z-1 F#1`, `F0.25|G#1 Z-1` and `G32 Z-1 F0.25|G80|Z-2 F0.5`.
  Taking speeds copies it in the last two.
- With `"tools":[1]`, changing the F of `T1|G1 X1 F80|T2|CYCLE81(1,0,1,-2)` to F900 gives T2 that feed too.
- A file that was replaced under the old build gets `bad_edited_from`, if no return was compared with it.

They don't name these:
- T2 gets T1's new feed in the same way if it cuts in another file, by `M98 P1000`.
- `M19 S90` to `M19 S180` is `speed`, and is taken, though there S is the spindle's angle.
- `G10 L50|N1320 P1 R5|G11` with N1321 is `cosmetic`, though there N says which parameter is set.
- A misspelled `?edited-from=` is ignored. An old edit is then compared with the newer file, so accepting
  it undoes the lead's changes without `replaces`.
