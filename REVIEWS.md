# Reviews

Still open are the first review's bugs 3 and 5, the second's bug 3, and every gap but the lowered spindle limit.

## 2027-01-08, at 61acb20

Tried on the built server: good and bad `edited_from` ids, strangers and other machines' keys, retries,
racing decisions, a kill while busy, the old build's data, the quota, G98 and G99 spelled in many ways,
and the largest files (under 6 s a request). 15,000 random pairs of programs gave no 500. Bugs 1 and 4
also showed among 3,900 edits whose right answer was known. Below, `|` separates a program's lines.

### Bugs, worst first

1. **Taking speeds gives an untouched cut the feed of a cut that the machinist added.**
   - Approve `G0 X0 Y0 Z1|G1 Z-1 F20|X10 F200`. The return adds a fast approach:
     `G0 X0 Y0 Z1|G1 Z0.1 F500|G1 Z-1 F20|X10 F220`. Take its speeds.
   - Only F200 should change, to F220. The plunge to Z-1 has F20 in both files (rule 14).
   - It made `G0 X0 Y0 Z1|G1 Z-1 F500|X10 F220`, which plunges 25 times too fast. The return's list of
     changes says that Z-1 became Z0.1, that F20 became F500, and that the untouched plunge was added.
   - So it goes for an added pass. Approve `G0 X0 Y0 Z1|G1 Z-1 F20|X5 F50|X0`, and send back
     `G0 X0 Y0 Z2|G1 Z-0.5 F20|X5 F500|X0|G1 Z-1 F20|X5 F50|X0`. That should be `nothing_to_take`, but the
     finishing pass got F500. A dropped pass, and three positions moved by a micron, also mixed up feeds.
2. **A feed per minute can still become a feed per turn.**
   - Approve `G98|G1 X1 F0.5|G99|M98 P1000`, and take the speeds of `G98|G1 X1 F40|M98 P1000`.
   - README.md promises `cannot_take`, since neither file calls P1000 at F40 a turn.
   - It made `G98|G1 X1 F40|G99|M98 P1000`.
   - Likewise `#1=99|G#1|G1 X1 F0.01`, with the return `#1=98|G#1|G1 X1 F40`, made `#1=99|G#1|G1 X1 F40`.
     README.md promises `cannot_take` where it isn't sure that the modes are the same.
3. **With the usual two-line G76, a lathe's turning feed is taken for the thread's pitch.**
   - Approve `S3000 M3|G71 P10 Q20 U0.05 F0.05|N10 G0 X1|N20 G1 Z-2|S800|G76 P010060 Q10 R0.01|G76 X0.8 Z-1.5 P100 Q30 F0.25`,
     and send it back with F0.06 for F0.05.
   - It should be `speed`, and F0.06 should be taken, as happens without the first G76 line. That line
     cuts nothing, and the thread names its own pitch, F0.25 in both files.
   - It was quarantined, and taking its speeds got `nothing_to_take`. With S2500 for S3000 as well, the
     new file had S2500 and the old F0.05, with no warning.
4. **An added or dropped cut is listed as cosmetic.**
   - List the changes of the added pass in bug 1.
   - None should be cosmetic, since each line that differs is a changed or added move.
   - The return's line 4, the cut `X0`, is listed as an added cosmetic line. The verdict is rightly `shape`.
5. **GOTO in a quoted message makes renumbering a shape change.**
   - Approve `N10 MSG("GOTO PARK")|N20 G1 X1 F80`, and send it back with N30 for N20.
   - It should be `cosmetic`, as it is with `"GO PARK"`. Nothing jumps to that line (rule 3).
   - It was quarantined.

### Gaps for the owner to decide

Each was tried. README.md or NOTES.md names these:
- These edits are `cosmetic`, though they move the tool differently on some controls:
  - Dropping the G0 of `G0 X5` after a lathe's `G0 X1 Z0|G90 X0.9 Z-2`, or a repeated `G0 X1 Z0` after T0202.
  - `X10.` to `X10`, `X1 F80;Y2;` to `X1 F80;Y3;`, and `X(#1)-2` to `X(#2)-2`.
  - Dropping a repeated chamfer in a file that has a Y, or a repeated F under G93.
  - Dropping a repeated position on a G40 line, after M60, or in a `GOTOB` loop that turns G91 on.
- A changed pitch is only `speed` in `F0.25|G32 Z-1 F#1`, `F0.25|G#1 Z-1` and `G32 Z-1 F0.25|G80|Z-2 F0.5`.
  Taking speeds copies it in the last two.
- With `"tools":[1]`, changing the F of `T1|G1 X1 F80|T2|CYCLE81(1,0,1,-2)` to F900 gives T2 that feed too.
- A file that was replaced under the old build gets `bad_edited_from`, if no return was compared with it.

They don't name these:
- T2 gets T1's new feed in the same way if it cuts in another file, by `M98 P1000`.
- `M19 S90` to `M19 S180` is `speed`, and is taken, though there S is the spindle's angle.
- `G10 L50|N1320 P1 R5|G11` with N1321 is `cosmetic`, though there N says which parameter is set.
- A misspelled `?edited-from=` is ignored. An old edit is then compared with the newer file, so accepting
  it undoes the lead's changes without `replaces`.

## 2027-01-08, at 8bcecdc

The code is as it was at the review above, so its bugs stand. This one looked elsewhere, on the built server:
- Each F and S edited in turn in 15 hand-written mill and lathe programs, with taps, subprograms, loops and probing.
- Lower-case macros, print statements, and omitted values beside other codes.
- Thousands of edits at once, in repetitive files and in a 230,000-line surface.
- Odd queries and JSON, paging, uploads cut short, a changed password, two servers on one folder, and each
  data file cut short or with a bit flipped. These showed no bug, and no data was silently lost.

### Bugs, worst first

1. **In lower case, a dropped cut or a moved jump target is `cosmetic`, if a variable gives the code or the target.**
   - Approve `#1=91|g#1|g1 x1 f80|x1|m30`, and send it back without the line `x1`.
   - It should be `shape`, as it is in capitals. The tool stops 1 mm short (rule 8), and NOTES.md says that
     case doesn't matter and that `G#1` counts as G91.
   - It was `cosmetic`, and so wasn't quarantined. So was dropping an `x1` from
     `#1=81|g0 x0 y0 z1|g#1 z-1 r1 f50|x1|x1|g80`.
   - Approve `#1=10|g1 x0 f80|m97 p#1|m30|x2|n10 x3|m99`, and move `n10` up to the `x2` line, which adds a
     cut. That was `cosmetic` too, and is `shape` in capitals. So it goes for `m99 p#1` and `g71 p#1 q#2`.
2. **The text of a print statement is read as words, which can hide a changed pitch.**
   - Approve `S500 M3|G1 X1 F80|DPRNT[TAP*S0.8]|G84 Z-2 R1 F100|G80`, and send it back with S600 for S500.
   - It should be `shape`, as it is with `DPRNT[TAP*0.8]`. That line only prints, so the tap's pitch goes from
     0.2 to 0.167 (rule 11). Taking speeds should leave S500 (rule 13).
   - It was `speed`, and taking its speeds made a file that taps at S600. So it goes for F0.2 to F0.3 in
     `G99|G0 X1 Z0|G1 X0.8 F0.2|DPRNT[FEED*F#1[13]]|G32 Z-1`.
   - Approve `T0101|S4000 M3|DPRNT[M6*STUD]|G1 X1 F0.01|T0202|G1 X2 F0.02`, send back F0.03 and F0.04, and take
     its speeds with `"tools":[101]`. Only F0.01 should change, as with `DPRNT[STUD]`. T0202 got F0.04 too.
3. **Leaving out a position that's in force quarantines the file, if its line has M0, M1 or M6.**
   - Approve `G0 X1 Y1 Z1|X1 Y1 Z20 M0|X3`, and send it back with `Z20 M0` as its second line.
   - It should be `cosmetic`, as it is with M8, or with M0 on the next line. SPEC.md says that this never
     counts as a change, and NOTES.md puts positions in doubt only after those codes.
   - It was quarantined as a changed position. README.md's "Leaving out…", under what's proved, reads as if
     it covered this edit.

The earlier bugs 1 and 4 need no added or dropped line. With every Z of the large surface raised by 0.002,
and F220 for F200, over 3,000 changes were listed as cosmetic, and the made file had F200 in some places.

### Gaps for the owner to decide

Each was tried, and none is listed above. README.md or NOTES.md names these:
- A lathe on which M6 closes the chuck has no tools, as far as taking speeds goes. With the approved
  `M6|T0101|S4000 M3|G1 X1 F0.01`, a return with T0303 and F0.2 gives T0101 that feed.
- Taking speeds doesn't see a lathe's G90 after a G0, or a G71 with no U or W, as a cut. Sending back S6000 and
  F0.02 for `S4000 M3|G0 X5 Z1|G71 P10 Q20 D0.2 F0.05|N10 G0 X1|N20 G1 Z-2 F0.01` made S6000 with the old F0.05.
- A changed pitch is only `speed`, and is taken, under a code that isn't in NOTES.md's list, such as G84.1,
  G184 or a shop's own macro code. So it is in a G1 after G63.
- These are `cosmetic`:
  - Dropping an X1 from `O2000|G1 X1 F80|X1|M99`, which another file may call under G91.
  - Dropping the last X1 of `G91|IF[#1EQ1]THEN|G90|ENDIF|G1 X1 F80|X1`.
  - Dropping an unchanged Z after a new H, or the S2000 after `G92 S2000`.

They don't name these:
- A lowered spindle limit is left behind with no warning. Sending back `G50 S3000|G96 S90` for
  `G50 S6000|G96 S60` made `G50 S6000|G96 S90`, which at small diameters turns faster than either file.
- These are `cosmetic`:
  - Dropping the second A45 of `G1 X1 Z0 F0.02|X2 A45|Z-3|X3 A45`. On many lathes A is that line's taper angle.
  - Moving a line number that only another file jumps to, as by `M98 P2000 Q100` or `M99 P100`.
  - Dropping the second S100 of `G96 S100|…|G97 S100`, or the second F2 of `G1 X1 F80|G4 F2|X2 F2`.
- A byte order mark or a closing Ctrl-Z, which an editor or a transfer may add, quarantines the file.
