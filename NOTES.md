# Notes

README.md explains the terms that are used here.

## Open questions
- Which of README.md's limits should be mended? Several break the rules below, and two of those hadn't
  been reported before:
  - A changed pitch on a subprogram's O line is only `speed` (rule 3).
  - Dropping a repeated position after `G90+#1` and a G1 is `cosmetic` (rule 2).

## Rules that must always hold
1. A file comes back byte for byte as it was uploaded, and is never changed or deleted.
2. A return is quarantined if it adds or drops a cut, or changes a position, tool or unrecognized word. That
   holds for one micron, in lower case as in capitals, and in whatever order the file's own lines run.
3. A return that changes a thread's pitch is quarantined, whatever lines lie between the F or S and
   the thread, and whatever the program prints. The exception is an F or S that a variable has replaced.
4. Comments, line numbers, extra zeros and leaving out a value that's in force are only cosmetic. Comments
   and zeros are so on macro and skippable lines too.
5. The worst change that the lead is shown for a new return agrees with its verdict.
6. A return's verdict, and any file made from its speeds, rest on the file in its `compared_with`. That's
   always one that is or was approved for its machine and program.
7. A file made by taking a return's speeds cuts exactly the shape of its approved file, threads included.
8. None of that file's cuts runs at an F or S that the cut has in neither file, even if the return adds
   or drops other cuts.
9. Only the lead changes which file a machine downloads. No machine downloads a return, or a file made from
   one, that the lead hasn't accepted, or a quarantined one that the lead hasn't released.
10. Accepting an old edit never silently undoes a newer approval.
11. A machine can't read or send back another machine's programs.
12. A removed lead can do nothing, and no machine loses its key or its programs by that.

## Reading a program
- A comment is in parentheses or after a semicolon. It ends at its first `)`, so editing the FLAT of
  `(TOOL (3MM) FLAT)` quarantines the file. A line ends at LF, CR LF or CR.
- On a line with G47, and on an M98 line with no P word, quoted name or `<name>`, text in
  parentheses is compared byte for byte, even if it's nested. After a semicolon it's still a comment,
  and parentheses that hold a value, as in `X=COS(30)`, are read as on any other line.
- A word's case, the blanks around it, leading zeros and a plus sign don't matter. Nor does the order
  of a line's words, unless they have the same letter.
- X, Y, Z, A, B and C are positions, T is the tool, and F and S are speeds. These persist, and so do
  the modes that src/codes.stet lists, such as G0 to G3, G20 and G54. A changed mode is a shape change.
- In a file that has no Y word, C may be a chamfer. So every C counts there, even a repeated one, unless
  G0 is surely in force on its line, as it still is in a drilling cycle that follows it. `Y#1` is a Y
  word, but a Y in a comment, a text or a name isn't.
- I, J, K and R count on their own line only. So does every unrecognized word, including each M code.
- An unrecognized word quarantines a file only if it's added, removed, edited or moved.
- Under G91 every position is a move. In a cycle, and from G66 to G67, so is every line that has a
  position. A G code that we don't know counts as a cycle, and one such as `G#1` as G91 too.
- A cycle's positions can't be left out of the line that begins it, even if the tool is there already.
  Nor can a repeated R, or an unchanged position after G80.
- Control may arrive from elsewhere after a call (M97, M98, M198, G65, G66, a lathe's G70), at a jump's
  target, after a loop's DO or END, after the last line that G70 to G73 run, and at the start of each
  program but the first. The first counts too if the file may go back there, by M99 in the main program
  or by calling it. No value is in force in those places.
  - If the file has G91 anywhere, it counts as on until the next G90.
  - If the file has a cycle anywhere, one counts as on until G80 or G0 to G3.
  - G66 and threading count as on if they're on at any of the file's calls, jumps or returns.
  - Each move under G66 is a call too, if the file has an M99 and so may hold the macro.
  - Only a line of plain words that can't be skipped ends any of those, so `G90 X#1` doesn't.
- No position is in force after a change of units, work offset or cycle, after M0, M1 or M6, or after
  a G code that homes the machine or that we don't know. U, V, W, H, G43, G44 and G49 affect one axis.
  An H on a line with G43 or G44 leaves C in force. The X of `X1 U1` isn't in force afterwards.
- No mode but G90 or G91 is in force after a G code that we don't know, such as G41.1, even one that's
  named on its line. A code that we know cuts a thread replaces only G0 to G3.
- G54 to G59 choose another work offset if their line has a P that no other code takes.
- G54.1 chooses a work offset by its P, and counts even if it's repeated. The positions on its line are
  in force afterwards, and earlier ones aren't. No position is in force after G69. Neither code replaces
  any other mode, or begins or ends a cycle.
- A line that names a cycle and then ends it, as `G81 G0` does, leaves neither in force. It may drill,
  and isn't the same line as `G0 G81`.
- No value but G91 or a cycle is in force after G50 or the first O word, and no position after G67.
- A line is also compared whole if it has a `%`, an unclosed comment or a word of over 256 characters.
- After a line that's compared whole, only G91 and a cycle stay in force, and not even those if the line is
  a call or names their end. But two kinds of such line leave other values in force:
  - A line that only sets one variable numbered from 1 to 999, by arithmetic and the usual functions,
    leaves them all.
  - A line of plain words with a leading `/` leaves those that are the same whether it runs or not.
- On a line that has anything but words, numbers are exact decimals too, and a blank matters only
  between two numbers. Parentheses are part of the line after an operator or a name, such as COS or
  CYCLE81, with or without a blank. So they are after `[` or a letter with no number, unless a number,
  `#` or `[` comes next, as in `Z(DEPTH)#1`. Elsewhere they're a comment, also after GOTO, DO or END and
  its number. Any other edit to the line is a shape change, even to a letter's case, though the line
  means the same in either.
- What DPRNT or BPRNT prints names no speed, tool, position, code or jump, though its line is compared
  whole. It runs to the matching `]`, or else to the end of the line.
- Text in double quotes, and a name in angle brackets such as `<REV1.10>`, is compared byte for byte.
  Nothing in it is a comment. The digits of a bare name count too, so POCKET01 isn't POCKET1.
- A line number is an N word at the start of a line. It counts if a GOTO, M97 to M99 or G70 to G73
  refers to it. A G70 to G73 with a fraction in its P or Q refers to none.
- An F or S that isn't in force but may still be set counts as a pitch, which the lead is shown as `F50?`.
- Only G0 to G3, G80 or a drilling cycle that we know ends threading.
- An F or S is surely replaced by a later one, even `F#1` or the F80 of `X#1 F80`. It isn't by one after
  a `/` or an IF, on a line with G10, G65 or G66, or beside #4109 or #4119, which hold F and S. Nor is it
  by the F of G4, the S of G50, or the S of a G92 with no X, Z, U or W. Both may be the pitch then.
- The lead is shown `F?x2` if two lines may have replaced a pitch's F, and likewise for S.
- If a thread's F or S isn't named after the last place where control may arrive, it may come from
  anywhere. That letter then counts as a pitch at each of the file's calls, jumps, loops and returns.
- G32 to G36, G33.1, G63, G74, G76, G78, G84, G84.2, G84.3, G88 and G92 count as threading or tapping.
- G66.1 is read as G66 is.
- Speeds are compared at each move, at each unrecognized word and at the end of the file.

## Lining up two files
- The list of changes lines moves up as taking speeds does. They keep their order, and match on every axis.
- Here an axis is where the last move above put it, even past a cycle, a stop or a macro line. It has no
  position after M6, G28, G30, a call, a loop's DO or END, or a program's end. `X#1` is the same as `X#1`.
- Under G91, a line's written distances stand for its whole position. U, V, W and a lathe's H stand for
  their axis's, on their own line.
- If as many moves can line up in several ways, they stay in step if they can. Otherwise those with the same
  tool, modes and other words are preferred, and first those that have the same speeds too.

## Taking a return's speeds
- `X#1`, `/X1`, `U1` and `G28 Z0` are moves. The positions of G10, G65 and G66 aren't, nor those of G4,
  G50 and G52 on a line without G0 to G3.
- The modes that say what a speed means are the last named units, feed mode (G93 to G95), spindle mode, and
  G98 or G99. Naming none differs from naming one. A code such as `G#1` may have set any of them.
- A cut keeps its own speeds if its partner alone cuts a thread. The cuts before it take their partners'.
- A cut's tool is the last T named, so T0101 is 101. In a file that has M6, a T counts only once an M6
  runs, on its line or later. A cut before any tool has none.
- "Last" and "first" follow the file's calls, jumps and loops, so a subprogram has its caller's tool and
  speeds. Another file that's called may change F and S, but is taken to leave the tool and modes alone.
- From an F or S that may set a thread's pitch to the end of that thread, that letter stays as approved.
  If the approved file gives the thread none, none is added on the way to it.
- The S of `G#1` counts as a limit on the spindle. A limit that may be skipped differs from one that can't be.
- The new file has the approved file's bytes. Only F and S words are edited or added, and never on a line
  that's compared whole, or where that letter may not be a speed.
  - A word's number is edited to suit the first cut that it governs. If it suits that cut already, or
    governs none, it stays.
  - A cut that then needs another value gains a blank, the capital letter and the number, straight after
    its line's last word, F before S.
  - A number is spelled as in the file that it comes from.
- The new file counts among its machine's 1,000 waiting returns, and gets 413 if it would be over 4 MiB.

## The service
- A file is approved for one machine. Accepting one machine's edit changes nothing for the others.
- A decision is final, but the lead can approve an earlier file again.
- A comparison that has waited 30 s for its turn gets 429, and nothing is stored.
- A return is refused if the machine has no approved file of that program, or has 1,000 returns
  waiting. The first is 404 `not_approved`, whatever `edited_from` says.
- A file that was replaced before the service had `edited_from` can be named only if a return of that
  machine was compared with it, or it's that machine's own accepted return. For any other, the lead can
  approve it again, and then the newer one.
- An empty `edited_from` gets `bad_edited_from`, so that a script that lost the id is noticed.
- A stored verdict stays as it is. A list of changes, and the verdict in that reply, follow today's
  rules, so for an older return they may differ from it.
- A changed value is listed once for as long as it lasts, but a pitch at each move. An added or dropped
  move is shown with its new modes and speeds. A change of line endings isn't listed, and a line is
  shown only up to 1,000 bytes.
- A name has 1 to 100 letters, digits, dots, dashes or underscores, and doesn't begin with a dot.
- `REMOVE_LEAD` ignores a name's case, as logging in does. If it's empty, it's as if it weren't set.
