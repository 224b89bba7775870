# Notes

## Open questions
- **Which controls does the workshop use?** We assume the common ISO codes, in which G90 and G91 mean
  absolute and incremental. Some lathes use G90 and G94 as cutting cycles. On those, leaving out a
  position or a G0 just after such a cycle could wrongly be called cosmetic.
- **Is `X1` the same as `X1.`?** Yes, since the spec compares exact decimals. A control that reads a
  number without a point as microns would disagree, and such an edit is called cosmetic.
- **Is a position still in force after a tool change?** After a plain T word it is, as the spec says.
  After M6 it isn't. On a lathe where T alone applies new offsets, that's too lenient.
- **Is a value still in force after a word that may have changed it?** We say no, so leaving out the
  second X5 of `X5`, `G28`, `X5` is a shape change. Where we can't tell, we'd rather quarantine a
  harmless edit than pass a harmful one. The cases are under "Reading a program".
- **Must an unrecognized word have changed to quarantine a file?** We read it that way. One that's
  added, removed, edited or moved quarantines. One that's the same in both files doesn't.
- **Can the lead release a quarantined file?** Yes, but only by saying so in the decision.
- **Is a file approved for the workshop, or for one machine?** For one machine. Accepting an edit
  from one machine changes nothing for the others.

## Rules that must always hold
1. A file comes back byte for byte as it was uploaded, and is never changed or deleted.
2. A changed position, tool or unrecognized word quarantines the file, even if it's one micron.
3. Comments, line numbers, trailing zeros and leaving out a value that's in force are only cosmetic.
4. Only the lead changes which file a machine downloads.
5. No machine downloads a returned file that the lead hasn't accepted, or a quarantined one that the
   lead hasn't released.
6. Accepting an old edit never silently undoes a newer approval.
7. A machine can't read or send back another machine's programs.

## Reading a program
- A comment is in parentheses or after a semicolon. A line ends at LF, CR LF or CR.
- A word's case, the blanks around it, leading zeros and a plus sign don't matter. Nor does the order
  of a line's words, unless they have the same letter.
- X, Y, Z, A, B and C are positions, T is the tool, and F and S are speeds. These persist, and so do
  the modes that src/blocks.stet lists, such as G0 to G3, G20 and G54. A changed mode is a shape change.
- I, J, K and R count on their own line only. So does every unrecognized word, including each M code.
- Under G91 every position is a move, and in a cycle so is every line that has a position.
- No position is in force after a change of units, work offset or cycle, after M0, M1 or M6, or after
  a G code that homes the machine or that we don't know. U, V, W, H, G43, G44 and G49 affect one axis.
- No value is in force after a subprogram's call, start or end, after G50, or at a jump's target.
- A line that has anything but words, such as a macro, `%`, a leading `/` or an unclosed comment, is
  compared whole, and no value is in force after it. Parentheses with no blank before them are part
  of such a line. The same goes, apart from the parentheses, for G10, G65, G66 and a word of over 256
  characters.
- A line number is an N word at the start of a line. It counts if a GOTO, M97 to M99 or G70 to G73
  refers to it.
- While threading or tapping, F and S set the pitch, so changing them is a shape change.
- Speeds are compared at each move, at each unrecognized word and at the end of the file.

## The service
- Every return waits for the lead, even an identical one. A decision is final, but the lead can
  approve an earlier file again.
- A return is refused if the machine has no approved file of that program, or has 1,000 returns
  waiting.
- A changed value is listed once for as long as it lasts. A change of line endings isn't listed, and
  a line is shown only up to 1,000 bytes.
- A name has 1 to 100 letters, digits, dots, dashes or underscores, and doesn't begin with a dot.
- To add another lead, or after a lost password, start the server with a new `LEAD_NAME`.
