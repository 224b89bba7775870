# Notes

## Open questions
- **Must an unrecognized word have changed to quarantine a file?** We read it that way. One that's
  added, removed, edited or moved quarantines. One that's the same in both files doesn't.
- **Can the lead release a quarantined file?** Yes, but only by saying so in the decision.
- **Is a file approved for the workshop, or for one machine?** For one machine. Accepting an edit
  from one machine changes nothing for the others.
- **Is `X1` the same as `X1.`?** Yes, since the spec compares exact decimals. A control that reads a
  number without a point as microns would disagree, and such an edit is called cosmetic.

## Rules that must always hold
1. A file comes back byte for byte as it was uploaded, and is never changed or deleted.
2. A changed position, tool or unrecognized word quarantines the file, even if it's one micron.
3. Comments, line numbers, trailing zeros and leaving out a value that's in force are only cosmetic.
4. Only the lead changes which file a machine downloads.
5. No machine downloads a returned file that the lead hasn't accepted, or a quarantined one that the
   lead hasn't released.
6. Accepting an old edit never silently undoes a newer approval.
7. A machine can't read or send back another machine's programs.
