# Machine Programs Sent Back

Machinists in a watch workshop often adjust a cutting program at the machine, and then send it back.
This HTTP service stores those programs, and tells the workshop's lead what each edit really changes.
The lead then decides which file that machine downloads next.

The file that a machine downloads is its *approved* file, and one that it sends back is a *return*.
The service compares the two, and gives the return one of four *verdicts*:

| Verdict | What it means |
|-|-|
| `identical` | The bytes are the same. |
| `cosmetic` | The machine does the same things. Only comments, line numbers, zeros or repeated values differ. |
| `speed` | It makes the same moves at another feed (F) or spindle speed (S). Both are called *speeds* here. |
| `shape` | Something else changed, such as a position, a tool, a thread's pitch or an unrecognized word. |

Every return waits for the lead to accept or reject it. A shape change *quarantines* the file, so that
the lead can accept it only by choosing to *release* it. The lead can also *take its speeds*, which
makes a new file with the approved shape and the return's speeds.

## Running it

Build and start the server. The first start adds the lead's account.

    stet build
    LEAD_NAME=lead LEAD_PASSWORD='tourbillon cage' tmp/main

Run the rest in another shell, with curl 7.82 or later and Python 3. First the lead logs in, adds a
machine, and approves a program for it:

    U=127.0.0.1:8080
    field() { python3 -c "import json, sys; print(json.load(sys.stdin)['$1'])"; }
    LEAD="Authorization: Bearer $(curl -s $U/login --json '{"name":"lead","password":"tourbillon cage"}' | field token)"
    curl -s -H "$LEAD" $U/machines --json '{"name":"mill"}' | field name
    MILL="Authorization: Bearer $(curl -s -H "$LEAD" -X POST $U/machines/mill/key | field key)"
    BRIDGE=$U/machines/mill/programs/bridge.nc
    FILE=$(printf 'T1 S9000\nG1 X1.25 F80\n' | curl -s -H "$LEAD" $U/programs/bridge.nc/files --data-binary @- | field id)
    curl -s -H "$LEAD" -X PUT $BRIDGE --json "{\"file\":\"$FILE\"}" | field program

The machine downloads the program, and sends it back one micron wider and a little faster. The lead
asks what changed:

    BACK=$(curl -s -H "$MILL" $BRIDGE | sed 's/X1.25 F80/X1.251 F90/' |
      curl -s -H "$MILL" $BRIDGE/returns --data-binary @- | field id)
    curl -s -H "$LEAD" $U/files/$BACK/changes

The reply lists the worst change first. It's laid out here for reading, with the approved file's id
left out:

```json
{
  "compared_with": "…",
  "verdict": "shape",
  "counts": {"shape": 1, "speed": 1, "cosmetic": 0},
  "changes": [
    {
      "kind": "shape",
      "about": "position",
      "approved": {"line": 2, "text": "G1 X1.25 F80", "words": "X1.25"},
      "returned": {"line": 2, "text": "G1 X1.251 F90", "words": "X1.251"}
    },
    {
      "kind": "speed",
      "about": "feed",
      "approved": {"line": 2, "text": "G1 X1.25 F80", "words": "F80"},
      "returned": {"line": 2, "text": "G1 X1.251 F90", "words": "F90"}
    }
  ],
  "next": null
}
```

The lead wants the feed but not the micron, and so takes the return's speeds and accepts the new file.
The machine's next download has `G1 X1.25 F90`:

    MADE=$(curl -s -H "$LEAD" $U/files/$BACK/speeds --json '{}' | field id)
    curl -s -H "$LEAD" $U/files/$MADE/decision --json '{"choice":"accept"}' | field status
    curl -s -H "$MILL" $BRIDGE

An old program may stay in a machine's control after the lead approves a newer one. So a return can say
which file it was edited from, by the `x-file-id` header of its download. It's then compared with that
file, and shows only the machinist's changes. This prints `cosmetic`:

    printf 'T1 S9000\nG1 X1.250 F80 (CHECKED)\n' |
      curl -s -H "$MILL" "$BRIDGE/returns?edited_from=$FILE" --data-binary @- | field verdict

### Settings

The server listens on `HOST` and `PORT` (127.0.0.1:8080), and keeps its data in `DATA` (./data).

A file may have 4 MiB and 250,000 lines. Comparing two of the largest usually takes a few seconds and
400 MB. Give the server 4 GB to cover the worst ones, two at a time. Listing a return's changes takes
about twice as long as its verdict, and taking its speeds three times.

To add another lead, or after a lost password, start the server with a new `LEAD_NAME`. To remove a lead
who has left, name them in `REMOVE_LEAD`. The new lead is added first:

    LEAD_NAME=bea LEAD_PASSWORD='balance spring' REMOVE_LEAD=lead tmp/main

A removed lead's password and tokens get 401 for good, and `LEAD_NAME` won't add that name again. Files,
decisions, approvals, machines' keys and other leads stay as they were. If the name isn't a lead's,
the server logs a warning and starts. If no lead would be left, it removes nobody and exits with 2.

## Routes

| For the lead | |
|-|-|
| `POST /login`, `POST /logout` | Logging in takes `name` and `password`, and gives a bearer `token`. |
| `PUT /password` | Takes `password` and `new_password`. |
| `POST /machines`, `GET /machines` | Adds a machine by its `name`, or lists them. |
| `POST`, `DELETE /machines/:machine/key` | Gives the machine a new `key`, shown once, or revokes it. |
| `POST /programs/:program/files` | Stores the body as an original. No machine gets it yet. |
| `PUT /machines/:machine/programs/:program` | Approves a `file` for that machine: an original, or a return that was accepted. |
| `GET /files` | Lists files, newest first. Filter by `machine`, `program` or `status`. |
| `GET /files/:id`, `GET /files/:id/content` | Shows a file's details, or its bytes. |
| `GET /files/:id/changes` | Lists its changes, worst first. `against` names another file to compare with. |
| `POST /files/:id/decision` | `choice` is `accept`, `reject`, or `release` to accept a quarantined file. If the file that's approved now isn't this one's `compared_with`, `replaces` has to name it. |
| `POST /files/:id/speeds` | Makes a new `pending` return: the file that this one was compared with, at this one's speeds. Its `made_from` is this one's id. The body is `{}`, or lists the `tools` whose speeds are wanted. |

| For that machine's key, or the lead | |
|-|-|
| `GET /machines/:machine`, `GET /machines/:machine/programs` | Shows the machine, or lists its approved files. |
| `GET /machines/:machine/programs/:program` | Downloads the approved file. Its id is in `x-file-id`. |
| `POST /machines/:machine/programs/:program/returns` | Stores the body, and compares it with the file that `?edited_from=` names, or else with the approved one. That file's id is its `compared_with`. |

A file's `status` is `original` if the lead uploaded it, and otherwise `pending`, `quarantined`, `accepted`
or `rejected`. `edited_from` has to name a file that is or was approved for that machine and program. Any
other id gets 409 `bad_edited_from`, and nothing is stored.

Lists of files, programs and changes take a `limit` of 1 to 500, and `from` with the last page's `next`.
A write may have an `idempotency-key` header, which makes it safe to retry. `GET /healthz` needs no sign-in.

## How programs are compared

The service follows each file as a machine's control would, by the common ISO codes. NOTES.md has the
exact rules. Both pages use these terms:

- A *word* is a letter and a number, such as `X1.25`. A *code* is a G or M word.
- A value is *in force* if the control surely still has it from an earlier line, so it can be left out.
- A *mode* is a code that stays in force, such as G21 for millimeters or G91 for relative positions.
- A *cycle* is a mode that drills or cuts again at each position that it's given, such as G81.
- A *macro line* has something other than words, such as the variable in `X#1`. A *skippable line* begins
  with `/`, and the operator chooses whether it runs.
- Those lines, and those with G10, G65 or G66, are *compared whole*. The service treats the line as one
  unrecognized word, so even a changed F there is a shape change.
- A *step* is a move, a tool change or another command, together with the values that are in force for it.
- A *cut* is any move but a rapid one, which is a G0 outside a cycle.
- While a machine taps or cuts a thread, F and S set the thread's *pitch*, and so are part of the shape.

## How speeds are taken

Each approved cut takes the F and S of its *partner*, which is the same cut in the return. To find the
partners, the service first lines up the moves that end at the same position. Two cuts that line up are
partners, and a cut that lines up with a rapid move has none. In each *gap* between those moves, the cuts
are partners in order if the files have equally many, and have no partners if one file has none. Any other
gap is a *guess*, in which any cut of the one file may belong to any of the other.

A cut keeps its own speeds if it has no partner, or if the lead lists `tools` and leaves its tool out. So it
does if its partner has another tool, or other modes that say what a speed means. A pitch is never taken.

A refusal stores nothing. An original gets 409 `not_returned`, and a return that would change no cut's speed
gets 409 `nothing_to_take`. The reply is 409 `cannot_take`, with an approved line that's in the way, if:

- Some pair in a guess would change an approved cut's speed, as when a return changes a depth and adds an
  approach to it. Listing the other `tools` still takes theirs.
- A cut needs another speed, but its line is compared whole, or the letter may not be a speed there.
- A cut needs a speed that can't be written as a number, and wouldn't surely have it anyway. There are four kinds:
  - It has no speed at all, as when the return drops the only S, or adds one above a cut that has to
    keep none.
  - Its speed is a variable, as in `F#1`. That's the same in both files only if they set and use alike all
    the variables behind their speeds and tools.
  - Its speed depends on which lines ran, or another file, G4's F, G50's S or a macro's argument may have
    replaced it. That's the same in both files only if all that may lead to it is, and they have the same
    calls, jumps and loops, and the same places where a speed, tool or mode may or may not be set.
  - Its speed has over 256 characters.
- A cut's speed may differ from its partner's, and it isn't sure that its tool is wanted, or that the two
  have the same tool and modes. So it goes for a subprogram that two tools share, if only one is named.
  A mode that `G#1` may have set, or that depends on which lines ran, is the same only if both files have
  the same such codes and conditions, and set the variables behind them alike.
- An S would change, and the two files don't name the same limits on the spindle, in the same order. A
  limit is the S of G50, or of a G92 with no X, Z, U or W. It's never taken itself.
- Another file would be called at a speed that it's called at in neither file. The return's speed counts
  only if its call surely has the same units, feed mode, spindle mode and G98 or G99.
- A macro reads F or S, by #4109 or #4119, where that would change.
- The new file wouldn't be judged `speed`, as if one F of `F80 F80` were edited.

## Limits

In these examples, `|` separates a program's lines.

### Edits that pass

These edits are judged `cosmetic`, though they change what some controls do:

- **A decimal point is dropped.** `X10` equals `X10.`, though some controls read the first as microns.
- **Something that's read as a comment is edited.** That goes for the Y of `X1;Y2;`, where a semicolon ends a
  block, and the #1 of `X(#1)-2`. Every comment is ignored, even where a control acts on it, but for the
  text that G47 engraves or M98 calls.
- **A line number that matters is edited or moved.** After `G10 L50`, the N of `N1320 P1 R5` says which
  parameter is set. Another file may jump to a number too, as by `M98 P2000 Q100` or `M99 P100`.
- **A repeated word is dropped on a lathe.**
  - Where G90 or G94 is a cutting cycle, a repeated position, G0, G90 or G94 matters, as the last G0 of
    `G0 X1 Z0|G90 X0.9 Z-2|G0 X5` does.
  - Where T alone applies an offset, a position that's repeated after T0202 is a move.
  - Where A is a line's taper angle, the second A45 of `X2 A45|Z-3|X3 A45` matters.
  - Where C is a chamfer, a repeated one can be dropped if the file has a Y word, or if G0 is in force.
- **An unchanged position is left out where it still moves the tool.** That can be on a line where G40 to G42
  start or end compensation, after a new H that has no G43, or with or after an unknown M code such as M60.
- **A repeated position is dropped under a G91 that the service doesn't see.**
  - It doesn't know the modes that another file sets, whether that calls this one or is called by it.
  - It takes the lines of an IF block always to run, as in `G91|IF[#1EQ1]THEN|G90|ENDIF|G1 X1|X1`.
  - It doesn't follow other dialects' calls and jumps, such as G72.1, M96 or `GOTOB START`.
  - It doesn't take a sum such as `G90+#1` for G91, as it does `G#1`.
- **A speed that only looks repeated is dropped.** That goes for an F under G93, and the second F or S of
  `G4 F2|X2 F2`, `G92 S2000|S2000` or `G96 S100|G97 S100`.

These are judged only `speed`, though they may change a thread or a position:

- **A pitch is changed under a code that isn't known to cut a thread,** such as G84.1, G184, `G#1` or a shop's
  own macro code.
- **A pitch is changed after the thread seems to have ended.** On some controls G80 doesn't end G32, and G1
  doesn't end G63.
- **A pitch seems to be replaced by a variable,** as in `F0.25|G32 Z-1 F#1`, but that's empty or holds the
  earlier speed.
- **A pitch is set on a subprogram's O line,** as the S of `M98 P2|M30|O2 S500|G84 Z-1 F1|G80|M99` is.
- **The S of `M19 S90` is changed,** though there it's the spindle's angle.

A misspelled `edited_from`, such as `?edited-from=`, is ignored. An old edit is then compared with the newer
file, so accepting it undoes the lead's changes without `replaces`.

### Needless quarantines

A return is quarantined for each of these, though it cuts the same shape:

- An editor or a transfer adds a `%`, a NUL, a byte order mark or a closing Ctrl-Z, or writes `:1204` for `O1204`.
- A repeated G80 or M3 is dropped.
- A position that's in force is left out of a line with M0, M1 or M6, as when `X1 Y1 Z20 M0` becomes `Z20 M0`.
- A comment after ENDIF is edited.
- An F is added to a later program's O line.
- A jump is renumbered together with its target.
- Lines are renumbered in a file that has GOTO in a quoted message, such as `MSG("GOTO PARK")`.
- A lathe's turning feed is changed above the usual two-line G76. The first G76 line cuts nothing, but it names
  no F, so the turning feed is taken for the pitch.

### Speeds taken wrongly or held back

Read a new file's changes before you accept it, since it can have a wrong speed:

- Two files can't always settle which cut is which. Repeated positions, or a gap with as many cuts added as
  dropped, can be paired wrongly. So can a pass that's moved to just where another was.
- The edits that pass, above, mislead taking speeds too. So an unseen pitch is taken, and so is the S of M19.
- A move with no position word, such as `CYCLE81(1,0,1,-2)`, isn't seen as a cut. Nor is a cut in another file,
  as by `M98 P1000`. If T2 cuts in either way, it can inherit T1's new feed, even if only T1 is listed.
- On a lathe where M6 closes the chuck, a T with no later M6 isn't seen. So with `M6|T0101|G1 X1 F0.01` approved,
  a return that has T0303 gives T0101 its feed.
- Limits on the spindle are compared only by their order. So an S is still taken from a return that moves a
  limit past a cut.

A speed can also be held back, with no warning, while the others are taken:

- The turning feed above a two-line G76 stays as approved.
- A lathe's G90 after a G0 isn't seen as a cut, and nor is a G71 with no U or W. So the F on such a line stays.
- A cut keeps its own speeds if it differs from its partner in G98 or G99. On a lathe those change what F means,
  but on a mill they only choose a retract height.

### A misleading list, or no answer

- A tap's changed F is listed as a speed change as well as a shape change.
- Within a gap, two cuts that the list of changes shows side by side needn't be partners.
- On a slow or busy machine, a contrived pair of the largest files can use up a request's 60 s or 2 GB,
  and get a 5xx.

## What's proved

`stet prove` shows that these hold for every input. The proofs take the server library's word for storing
rows, and for who has signed in.

**Files and decisions**
- No route changes or removes a stored file, its verdict or a decision on it.
- An upload is saved with the bytes that were sent. A return is also saved with the verdict on those
  bytes and on the file in its `compared_with`. That's the one that `edited_from` names, or else the one
  that was approved for its machine.
- `edited_from` can name just the files that the machine is known to have had for that program: the
  approved one, a replaced one, its own accepted returns, and any that its returns were compared with.
- Whenever an approval is replaced, that's recorded for good. No such record is made up.
- A file made from a return's speeds is saved undecided, and with the bytes that were made from that
  return and from the file in its `compared_with`.
- Only the lead adds a machine or an original, decides on a return, or changes what's approved.
- A file is approved only for its own program, and only if it's an original or the lead accepted it.
  One that was judged a shape change has to have been released.
- The decision that's stored is the one that the lead sent, on that file alone. A file that the lead
  chooses is approved for just the machine and program that they name.
- A decision changes no approval but that of its own machine and program. It replaces only the file
  that the return was compared with, or the one that the lead names.

**Machines are kept apart**
- Every route is for the lead alone, but for the four in the machine's table above, the three for the
  lead's account, and `/healthz`.
- The lookups behind those four are made only for the lead, or for the machine whose key was sent.
- The list has only that machine's approvals, and a download is made from its approved file's bytes.
- A machine's details, its download and the file that its return is compared with don't depend on another
  machine's approvals, or on any other file. Nor does a refusal of those. With `edited_from`, they may
  also depend on the machine's own returns, and on the named file if the machine has had it.

**Reading a line**
- Two words are read alike just when they have the same letter and equal numbers, of any length.
- A line of plain words reads the same with a comment after a semicolon, or in place of a blank. If it
  takes a text, as G47 does, parentheses change only that text.
- Every word of a line is kept for comparing, and no value is kept under the wrong letter.

**The verdict**

These proofs take for granted how a file's lines are read, what each code means and where it may jump. Those
are only tested. So "any changed position or tool quarantines the file" is proved just for the edits below.
- The verdict is `identical` just when the bytes are. Otherwise it's `cosmetic` if the steps are the same,
  `speed` if they differ only in an F or S that isn't taken for a thread's pitch, and else `shape`.
- The first change in the list is a shape change just when the verdict is `shape`, and a speed change
  just when it's `speed`.
- A value persists until a line names another, or puts it in doubt as a call does. NOTES.md lists those
  lines. For a position, this is proved only while G91, a cycle and G66 are off.
- A value that's taken to be in force is the last that was read for its letter, whichever lines are skipped.
- In whatever order the lines run, a position that's reached under G91 or a cycle counts as a move,
  even a repeated one. So it does under G66, if that's known to be on at each jump. This leaves out
  positions on O lines, and on lines that are compared whole.
- A file that has more or fewer of some unrecognized word or arc's word is `shape`, even if that changes
  its jumps, as when a line is made into a call. A line that's compared whole counts as one word.
- On a line that can't be skipped, anywhere in a program, if the edit leaves its jumps as they were:
  - Changing the number of one position or tool is `shape`, whatever follows, if neither number was in
    force already.
  - So is changing an arc's word or an unrecognized one, if the line keeps its values and its cycle.
  - Leaving out a tool, feed or speed that's in force is `cosmetic`. So is leaving out a position, if
    G91, a cycle and G66 are known to be off, and the line keeps the same units and offsets. That doesn't
    go for a C that may be a chamfer, or for a position beside a code such as M0, M1, M6, G4 or G28.

## What's checked as it runs

These aren't proved, but a request that would break one fails and stores nothing.

- A return is saved only with a `compared_with` that its machine has had for that program.
- The diff library keeps two files' steps and lines in order.
- A file made from a return's speeds is judged `speed` against its approved file, and so has its shape and
  pitches, within the limits above. It's proved that none is saved without passing that check.
- Each cut of that file has the speeds that were chosen for it, once the file is read back. Nothing checks
  that they came from the right partner.

## What's only tested

`stet test` tries these on written and generated cases. With `--scripts`, it also runs the largest files
through the built server.

**Reading a program**
- A file is split into the right lines and words, and the line numbers that nothing jumps to are dropped.
- Comments, blanks and zeros don't matter on a macro line, and names do.
- A line means the same in lower case, and whatever it prints. What it prints is still compared.
- The text of a G47 or an M98 is found, and so is a file's Y word.
- Each code has the meaning that NOTES.md gives it. The tests try G0 to G199, M0 to M199 and each letter.
- The service finds where control may jump, and which jumps bring G66, threading or a thread's F and S.

**The verdict and the list of changes**
- Other edits get the right verdict, such as a line that's added, dropped or moved, or a changed mode, chamfer
  or pitch. Generated programs with tools, arcs, units, offsets, calls, jumps and skippable lines are run on a
  model of a control, and each edit that changes their cuts has to be `shape`. The model is our own reading
  of the ISO codes, and hasn't been compared with a real control.
- The list of changes has the right lines and words.

**Taking speeds**
- The right cuts, tools and speeds are found, and the file's other bytes are left alone. On the model control,
  each new file has to have the approved cuts and pitches, and each cut its own or its partner's speeds.
- No cut or call gets a speed in another mode, such as G98 for G99.
- The partners agree with a slow model, on pairs of files that are made from one path.
- An S is taken only under the same limits on the spindle.

**The service**
- The routes accept good requests and send what they've looked up, even with crashes, disk faults and races.
- A download's `x-file-id` is the id of the file that was sent.
- Every route refuses a removed lead, and the machines keep their keys.
- A machine learns nothing of another's programs from a list's pages, its quota, or the reply to a return.
  Timing isn't covered.
