# Machine Programs Sent Back

An HTTP service that stores a watch workshop's cutting programs, and sorts the edits that come back
from the machines into cosmetic, speed and shape changes. A shape change quarantines the file. The
workshop lead reads the changes, and decides which file each machine downloads next.

## Running it

    stet build
    LEAD_NAME=lead LEAD_PASSWORD='tourbillon cage' tmp/main

That adds the lead's account the first time. It listens on `HOST` and `PORT` (127.0.0.1:8080), and
keeps its data in `DATA` (./data). Comparing two of the largest files (4 MiB, 250,000 lines) usually
takes a few seconds and 400 MB. Give it 4 GB to cover the worst ones, two at a time. Listing a
return's changes takes about twice as long as its verdict, and taking its speeds three times.

In another shell, the lead adds a machine and approves a program for it:

    U=127.0.0.1:8080
    field() { python3 -c "import json, sys; print(json.load(sys.stdin)['$1'])"; }
    LEAD="Authorization: Bearer $(curl -s $U/login --json '{"name":"lead","password":"tourbillon cage"}' | field token)"
    curl -H "$LEAD" $U/machines --json '{"name":"mill"}'
    MILL="Authorization: Bearer $(curl -s -H "$LEAD" -X POST $U/machines/mill/key | field key)"
    FILE=$(printf 'T1 S9000\nG1 X1.25 F80\n' | curl -s -H "$LEAD" $U/programs/bridge.nc/files --data-binary @- | field id)
    curl -H "$LEAD" -X PUT $U/machines/mill/programs/bridge.nc --json "{\"file\":\"$FILE\"}"

The machine downloads it, and sends it back one micron wider and a little faster:

    BACK=$(curl -s -H "$MILL" $U/machines/mill/programs/bridge.nc | sed 's/X1.25 F80/X1.251 F90/' |
      curl -s -H "$MILL" $U/machines/mill/programs/bridge.nc/returns --data-binary @- | field id)

The lead reads the changes, and releases the file, which the machine then downloads:

    curl -H "$LEAD" "$U/files?status=quarantined"
    curl -H "$LEAD" $U/files/$BACK/changes
    curl -H "$LEAD" $U/files/$BACK/decision --json '{"choice":"release"}'
    curl -H "$MILL" $U/machines/mill/programs/bridge.nc

To have a return's feeds and spindle speeds without its shape changes, the lead makes a new file from
it, and then accepts that one:

    curl -H "$LEAD" $U/files/$BACK/speeds --json '{"tools":[1]}'

A program may stay in a control while the lead approves a newer one. So a return can say which file it
was edited from, by the `x-file-id` of its download. It's then compared with that file, and shows only
the machinist's changes:

    printf 'T1 S9000\nG1 X1.25 F85\n' |
      curl -H "$MILL" "$U/machines/mill/programs/bridge.nc/returns?edited_from=$FILE" --data-binary @-

The file has to be one that is or was approved for that machine and program. Any other id gets 409
`bad_edited_from`, and nothing is stored.

To remove a lead who has left, name them in `REMOVE_LEAD`. Any new `LEAD_NAME` is added first:

    LEAD_NAME=bea LEAD_PASSWORD='balance spring' REMOVE_LEAD=lead tmp/main

Their password and tokens then get 401 for good, and `LEAD_NAME` won't add that name again. Files,
decisions, approvals, machines' keys and other leads stay as they were. If the name isn't a lead's,
the server logs a warning and starts. If no lead would be left, it removes nobody and exits with 2.

## Routes

| For the lead | |
|-|-|
| `POST /login`, `POST /logout` | Logging in takes `name` and `password`, and gives a bearer `token`. |
| `PUT /password` | Takes `password` and `new_password`. |
| `POST /machines`, `GET /machines` | Adds a machine by its `name`, or lists them. |
| `POST`, `DELETE /machines/:machine/key` | Gives the machine a new `key`, shown once, or revokes it. |
| `POST /programs/:program/files` | Stores the body as an original. No machine gets it yet. |
| `PUT /machines/:machine/programs/:program` | Approves a `file` for that machine: an original, or a return that was accepted. |
| `GET /files` | Lists files, newest first. Filter by `machine`, `program` or `status`. |
| `GET /files/:id`, `GET /files/:id/content` | Shows a file's details, or its bytes. |
| `GET /files/:id/changes` | Lists its changes, worst first. `against` names another file to compare with. |
| `POST /files/:id/decision` | `choice` is `accept`, `reject`, or `release` to accept a quarantined file. If the file that's approved now isn't this one's `compared_with`, `replaces` has to name it. |
| `POST /files/:id/speeds` | Makes a new `pending` return: the file that this one was compared with, at this one's speeds. Its `made_from` is this one's id. The body is `{}`, or lists the `tools` whose speeds are wanted. |

| For that machine's key, or the lead | |
|-|-|
| `GET /machines/:machine`, `GET /machines/:machine/programs` | Shows the machine, or lists its approved files. |
| `GET /machines/:machine/programs/:program` | Downloads the approved file. Its id is in `x-file-id`. |
| `POST /machines/:machine/programs/:program/returns` | Stores the body, and compares it with the file that `?edited_from=` names, or else with the approved one. That file's id is its `compared_with`. |

A return's `verdict` is `identical`, `cosmetic`, `speed` or `shape`. A file's `status` is `original`,
`pending`, `quarantined`, `accepted` or `rejected`. Lists of files, programs and changes take `limit`,
and `from` with the last page's `next`. A write may have an `idempotency-key` header, which makes it
safe to retry. `GET /healthz` needs no sign-in. NOTES.md says how programs are read.

## When speeds aren't taken

NOTES.md says which speeds are taken, and how they're written. A refusal stores nothing. An original
gets 409 `not_returned`, and a return that would change no cut's speed gets 409 `nothing_to_take`.
It's 409 `cannot_take`, with an approved line that's in the way, if:

- It's a guess which cut is which, and some guess would change an approved cut's speed. Moves that end at
  the same position line up first. In each stretch that's left, the cuts are partners in order if the files
  have equally many, and have no partners if one file has none. Anything else is a guess, as when a return
  changes a depth and adds an approach to it. Naming the other `tools` still takes theirs.
- A cut needs another speed, but its line is compared whole, as `X#1` and `/X1` are, or the letter may
  not be a speed there.
- A cut needs a speed that can't be written as a number, and wouldn't surely have it anyway. That's:
  - No speed at all, as when the return drops the only S, or adds one above a cut that has to keep none.
  - A variable, as in `F#1`. It's the same in both files only if they set and use alike all the variables
    behind their speeds and tools.
  - One that depends on which lines ran, or that another file, G4's F, G50's S or a macro's argument may
    have replaced. It's the same in both files only if all that may lead to it is, and they have the same
    calls, jumps and loops, and the same places where a speed, tool or mode may or may not be set.
  - One of over 256 characters.
- A cut's speed may differ from its partner's, and it isn't sure that its tool is wanted, or that the two
  have the same tool and modes. So it goes for a subprogram that two tools share, if only one is named.
  A mode that `G#1` may have set, or that depends on which lines ran, is the same only if both files have
  the same such codes and conditions, and set the variables behind them alike.
- An S would change, and the two files don't name the same limits on the spindle, in the same order. A
  limit is the S of G50, or of a G92 with no X, Z, U or W. It's never taken itself.
- Another file would be called at a speed that it's called at in neither file. The return's speed counts
  only if its call surely has the same units, feed mode, spindle mode and G98 or G99.
- A macro reads F or S, by #4109 or #4119, where that would change.
- The new file wouldn't be judged `speed`, as if one F of `F80 F80` were edited.

## Limits

- Two files can't always settle which cut is which. Repeated positions, or a stretch with as many cuts added
  as dropped, can still be paired wrongly, and a cut then gets another's speeds. So can a pass that's moved
  to just where another was. Read a made file's changes before you accept it.
- The list of changes lines up the moves that end at the same position, as taking speeds does. Between
  those, the cuts that it shows side by side needn't be partners.
- Modes set by another file aren't known, whether it calls this one or is called by it.
- The common ISO codes are assumed. So lathes that cut by G90 or G94, or apply offsets by T alone,
  aren't fully covered: an omitted position, G0, G90 or G94 could be called cosmetic there. Nor are
  calls and jumps followed in other dialects, such as G72.1, M96 or `GOTOB START`.
- Text in parentheses counts on a line with G47, and on an M98 line that names its program in no other
  way. Any other comment is ignored, even where a control acts on it.
- C is only an axis in a file that has a Y word, so a repeated chamfer that's dropped there is cosmetic.
  In a file with none, every C counts unless G0 is in force. Under G0, one that repeats the last C can
  be left out, even if that one was a chamfer.
- `X1` equals `X1.`, though some controls read a number without a point as microns.
- These edits are cosmetic, though they matter on some controls:
  - Editing the Y of `X1;Y2;`, where a semicolon ends a block.
  - Editing the #1 of `X(#1)-2`, which is read as `X-2`.
  - Leaving out an unchanged position where G40 to G42 start or end compensation, or an unchanged Z
    after a new H that has no G43.
  - Leaving out an unchanged position with or after an M code that we don't know, such as M60.
  - Leaving out a repeated F under G93, or the S2000 that follows `G92 S2000`.
- These are only speed changes, though they may change a thread:
  - A changed F or S after G80, on a control where that doesn't end G32, or after G1 where that doesn't
    end G63.
  - One that's replaced by a variable, as in `F#1`, if that's empty or holds the earlier speed.
  - One before a thread whose code is a variable, as in `G#1`.
- Those limits apply to taking speeds too. That also doesn't see a move with no position word, such as
  `CYCLE81(…)`.
- A cut keeps its own speeds if it differs from its partner in G98 or G99, since on a lathe they change
  what F means. On a mill, where they only choose a retract height, such an edit holds speeds back too.
- Limits on the spindle are compared by their order, and not by where they stand. So an S is still taken
  from a return that moves a limit past a cut.
- On a slow or busy machine, a contrived pair of the largest files can use up a request's 60 s or 2 GB,
  and get a 5xx.

## What's proved

The proofs take the server library's word for storing rows, and for who has signed in.

**Files and decisions**
- No route changes or removes a stored file, its verdict or a decision on it.
- An upload is saved with the bytes that were sent. A return is also saved with the verdict on those
  bytes and on the file in its `compared_with`. That's the one that `edited_from` names, or else the one
  that was approved for its machine.
- `edited_from` can name just the files that the machine is known to have had for that program: the
  approved one, a replaced one, its own accepted returns, and any that its returns were compared with.
- Whenever an approval is replaced, that's recorded for good. No such record is made up.
- A file made from a return's speeds is saved undecided, and with the bytes that were made from that
  return and from the file in its `compared_with`.
- Only the lead adds a machine or an original, decides on a return, or changes what's approved.
- A file is approved only for its own program, and only if it's an original or the lead accepted it.
  One that was judged a shape change has to have been released.
- The decision that's stored is the one that the lead sent, on that file alone. A file that the lead
  chooses is approved for just the machine and program that they name.
- A decision changes no approval but that of its own machine and program. It replaces only the file
  that the return was compared with, or the one that the lead names.

**Machines are kept apart**
- Every route is for the lead alone, but for the four in the machine's table above, the three for the
  lead's account, and `/healthz`.
- The lookups behind those four are made only for the lead, or for the machine whose key was sent.
- The list has only that machine's approvals, and a download is made from its approved file's bytes.
- A machine's details, its download and the file that its return is compared with don't depend on another
  machine's approvals, or on any other file. Nor does a refusal of those. With `edited_from`, they may
  also depend on the machine's own returns, and on the named file if the machine has had it.

**Reading a line**
- Two words are read alike just when they have the same letter and equal numbers, of any length.
- A line of plain words reads the same with a comment after a semicolon, or in place of a blank. If it
  takes a text, as G47 does, parentheses change only that text.
- Every word of a line is kept for comparing, and no value is kept under the wrong letter.

**The verdict**

A file is judged by its steps: its moves, tool changes and other commands, each with the values in force.
These proofs take for granted how its lines are read, what each code means and where it may jump. Those
are only tested. So "any changed position or tool quarantines the file" is proved just for the edits below.
- The verdict is `identical` just when the bytes are. Otherwise it's `cosmetic` if the steps are the same,
  `speed` if they differ only in an F or S that isn't taken for a thread's pitch, and else `shape`.
- The first change in the list is a shape change just when the verdict is `shape`, and a speed change
  just when it's `speed`.
- A value persists until a line names another, or puts it in doubt as a call does. NOTES.md lists those
  lines. For a position, this is proved only while G91, a cycle and G66 are off.
- A value that's taken to be in force is the last that was read for its letter, whichever lines are skipped.
- In whatever order the lines run, a position that's reached under G91 or a cycle counts as a move,
  even a repeated one. So it does under G66, if that's known to be on at each jump. This leaves out
  positions on O lines, and on lines that are compared whole.
- A file that has more or fewer of some unrecognized word or arc's word is `shape`, even if that changes
  its jumps, as when a line is made into a call. A line that's compared whole counts as one word.
- On a line that can't be skipped, anywhere in a program, if the edit leaves its jumps as they were:
  - Changing the number of one position or tool is `shape`, whatever follows, if neither number was in
    force already.
  - So is changing an arc's word or an unrecognized one, if the line keeps its values and its cycle.
  - Leaving out a tool, feed or speed that's in force is `cosmetic`. So is leaving out a position, if
    G91, a cycle and G66 are known to be off, and the line keeps the same units and offsets. That doesn't
    go for a C that may be a chamfer, or for a position beside a code such as M0, M1, M6, G4 or G28.

## What's checked as it runs

- That a return is saved only with a `compared_with` that its machine has had for that program.
- That the diff library keeps two files' steps and lines in order. If not, listing the changes fails.
- That a file made from a return's speeds is judged `speed` against its approved file, and so has its
  shape and pitches. It's proved that none is saved without passing that check.
- That each of its cuts has the speeds that were chosen for it, once the new file is read back.

Those speeds come from the cut's partner. Finding that is only tested, and has the limits above.

## What's only tested

- Splitting a file into lines and words, and dropping the line numbers that nothing jumps to.
- Comments, blanks, zeros and names on macro lines. Generated ones are spelled in many ways.
- That a line means the same in lower case, and whatever it prints, and that what it prints is compared.
- Finding the text of a G47 or an M98, and whether a file has a Y word.
- What each code means, and so which words and modes persist. Tests try G0 to G199, M0 to M199 and
  each letter.
- Where control may jump, and which jumps bring G66, threading or a thread's F and S.
- The verdict on other edits, such as a line that's added, dropped or moved, a changed mode, a chamfer
  or a thread's pitch. Generated programs with tools, arcs, units, offsets, calls, jumps and skippable
  lines are run on a model of a control, and each edit that changes its cuts has to be `shape`. The
  model is our own reading of the ISO codes, and hasn't been compared with a real control.
- The rest of the list of changes, with its lines and words.
- Which speeds are taken and how they're written: finding the cuts, their partners, tools and speeds, and
  leaving the other bytes alone. Files made from generated programs are run on the model control, where
  each has to have the approved cuts and pitches, and each cut its own or its partner's speeds. It has
  to have its own where the two differ in G98 or G99. No cut or call may get a speed in another mode.
  Partners are tested against a slow model, on pairs of files that are made from one path. Limits on the
  spindle are tested on generated pairs too.
- That the routes accept good requests and send what they've looked up, even with crashes, disk faults
  and races.
- That a download's `x-file-id` is the id of the file that was sent.
- Removing a lead, after which every route refuses them, and machines keep their keys.
- That a machine learns nothing of another's programs from a list's pages, its quota, or the reply
  to a return. Timing isn't covered.
