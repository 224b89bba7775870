# Machine Programs Sent Back

An HTTP service that stores a watch workshop's cutting programs, and sorts the edits that come back
from the machines into cosmetic, speed and shape changes. A shape change quarantines the file. The
workshop lead reads the changes, and decides which file each machine downloads next.

## Running it

    stet build
    LEAD_NAME=lead LEAD_PASSWORD='tourbillon cage' tmp/main

That adds the lead's account the first time. It listens on `HOST` and `PORT` (127.0.0.1:8080), and
keeps its data in `DATA` (./data). Comparing two of the largest files (4 MiB, 250,000 lines) usually
takes about a second and 300 MB. Give it 4 GB to cover the worst ones, two at a time.

In another shell, the lead adds a machine and approves a program for it:

    U=127.0.0.1:8080
    field() { python3 -c "import json, sys; print(json.load(sys.stdin)['$1'])"; }
    LEAD="Authorization: Bearer $(curl -s $U/login --json '{"name":"lead","password":"tourbillon cage"}' | field token)"
    curl -H "$LEAD" $U/machines --json '{"name":"mill"}'
    MILL="Authorization: Bearer $(curl -s -H "$LEAD" -X POST $U/machines/mill/key | field key)"
    FILE=$(printf 'T1 S9000\nG1 X1.25 F80\n' | curl -s -H "$LEAD" $U/programs/bridge.nc/files --data-binary @- | field id)
    curl -H "$LEAD" -X PUT $U/machines/mill/programs/bridge.nc --json "{\"file\":\"$FILE\"}"

The machine downloads it, and sends it back one micron wider:

    BACK=$(curl -s -H "$MILL" $U/machines/mill/programs/bridge.nc | sed s/X1.25/X1.251/ |
      curl -s -H "$MILL" $U/machines/mill/programs/bridge.nc/returns --data-binary @- | field id)

The lead reads the changes, and releases the file, which the machine then downloads:

    curl -H "$LEAD" "$U/files?status=quarantined"
    curl -H "$LEAD" $U/files/$BACK/changes
    curl -H "$LEAD" $U/files/$BACK/decision --json '{"choice":"release"}'
    curl -H "$MILL" $U/machines/mill/programs/bridge.nc

## Routes

| For the lead | |
|-|-|
| `POST /login`, `POST /logout` | Logging in takes `name` and `password`, and gives a bearer `token`. |
| `PUT /password` | Takes `password` and `new_password`. |
| `POST /machines`, `GET /machines` | Adds a machine by its `name`, or lists them. |
| `POST`, `DELETE /machines/:machine/key` | Gives the machine a new `key`, shown once, or revokes it. |
| `POST /programs/:program/files` | Stores the body as an original. No machine gets it yet. |
| `PUT /machines/:machine/programs/:program` | Approves a `file` for that machine: an original, or a return that was accepted. |
| `GET /files` | Lists files, newest first. Filter by `machine`, `program` or `status`. |
| `GET /files/:id`, `GET /files/:id/content` | Shows a file's details, or its bytes. |
| `GET /files/:id/changes` | Lists its changes, worst first. `against` names another file to compare with. |
| `POST /files/:id/decision` | `choice` is `accept`, `reject`, or `release` to accept a quarantined file. If another file has been approved since this one arrived, `replaces` has to name it. |

| For that machine's key, or the lead | |
|-|-|
| `GET /machines/:machine`, `GET /machines/:machine/programs` | Shows the machine, or lists its approved files. |
| `GET /machines/:machine/programs/:program` | Downloads the approved file. Its id is in `x-file-id`. |
| `POST /machines/:machine/programs/:program/returns` | Stores the body, and compares it with the approved file. |

A return's `verdict` is `identical`, `cosmetic`, `speed` or `shape`. A file's `status` is `original`,
`pending`, `quarantined`, `accepted` or `rejected`. Lists of files, programs and changes take `limit`,
and `from` with the last page's `next`. A write may have an `idempotency-key` header, which makes it
safe to retry. `GET /healthz` needs no sign-in. NOTES.md says how programs are read.

## Limits

- Modes set by another file aren't known, whether it calls this one or is called by it.
- The common ISO codes are assumed. So lathes that cut by G90 or G94, or apply offsets by T alone,
  aren't fully covered: an omitted position could be called cosmetic there.
- `X1` equals `X1.`, though some controls read a number without a point as microns.

## What's proved

- No route changes or removes a stored file, its verdict or a decision on it.
- Only the lead adds a machine or an original, decides on a return, or changes what's approved.
- A file is approved only for its own program, and only if it's an original or the lead accepted it.
  One that was judged a shape change has to have been released.
- The check on a decision refuses one that would replace a file which the return wasn't compared
  with, unless the lead names that file.
- Given two programs' steps, the verdict is `shape` just when they differ in anything but F and S,
  and `cosmetic` just when F and S are the same too.
- Once a line's words are sorted out, its new positions, new tool and unrecognized words all reach
  its steps. Leaving out a tool, feed or speed that's in force changes nothing, and nor does leaving
  out a position where G91, a cycle and G66 are known to be off, if the line keeps the same units and
  offsets.

## What's only tested

- Reading a file into steps: comments, line numbers, exact decimals, what each G and M code means,
  and carrying values from one line to the next. Numbers are checked against a decimal library, and
  whole verdicts against a model of the spec. Generated macro lines are spelled in many ways.
- What's in force after a call, a jump, a variable or a skippable line. Generated programs are run on
  a model of a control, and every omission that changes its cuts has to be `shape`.
- That the routes store the bytes and verdict that they were given, make the check on a decision, and
  send the approved file, even with crashes, disk faults and races.
- The list of changes that the lead reads. The verdict doesn't depend on it.
- That a machine can't reach another's programs.
