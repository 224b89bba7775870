// The route that shows the lead a file's classified changes. Files never change, so the list is
// worked out when it's asked for, and isn't stored.
import error
import json { Json }
import server/http { Request, Staff }
import server/verbs { Verbs }
import ./changes { Kind, Side }
import ./files { PageSize }
import ./slots { Aspect }
import ./state { database }
import ./verdict { Verdict }
import ./words

pub fn add_routes(edit router: http.Router<Text>) {
  router.with(files.large_work, group => group.read("GET /files/:id/changes", show))
}

// `against` is another file to compare with, in place of the one in its `compared_with`.
data Wanted is http.Query { against: Text?, from: Size = 0, limit: PageSize = 100 }

data SideView { line: Int, text: Text, words: Text }
data ChangeView { kind: Kind, about: Aspect?, approved: SideView?, returned: SideView? }
ChangeView is Json { writes_null = true }

data Counts { shape: Int, speed: Int, cosmetic: Int }

data Report {
  compared_with: Text,
  verdict: Verdict,
  counts: Counts,
  changes: List<ChangeView>,
  next: Int?,
}

Report is Json { writes_null = true }

fn show(_: Staff<Text>, request: Request, id: Str, wanted: Wanted) -> Report {
  compared_with = database.read(request, state => {
    file = error.found(state.files.get(id))
    other = wanted.against
      else file.returned?.compared_with
      else fail error.bad_request(
        "Name a file to compare this one with, in `against`.",
        code: "not_returned",
      )
    _ = error.found(state.files.get(other))
    other
  })

  files.compare_in_turn(() => {
    (approved, returned) =
      database.read(request, state => (state.bytes_of(compared_with), state.bytes_of(id)))
    request.compute(() => report(compared_with, approved, returned, wanted))
  })
}

fn report(compared_with: Str, approved: [u8], returned: [u8], wanted: Wanted) -> Report {
  claim if verdict.of_files(approved, returned) returns judged { result.verdict == judged }

  all = changes.between(approved, returned)
  rest = all[min(wanted.from, all.size)..]
  (old_lines, new_lines) = (words.split_lines(approved), words.split_lines(returned))
  Report {
    compared_with,
    verdict: match all.first()?.kind {
      some(:shape) => :shape
      some(:speed) => :speed
      else => if approved == returned { :identical } else { :cosmetic }
    },
    counts: Counts {
      shape: all.count(change => change.kind is :shape),
      speed: all.count(change => change.kind is :speed),
      cosmetic: all.count(change => change.kind is :cosmetic),
    },
    changes: rest.first_items(wanted.limit).map(change => ChangeView {
      kind: change.kind,
      about: change.about,
      approved: change.approved.map(side => side_view(side, old_lines)),
      returned: change.returned.map(side => side_view(side, new_lines)),
    }),
    next: if rest.size > wanted.limit { wanted.from + wanted.limit } else { none },
  }
}

fn side_view(side: Side, lines: [[u8]]) -> SideView {
  // An empty file has no line to show.
  text = if lines.is_empty() { "" } else { shortened(lines[side.line]) }
  SideView { line: words.shown_number(side.line), text, words: shortened(side.words) }
}

// One huge line could otherwise be repeated in every change on a page.
const max_shown_bytes = 1_000

fn shortened(bytes: [u8]) -> Text {
  if bytes.size <= max_shown_bytes { return bytes.utf8_lossy() }
  "{bytes[..max_shown_bytes].trim_partial_char().utf8_lossy()}…"
}
