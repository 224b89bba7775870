// The routes that store files and show them to the lead.
import error
import json { Json }
import server/http { Created, Reply, Request, Response, Staff }
import server/saved_state { Tx }
import server/slots
import server/verbs { Verbs }
import ./review { Return, Status }
import ./state { Contents, database, File, Name, State }
import ./verdict { Verdict }
import ./words

// Together, these bound the time and memory that a comparison takes.
pub const max_file_bytes = 4 << 20
const max_file_lines = 250_000

// For routes that take or compare files. Two ordinary files of the largest size take about 400 MB
// to compare, and the worst that we could make take 1.9 GB. A request may use 40 times its `cpu` in
// all, so this lets it run until its time limit.
pub const large_work = http.Options {
  max_body: max_file_bytes,
  time_limit: 60s,
  cpu: 1.5s,
  memory: 2 << 30,
}

// Runs two comparisons at a time, so that many large files at once can't use up the memory.
pub fn compare_in_turn<T>(load_and_compare: fn() -> T fails error.Error) -> T {
  slots.run_when_free("comparing", () => 2, 30s, load_and_compare)
    else fail error.new(429, "Too many files are being compared. Try again soon.", code: "busy")
}

pub fn add_routes(edit router: http.Router<Text>) {
  router.with(large_work, group => group.write("POST /programs/:program/files", upload))
  router.read("GET /files", list)
  router.read("GET /files/:id", show)
  router.read("GET /files/:id/content", download)
}

// The last five fields are only for a returned file.
pub data FileView is Json {
  id: Text,
  program: Text,
  size: Int,
  uploaded_at: Moment,
  status: Status,
  machine: Text?,
  compared_with: Text?,
  verdict: Verdict?,
  decided_at: Moment?,
  made_from: Text?,
}

pub fn view(id: Str, file: File) -> FileView {
  FileView {
    id,
    program: file.program,
    size: file.size,
    uploaded_at: file.uploaded_at,
    status: file.status(),
    machine: file.returned?.machine,
    compared_with: file.returned?.compared_with,
    verdict: file.returned?.verdict,
    decided_at: file.returned?.decision?.decided_at,
    made_from: file.returned?.made_from,
  }
}

pub fn check_size(request: Request, bytes: [u8]) {
  if request.compute(() => words.split_lines(bytes).size) > max_file_lines {
    fail error.new(413, "A file may have at most {max_file_lines} lines.", code: "too_many_lines")
  }
}

pub fn save(
  edit state: State,
  edit tx: Tx,
  program: Str,
  bytes: [u8],
  returned: Return?,
) -> Response {
  claim if succeeds {
    any id: Text {
      (old state).files.row(id) is none
        and state.files.differs_only_at((old state).files, id)
        and state.files.row(id) is some(file)
        and (file.program, file.returned) == (program, returned)
        and state.contents.row(id)?.bytes == bytes
    }
  }

  id = tx.new_id()
  file = File { program, size: bytes.size, uploaded_at: tx.now, returned }
  state.files.insert(id, file)
  state.contents.insert(id, Contents { bytes })
  Created(view(id, file)).respond()
}

fn upload(lead: Staff<Text>, request: Request, program: Name, body: http.Body) -> Response {
  claim before save(_, _, saved_program, bytes, returned) {
    saved_program == program and bytes == body.bytes and returned is none
  }

  check_size(request, body.bytes)
  database.write(request, lead, (state, tx) => save(edit state, edit tx, program, body.bytes, none))
}

pub type PageSize = Int where 1 <= it <= 500

data FilesWanted is http.Query {
  machine: Text?,
  program: Text?,
  status: Status?,
  from: Text = "",
  limit: PageSize = 100,
}

data FilePage { files: List<FileView>, next: Text? }
FilePage is Json { writes_null = true }

// Lists the newest first.
fn list(_: Staff<Text>, request: Request, wanted: FilesWanted) -> FilePage {
  database.read(request, state => {
    filter = (wanted.machine else "", wanted.program else "", wanted.status?.name else "")
    rows = state.files.all_with_key(it => it.filter, filter).reversed()
    page = rows.page(wanted.from, wanted.limit, (id, file) => view(id, file))
    FilePage { files: page.items, next: page.next }
  })
}

fn show(_: Staff<Text>, request: Request, id: Str) -> FileView {
  database.read(request, state => view(id, error.found(state.files.get(id))))
}

fn download(_: Staff<Text>, request: Request, id: Str) -> Response {
  database.read(request, state => as_download(state, id))
}

pub fn as_download(state: State, id: Str) -> Response {
  file = error.found(state.files.get(id))
  http.user_file_download("application/octet-stream", file.program, state.bytes_of(id))
    .header("x-file-id", id)
}
