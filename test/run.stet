// Runs the largest files that are allowed through the built server, with real sockets and a real
// disk. It starts in an empty folder, with the program's path in PROGRAM and its address in URL.
import exec
import json
import settings
import tasks
import unix
import web

const largest_file = 4 << 20
const most_lines = 250_000

// Starts the server, and waits until it says that it's ready.
fn start(memory: Str) -> exec.Child {
  program = settings.program("PROGRAM") else panic("PROGRAM isn't set")
  options = exec.Start {
    output: :pipe,
    error: :inherit,
    overrides: exec.any_environment(),
    env: [
      exec.Variable { name: "LEAD_NAME", value: "lead" },
      exec.Variable { name: "LEAD_PASSWORD", value: "tourbillon cage" },
      exec.Variable { name: "STET_MEMORY", value: memory },
    ],
  }

  :started(server) = exec.start(program, options) else panic("the server didn't start")
  if Exec.stream(server, :output)?.next() is none { panic("the server didn't start") }
  server
}

// A program with the most lines and bytes, each of whose lines changes five axes.
fn densest_program(last_line: Str) -> Text {
  var text = ""
  for at in 0..most_lines - 1 {
    text.add(if at % 2 == 0 { "X1Y1Z1A1B1\n" } else { "X2Y2Z2A2B2\n" })
  }

  text.add(last_line)
  text.pad_end(largest_file)
}

fn send_file(api: web.Client, path: Url, text: Str) -> Text {
  api.post(path, :bytes("text/plain", text)).json().at("id").text()
}

fn approve(api: web.Client, program: Str, text: Str) {
  original = send_file(api, "/programs/{program}/files", text)
  choice = json.object().put("file", original).finish()
  _ = api.request("/machines/mill/programs/{program}", web.Request {
    method: "PUT",
    body: :json(choice),
  })
}

// They wouldn't fit in memory if each held the approved file while it waited for its turn.
fn send_many_small_returns(api: web.Client) {
  approve(api, "dial", "X1;".pad_end(largest_file))
  _ = tasks.map_index(300, at => send_file(api, "/machines/mill/programs/dial/returns", "X{at}"))
}

// Every line has a speed to edit, and the last has a changed position too.
fn take_speeds_of_the_largest_file(api: web.Client) {
  cuts = "G1X1Y1Z1F1?S?\nG1X2Y2Z2F2?S?\n".repeat(most_lines / 2 - 1) + "X3F3?\nX4.000F4?"
  marked = cuts.pad_end(largest_file)
  faster = marked.replace("?", "9")
  approve(api, "wheel", marked.replace("?", "5"))
  returned =
    send_file(api, "/machines/mill/programs/wheel/returns", faster.replace("X4.000", "X4.001"))
  made = api.post("/files/{returned}/speeds", :json(`{}`)).json().at("id").text()
  if api.get("/files/{made}/content").body != faster.bytes { panic("the wrong file was made") }
}

// The micron is seen against the file that's named, though the approved one has it by now.
fn send_an_edit_of_a_replaced_file(api: web.Client, replaced: Str, edited: Str) {
  path: Url = "/machines/mill/programs/plate/returns?edited_from={replaced}"
  reply = api.post(path, :bytes("text/plain", edited))
  if reply.json().at("verdict").text() != "shape" { panic("the wrong file was compared") }
}

fn main() {
  url = settings.url("URL") else panic("URL isn't set")
  var api = web.Client { site: web.site(url), timeout: 60s }, server = start("4G")
  login = api.post("/login", :json(`{"name":"lead","password":"tourbillon cage"}`))
  api.auth = web.bearer_from_secret(copy login.json().at("token").text(), url)
  _ = api.post("/machines", :json(`{"name":"mill"}`))

  approve(api, "plate", densest_program("X3"))
  edited = densest_program("X3.001")
  returned = send_file(api, "/machines/mill/programs/plate/returns", edited)
  reply = api.get("/files/{returned}/changes")
  report = reply.json()
  if report.at("verdict").text() != "shape" { panic("the micron was missed") }
  if report.at("changes").item(0).at("returned").at("line").int() != most_lines {
    panic("the micron is on the wrong line")
  }

  take_speeds_of_the_largest_file(api)

  _ = api.post("/files/{returned}/decision", :json(`{"choice":"release"}`))
  send_an_edit_of_a_replaced_file(api, report.at("compared_with").text(), edited)

  // The file and the decision are really on the disk.
  _ = exec.stop(server, :kill, 0s)
  server = start("768M")
  if api.get("/machines/mill/programs/plate").body != edited.bytes { panic("the file has changed") }

  send_many_small_returns(api)

  // On Windows, :term is a kill.
  stopped = exec.stop(server, :term, 10s)
  if stopped is not :exited(0) and Process.system() is not :windows {
    panic("the server didn't stop cleanly")
  }
}
