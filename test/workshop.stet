// What the scripts share. Each starts in an empty folder, with the built server's path in PROGRAM
// and its address in URL.
import exec
import json
import settings
import web

pub const most_lines = 250_000

// Starts the server, and waits until it says that it's ready.
pub fn start(memory: Str) -> exec.Child {
  program = settings.program("PROGRAM") else panic("PROGRAM isn't set")
  options = exec.Start {
    output: :pipe,
    error: :inherit,
    overrides: exec.any_environment(),
    env: [
      exec.Variable { name: "LEAD_NAME", value: "lead" },
      exec.Variable { name: "LEAD_PASSWORD", value: "tourbillon cage" },
      exec.Variable { name: "STET_MEMORY", value: memory },
    ],
  }

  :started(server) = exec.start(program, options) else panic("the server didn't start")
  if Exec.stream(server, :output)?.next() is none { panic("the server didn't start") }
  server
}

// Logs the lead in, and adds a machine.
pub fn open_workshop() -> web.Client {
  url = settings.url("URL") else panic("URL isn't set")
  var api = web.Client { site: web.site(url), timeout: 60s }
  login = api.post("/login", :json(`{"name":"lead","password":"tourbillon cage"}`))
  api.auth = web.bearer_from_secret(copy login.json().at("token").text(), url)
  _ = api.post("/machines", :json(`{"name":"mill"}`))
  api
}

pub fn send_file(api: web.Client, path: Url, text: Str) -> Text {
  api.post(path, :bytes("text/plain", text)).json().at("id").text()
}

pub fn approve(api: web.Client, program: Str, text: Str) {
  original = send_file(api, "/programs/{program}/files", text)
  choice = json.object().put("file", original).finish()
  _ = api.request("/machines/mill/programs/{program}", web.Request {
    method: "PUT",
    body: :json(choice),
  })
}
