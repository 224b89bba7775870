// Runs the largest files that are allowed through the built server, with real sockets and a real
// disk.
import exec
import tasks
import unix
import web
import ./workshop { approve, most_lines, open_workshop, send_file, start }

const largest_file = 4 << 20

// A program with the most lines and bytes, each of whose lines changes five axes.
fn densest_program(last_line: Str) -> Text {
  var text = ""
  for at in 0..most_lines - 1 {
    text.add(if at % 2 == 0 { "X1Y1Z1A1B1\n" } else { "X2Y2Z2A2B2\n" })
  }

  text.add(last_line)
  text.pad_end(largest_file)
}

// They wouldn't fit in memory if each held the approved file while it waited for its turn.
fn send_many_small_returns(api: web.Client) {
  approve(api, "dial", "X1;".pad_end(largest_file))
  _ = tasks.map_index(300, at => send_file(api, "/machines/mill/programs/dial/returns", "X{at}"))
}

// Every line has a speed to edit, and the last has a changed position too.
fn take_speeds_of_the_largest_file(api: web.Client) {
  cuts = "G1X1Y1Z1F1?S?\nG1X2Y2Z2F2?S?\n".repeat(most_lines / 2 - 1) + "X3F3?\nX4.000F4?"
  marked = cuts.pad_end(largest_file)
  faster = marked.replace("?", "9")
  approve(api, "wheel", marked.replace("?", "5"))
  returned =
    send_file(api, "/machines/mill/programs/wheel/returns", faster.replace("X4.000", "X4.001"))
  made = api.post("/files/{returned}/speeds", :json(`{}`)).json().at("id").text()
  if api.get("/files/{made}/content").body != faster.bytes { panic("the wrong file was made") }
}

// The micron is seen against the file that's named, though the approved one has it by now.
fn send_an_edit_of_a_replaced_file(api: web.Client, replaced: Str, edited: Str) {
  path: Url = "/machines/mill/programs/plate/returns?edited_from={replaced}"
  reply = api.post(path, :bytes("text/plain", edited))
  if reply.json().at("verdict").text() != "shape" { panic("the wrong file was compared") }
}

fn main() {
  var server = start("4G")
  api = open_workshop()
  approve(api, "plate", densest_program("X3"))
  edited = densest_program("X3.001")
  returned = send_file(api, "/machines/mill/programs/plate/returns", edited)
  reply = api.get("/files/{returned}/changes")
  report = reply.json()
  if report.at("verdict").text() != "shape" { panic("the micron was missed") }
  if report.at("changes").item(0).at("returned").at("line").int() != most_lines {
    panic("the micron is on the wrong line")
  }

  take_speeds_of_the_largest_file(api)

  _ = api.post("/files/{returned}/decision", :json(`{"choice":"release"}`))
  send_an_edit_of_a_replaced_file(api, report.at("compared_with").text(), edited)

  // The file and the decision are really on the disk.
  _ = exec.stop(server, :kill, 0s)
  server = start("768M")
  if api.get("/machines/mill/programs/plate").body != edited.bytes { panic("the file has changed") }

  send_many_small_returns(api)

  // On Windows, :term is a kill.
  stopped = exec.stop(server, :term, 10s)
  if stopped is not :exited(0) and Process.system() is not :windows {
    panic("the server didn't stop cleanly")
  }
}
