// Lines up the largest files in which no move is where it was, on the built server.
import exec
import ./workshop { approve, most_lines, open_workshop, send_file, start }

// Rows of 500 cuts, whose heights recur in other rows.
fn largest_surface(raised_microns: Int, feed: Int) -> Text {
  var text = ""
  for at in 0..most_lines - 2 {
    (x, y) = (at % 500, at / 500)
    text.add("X{x}Z.{(2 * ((x + y) % 40 - 20).abs() + raised_microns).zero_pad(3)}")
    text.add(if x == 0 { "Y{y}F60\n" } else if x == 1 { "F{feed}\n" } else { "\n" })
  }

  text
}

fn main() {
  server = start("4G")
  api = open_workshop()
  returns: Url = "/machines/mill/programs/dome/returns"
  approve(api, "dome", "T1{largest_surface(0, 200)}T2Z9F1")
  raised = send_file(api, returns, "T1{largest_surface(2, 220)}T2Z9F1")
  made = api.post("/files/{raised}/speeds", :json(`{}`)).json().at("id").text()
  if api.get("/files/{made}/content").body != "T1{largest_surface(0, 220)}T2Z9F1".bytes {
    panic("the surface has the wrong feeds")
  }

  // With one cut more, any of 60 billion pairs may be partners. None of them has the same tool, so
  // the last feed can still be taken.
  longer = send_file(api, returns, "T3Z1\n{largest_surface(2, 220)}T2Z9F2")
  _ = api.post("/files/{longer}/speeds", :json(`{}`))
  _ = exec.stop(server, :term, 10s)
}
