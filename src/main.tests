// These tests run the real server on a simulated network, disk and clock.
import json
import tasks
import server/access_test { Customer }
import server/request_search
import server/scenarios {
  Reply, TestClient, anonymous, as_user, checkpoint, kill, power_loss, start,
}
import server/two_worlds

const lead_settings: List<Text> = ["LEAD_NAME=lead", "LEAD_PASSWORD=tourbillon+cage"]

fn with_server(scene: fn()) { scenarios.run(main, settings: lead_settings, scene) }

fn try_login(password: Str, name: Str = "lead") -> Reply {
  anonymous().post("/login", json.object().put("name", name).put("password", password).finish())
}

fn log_in(name: Str = "lead") -> TestClient {
  as_user(name).with_login(try_login("tourbillon+cage", name))
}

test "only the lead adds a machine, and it outlasts a crash" with scenarios {
  with_server(() => {
    lead = log_in()
    expect anonymous().post("/machines", `{"name":"mill"}`).status() == 401
    expect lead.post("/machines", `{"name":"a/b"}`).status() == 400
    expect lead.post("/machines", `{"name":"mill"}`).status() == 201

    kill()
    start([])
    expect lead.post("/machines", `{"name":"mill"}`).text_at("error") == "taken"
  })
}

test "a name has up to 100 letters, and may end with a dot but not begin with one" with scenarios {
  with_server(() => {
    lead = log_in()
    names: List<Text> = ["a".repeat(100), "x.", "a".repeat(101), ".x"]
    replies = names.map(name => lead.post("/machines", json.object().put("name", name).finish()))
    expect replies.map(reply => reply.status()) == [201, 201, 400, 400]
  })
}

test "logging out ends just that session" with scenarios {
  with_server(() => {
    (leaving, staying) = (log_in(), log_in())
    expect leaving.post("/logout", "").status() == 204
    expect leaving.get("/files").status() == 401
    expect staying.get("/files").status() == 200
  })
}

test "a new password replaces the one in the settings, and ends old sessions" with scenarios {
  with_server(() => {
    lead = log_in()
    change = `{"password":"tourbillon+cage","new_password":"balance spring"}`
    expect add_machine(lead, "lathe").put("/password", change).status() == 401
    expect lead.put("/password", change).status() == 200
    expect lead.post("/machines", `{"name":"mill"}`).status() == 401

    kill()
    start([])
    expect try_login("tourbillon+cage").status() == 401
    expect try_login("balance spring").status() == 200
  })
}

fn upload(lead: TestClient, program: Str, bytes: [u8]) -> Text {
  lead.call_with_bytes("POST", "/programs/{program}/files", bytes).text_at("id")
}

test "any bytes come back as they were uploaded, even after a power failure" with scenarios {
  with_server(() => {
    lead = log_in()
    bytes = concat(["%\r\nX1.500 (", List.filled_by(256, byte => u8(byte)), "  \r"])
    id = upload(lead, "bridge.nc", bytes)

    power_loss()
    start([])
    expect lead.get("/files/{id}/content").bytes() == bytes
    expect lead.get("/files/{id}").int_at("size") == bytes.size
    expect anonymous().get("/files/{id}/content").status() == 401
    expect lead.get("/files/nothing/content").status() == 404
  })
}

test "files are listed newest first, in pages, and by program" with scenarios {
  with_server(() => {
    lead = log_in()
    ids = ["bridge", "plate", "bridge"].map(program => upload(lead, program, "X1"))
    first = lead.get("/files?limit=2")
    expect first.text_at("files.0.id") == ids[2] and first.text_at("files.1.id") == ids[1]
    expect lead.get("/files?from={first.text_at("next")}").text_at("files.0.id") == ids[0]
    expect lead.get("/files?program=bridge").int_at("files.size") == 2
  })
}

test "a file that's too large is refused whole" with scenarios {
  with_server(() => {
    lead = log_in()
    path = "/programs/bridge/files"
    expect lead.call_with_bytes("POST", path, "\n".repeat(250_001)).status() == 413
    expect lead.call_with_bytes("POST", path, " ".repeat((4 << 20) + 1)).status() == 413
    expect lead.get("/files").int_at("files.size") == 0
  })
}

fn new_key(lead: TestClient, machine: Str) -> TestClient {
  as_user(machine).with_login(lead.post("/machines/{machine}/key", ""), token_at: "key")
}

fn add_machine(lead: TestClient, name: Str) -> TestClient {
  expect lead.post("/machines", json.object().put("name", name).finish()).status() == 201
  new_key(lead, name)
}

test "a key works for its own machine only, until it's replaced or revoked" with scenarios {
  with_server(() => {
    lead = log_in()
    (mill, lathe) = (add_machine(lead, "mill"), add_machine(lead, "lathe"))
    expect lead.get("/machines").text_at("machines.1.name") == "mill"
    expect mill.get("/machines/mill").status() == 200
    expect lathe.get("/machines/mill").status() == 404
    expect mill.post("/machines/mill/key", "").status() == 401
    expect lead.post("/machines/press/key", "").status() == 404

    renewed = new_key(lead, "mill")
    expect mill.get("/machines/mill").status() == 401
    expect renewed.get("/machines/mill").status() == 200

    expect lead.delete("/machines/mill/key").status() == 204
    expect renewed.get("/machines/mill").status() == 401
    expect lathe.get("/machines/lathe").status() == 200
  })
}

fn approve(client: TestClient, machine: Str, program: Str, file: Str) -> Reply {
  client.put("/machines/{machine}/programs/{program}", json.object().put("file", file).finish())
}

test "a machine downloads the file that the lead chose for it" with scenarios {
  with_server(() => {
    lead = log_in()
    (mill, lathe) = (add_machine(lead, "mill"), add_machine(lead, "lathe"))
    (first, second) = (upload(lead, "bridge", "X1"), upload(lead, "bridge", "X2"))
    expect mill.get("/machines/mill/programs/bridge").text_at("error") == "not_approved"

    expect approve(lead, "mill", "bridge", first).status() == 200
    expect approve(lead, "lathe", "bridge", second).status() == 200
    download = mill.get("/machines/mill/programs/bridge")
    expect download.body == "X1" and download.header("x-file-id") == first
    expect lathe.get("/machines/lathe/programs/bridge").body == "X2"
    expect mill.get("/machines/mill/programs").text_at("programs.0.file") == first

    expect approve(mill, "mill", "bridge", second).status() == 401
    expect approve(lead, "mill", "plate", second).text_at("error") == "wrong_program"
    expect approve(lead, "press", "bridge", second).status() == 404
    expect lathe.get("/machines/mill/programs/bridge").status() == 404
    expect lathe.get("/machines/mill/programs").status() == 404
    expect mill.get("/files/{second}/content").status() == 401
    expect mill.get("/machines/mill/programs/bridge").body == "X1"
  })
}

test "a machine's programs are listed by name, in pages of 1 to 500" with scenarios {
  with_server(() => {
    lead = log_in()
    mill = add_machine(lead, "mill")
    for program in ["plate", "bridge", "dial"] {
      expect approve(lead, "mill", program, upload(lead, program, "X1")).status() == 200
    }

    path = "/machines/mill/programs"
    first = mill.get("{path}?limit=2")
    last = mill.get("{path}?limit=2&from={first.text_at("next")}")
    expect programs_on(first) == ["bridge", "dial"]
    expect programs_on(last) == ["plate"] and last.json_at("next") == "null"
    expect [1, 500, 0, 501].map(limit => mill.get("{path}?limit={limit}").status())
      == [200, 200, 400, 400]
  })
}

fn programs_on(page: Reply) -> List<Text> {
  List.filled_by(page.int_at("programs.size"), at => page.text_at("programs.{at}.program"))
}

const bridge = "T1 S9000\nG1 X1.25 Y0 F80\nX2 Y0\n"
const tidied_bridge = "(tidied)\nN1 T1 S9000\nN2 G1 X1.2500 Y0 F80\nN3 X2\n"
const faster_bridge = "T1 S9000\nG1 X1.25 Y0 F95\nX2 Y0\n"
const wider_bridge = "T1 S9000\nG1 X1.251 Y0 F80\nX2 Y0\n"

// A workshop whose mill has `bridge` approved, as the file `original`.
data Workshop { lead: TestClient, mill: TestClient, original: Text }

fn open_workshop() -> Workshop {
  lead = log_in()
  mill = add_machine(lead, "mill")
  original = upload(lead, "bridge", bridge)
  expect approve(lead, "mill", "bridge", original).status() == 200
  Workshop { lead, mill, original }
}

fn send_back(client: TestClient, text: Str) -> Reply {
  client.call_with_bytes("POST", "/machines/mill/programs/bridge/returns", text)
}

fn Workshop.download(self) -> Text { @mill.get("/machines/mill/programs/bridge").body }

test "a returned file is kept and judged, and isn't downloaded" with scenarios {
  with_server(() => {
    shop = open_workshop()
    for (text, judged, status) in [
      (bridge, "identical", "pending"),
      (tidied_bridge, "cosmetic", "pending"),
      (faster_bridge, "speed", "pending"),
      (wider_bridge, "shape", "quarantined"),
      ("", "shape", "quarantined"),
    ] {
      reply = send_back(shop.mill, text)
      expect reply.text_at("verdict") == judged and reply.text_at("status") == status
      expect reply.text_at("compared_with") == shop.original

      id = reply.text_at("id")
      expect shop.lead.get("/files/{id}/content").body == text
      expect approve(shop.lead, "mill", "bridge", id).text_at("error") == "not_accepted"
      expect shop.download() == bridge
    }

    expect shop.lead.get("/files?status=quarantined").int_at("files.size") == 2
    expect shop.lead.get("/files?machine=mill&program=bridge").int_at("files.size") == 5
    expect shop.lead.get("/files?machine=lathe&status=pending").int_at("files.size") == 0
  })
}

test "only a machine or the lead sends back its programs, once they're approved" with scenarios {
  with_server(() => {
    shop = open_workshop()
    lathe = add_machine(shop.lead, "lathe")
    expect send_back(lathe, bridge).status() == 404
    expect send_back(anonymous(), bridge).status() == 401
    expect send_back(shop.lead, bridge).text_at("machine") == "mill"
    expect lathe.post("/machines/lathe/programs/bridge/returns", "X1", :text).status() == 404
    expect send_back(shop.mill, "\n".repeat(250_001)).status() == 413
  })
}

// This runs many times, with a crash, a power loss or a disk fault at each write in turn.
test "whatever fails, an acknowledged return is kept and a retry doesn't add another"
    with scenarios {
  with_server(() => {
    shop = open_workshop()
    senders = ["a", "b"].map(key => shop.mill.with_header("idempotency-key", key))
    replies = simulate(() => tasks.map_index(2, at => send_back(senders[at], "X{at}")))
    for at, reply in replies {
      if reply.end is :status(201) {
        expect shop.lead.get("/files/{reply.text_at("id")}/content").body == "X{at}"
      }
    }

    for at, sender in senders { expect send_back(sender, "X{at}").status() == 201 }
    expect shop.lead.get("/files?status=quarantined").int_at("files.size") == 2
  })
}

fn decide(client: TestClient, file: Str, choice: Str) -> Reply {
  client.post("/files/{file}/decision", json.object().put("choice", choice).finish())
}

test "an accepted edit is what that machine downloads next, and the lead can go back"
    with scenarios {
  with_server(() => {
    shop = open_workshop()
    lathe = add_machine(shop.lead, "lathe")
    expect approve(shop.lead, "lathe", "bridge", shop.original).status() == 200
    faster = send_back(shop.mill, faster_bridge).text_at("id")
    expect decide(shop.mill, faster, "accept").status() == 401
    expect decide(shop.lead, shop.original, "accept").text_at("error") == "not_returned"

    expect decide(shop.lead, faster, "accept").text_at("status") == "accepted"
    expect shop.download() == faster_bridge
    expect lathe.get("/machines/lathe/programs/bridge").body == bridge
    expect send_back(shop.mill, faster_bridge).text_at("verdict") == "identical"
    expect decide(shop.lead, faster, "reject").text_at("error") == "already_decided"

    expect approve(shop.lead, "lathe", "bridge", faster).status() == 200
    expect approve(shop.lead, "mill", "bridge", shop.original).status() == 200
    expect shop.download() == bridge
  })
}

test "a quarantined file is downloaded only once it's released" with scenarios {
  with_server(() => {
    shop = open_workshop()
    wider = send_back(shop.mill, wider_bridge).text_at("id")
    expect decide(shop.lead, wider, "accept").text_at("error") == "quarantined"
    expect shop.download() == bridge
    expect decide(shop.lead, wider, "release").text_at("status") == "accepted"
    expect shop.download() == wider_bridge
  })
}

test "a rejected file is kept, but can never be approved" with scenarios {
  with_server(() => {
    shop = open_workshop()
    faster = send_back(shop.mill, faster_bridge).text_at("id")
    expect decide(shop.lead, faster, "reject").text_at("status") == "rejected"
    expect decide(shop.lead, faster, "release").text_at("error") == "already_decided"
    expect approve(shop.lead, "mill", "bridge", faster).text_at("error") == "not_accepted"
    expect shop.download() == bridge
    expect shop.lead.get("/files/{faster}/content").body == faster_bridge
  })
}

test "an old edit replaces a newer approval only if the lead names it" with scenarios {
  with_server(() => {
    shop = open_workshop()
    tidied = send_back(shop.mill, tidied_bridge).text_at("id")
    revised = upload(shop.lead, "bridge", wider_bridge)
    expect approve(shop.lead, "mill", "bridge", revised).status() == 200
    expect decide(shop.lead, tidied, each("accept", "release")).text_at("error") == "outdated"
    expect shop.download() == wider_bridge

    named = json.object().put("choice", "accept").put("replaces", revised).finish()
    expect shop.lead.post("/files/{tidied}/decision", named).status() == 200
    expect shop.download() == tidied_bridge
  })
}

test "when two edits are accepted at once, one wins and the other is outdated" with scenarios {
  with_server(() => {
    shop = open_workshop()
    texts = [tidied_bridge, faster_bridge]
    ids = texts.map(text => send_back(shop.mill, text).text_at("id"))
    replies =
      simulate(only: [], () => tasks.map_index(2, at => decide(shop.lead, ids[at], "accept")))
    winner = if replies[0].status() == 200 { 0 } else { 1 }
    expect replies[1 - winner].text_at("error") == "outdated"
    expect shop.download() == texts[winner]
  })
}

test "an edit that races with a new approval can't undo it" with scenarios {
  with_server(() => {
    shop = open_workshop()
    revised = upload(shop.lead, "bridge", wider_bridge)
    replies = simulate(only: [], () => tasks.map_index(2, at => {
      if at == 0 {
        send_back(shop.mill, tidied_bridge)
      } else {
        approve(shop.lead, "mill", "bridge", revised)
      }
    }))

    is_early = replies[0].text_at("compared_with") == shop.original
    refusal = decide(shop.lead, replies[0].text_at("id"), "accept").text_at("error")
    expect refusal == if is_early { "outdated" } else { "quarantined" }
    expect shop.download() == wider_bridge
  })
}

test "whatever fails, a decision and the download agree" with scenarios {
  with_server(() => {
    shop = open_workshop()
    faster = send_back(shop.mill, faster_bridge).text_at("id")
    reply = simulate(() => decide(shop.lead, faster, "accept"))
    is_accepted = shop.lead.get("/files/{faster}").text_at("status") == "accepted"
    expect is_accepted or reply.end is not :status(200)
    expect shop.download() == if is_accepted { faster_bridge } else { bridge }
  })
}

test "the lead sees each change with its kind and its lines, worst first" with scenarios {
  with_server(() => {
    shop = open_workshop()
    id = send_back(shop.mill, "T1 S9000 (spot)\nG1 X1.2510 Y0 F80\nF95\nX2 Y0\n").text_at("id")
    report = shop.lead.get("/files/{id}/changes")
    expect report.text_at("verdict") == "shape"
    expect report.json_at("counts") == `{"shape":1,"speed":1,"cosmetic":1}`
    expect report.json_at("changes.0")
      == `{"kind":"shape","about":"position",`
        + `"approved":{"line":2,"text":"G1 X1.25 Y0 F80","words":"X1.25"},`
        + `"returned":{"line":2,"text":"G1 X1.2510 Y0 F80","words":"X1.251"}}`
    expect report.text_at("changes.1.returned.text") == "F95"
    expect report.text_at("changes.2.returned.text") == "T1 S9000 (spot)"
    expect shop.mill.get("/files/{id}/changes").status() == 401

    expect shop.lead.get("/files/{id}/changes?limit=2").int_at("next") == 2
    last_page = shop.lead.get("/files/{id}/changes?limit=2&from=2")
    expect last_page.text_at("changes.0.kind") == "cosmetic" and last_page.json_at("next") == "null"
    expect shop.lead.get("/files/{id}/changes?from=9").int_at("changes.size") == 0
  })
}

test "a cut that's dropped from a subprogram is quarantined, and shown at its line" with scenarios {
  with_server(() => {
    shop = open_workshop()
    pocket = "G91\nM98 P2\nG90\nM30\nO2\nG1 Z-0.05 F30\nZ-0.05\nM99\n"
    expect approve(shop.lead, "mill", "bridge", upload(shop.lead, "bridge", pocket)).status() == 200
    reply = send_back(shop.mill, pocket.replace("\nZ-0.05", ""))
    expect reply.text_at("verdict") == "shape" and reply.text_at("status") == "quarantined"

    report = shop.lead.get("/files/{reply.text_at("id")}/changes")
    expect report.json_at("counts") == `{"shape":1,"speed":0,"cosmetic":0}`
    expect report.int_at("changes.0.approved.line") == 7
  })
}

test "the lead can compare any two files" with scenarios {
  with_server(() => {
    shop = open_workshop()
    faster = upload(shop.lead, "bridge", faster_bridge)
    path = "/files/{faster}/changes"
    expect shop.lead.get("{path}?against={shop.original}").text_at("verdict") == "speed"
    expect shop.lead.get("{path}?against=nothing").status() == 404
    expect shop.lead.get(path).status() == 400
  })
}

test "an empty file and a huge line can both be reported" with scenarios {
  with_server(() => {
    shop = open_workshop()
    empty = send_back(shop.mill, "").text_at("id")
    expect shop.lead.get("/files/{empty}/changes").json_at("changes.0.returned") == "null"

    long = send_back(shop.mill, "{bridge}({"é".repeat(2_000)})").text_at("id")
    shown = shop.lead.get("/files/{long}/changes").text_at("changes.0.returned.text")
    expect shown == "({"é".repeat(499)}…"
  })
}

test "an empty file ends on line 0" with scenarios {
  with_server(() => {
    shop = open_workshop()
    expect shop.lead.get("/files/{shop.edited("F80", "")}/changes").json_at("changes.0.returned")
      == `{"line":0,"text":"","words":""}`
  })
}

const slot = """
  G21 G90
  T1 M6
  S18000 M3
  G0 X0 Y0
  G1 Z-0.25 F60.
  X4.2 F180. (SLOT)
  Y6.
  G0 Z5.
  T2 M6
  S22000 M3
  G0 X1. Y1.
  G83 X1. Y1. Z-1.2 R0.5 Q0.1 F40.
  G80
  M30
  """

const slower_slot = slot.replace("F180.", "F150.").replace("S22000", "S20000")

const deeper_slot =
  slower_slot.replace(" (SLOT)", "").replace("Z-0.25", "Z-0.253").replace("F60.", "F60.0")

// Approves one text, sends the other back, and returns that one's id.
fn Workshop.edited(self, approved: Str, returned: Str) -> Text {
  expect approve(@lead, "mill", "bridge", upload(@lead, "bridge", approved)).status() == 200
  send_back(@mill, returned).text_at("id")
}

fn take_speeds(client: TestClient, file: Str, body: Str = `{}`) -> Reply {
  client.post("/files/{file}/speeds", body)
}

test "a return's speeds make a new file, which is downloaded once it's accepted" with scenarios {
  with_server(() => {
    shop = open_workshop()
    deeper = shop.edited(slot, deeper_slot)
    before = shop.lead.get("/files/{deeper}")
    reply = take_speeds(shop.lead, deeper)
    expect reply.status() == 201
    expect ["status", "verdict", "machine", "program"].map(field => reply.text_at(field)).join(" ")
      == "pending speed mill bridge"
    expect reply.text_at("compared_with") == before.text_at("compared_with")
    expect reply.text_at("made_from") == deeper and not before.contains("made_from")

    made = reply.text_at("id")
    expect shop.lead.get("/files/{made}/changes").json_at("counts")
      == `{"shape":0,"speed":2,"cosmetic":0}`
    expect shop.lead.get("/files?machine=mill&status=pending").text_at("files.0.id") == made
    expect approve(shop.lead, "mill", "bridge", made).text_at("error") == "not_accepted"
    expect shop.download() == slot
    expect decide(shop.lead, made, "accept").text_at("made_from") == deeper
    expect shop.download() == slower_slot
    expect before.text_at("status") == "quarantined"
    expect shop.lead.get("/files/{deeper}").body == before.body
  })
}

test "the lead may name the tools, and a refusal stores nothing" with scenarios {
  with_server(() => {
    shop = open_workshop()
    deeper = shop.edited(slot, deeper_slot)
    made = take_speeds(shop.lead, deeper, `{"tools":[1]}`).text_at("id")
    expect shop.lead.get("/files/{made}/content").body == slot.replace("F180.", "F150.")

    blocked = shop.edited("G1 X1 F80\nG1 X#1\nG1 X2 F90", "G1 X1 F70\nG1 X2 F90")
    files = shop.lead.get("/files").body
    refusal = take_speeds(shop.lead, blocked)
    expect refusal.contains("line 2 ")
    for (reply, code) in [
      (refusal, "cannot_take"),
      (take_speeds(shop.lead, deeper, `{"tools":[7]}`), "nothing_to_take"),
      (take_speeds(shop.lead, shop.original), "not_returned"),
    ] {
      expect reply.status() == 409 and reply.text_at("error") == code
    }

    for tools in ["[]", "null", "1", "[1.5]", "[-1]", `["1"]`, "[null]"] {
      expect take_speeds(shop.lead, deeper, `{"tools":?}`.replace("?", tools)).status() == 400
    }

    expect take_speeds(shop.mill, deeper).status() == 401
    expect take_speeds(shop.lead, "nothing").status() == 404
    expect shop.lead.get("/files").body == files
  })
}

test "a rejected return's speeds can be taken, but don't silently undo a newer approval"
    with scenarios {
  with_server(() => {
    shop = open_workshop()
    deeper = shop.edited(slot, deeper_slot)
    expect decide(shop.lead, deeper, "reject").status() == 200
    expect approve(shop.lead, "mill", "bridge", shop.original).status() == 200
    made = take_speeds(shop.lead, deeper).text_at("id")
    expect decide(shop.lead, made, "accept").text_at("error") == "outdated"

    named = json.object().put("choice", "accept").put("replaces", shop.original).finish()
    expect shop.lead.post("/files/{made}/decision", named).status() == 200
    power_loss()
    start([])
    expect shop.download() == slower_slot
    expect shop.lead.get("/files/{made}").text_at("made_from") == deeper
    expect shop.lead.get("/files").text_at("files.0.made_from") == deeper
  })
}

test "whatever fails, speeds are taken once, even as the return is rejected" with scenarios {
  with_server(() => {
    shop = open_workshop()
    edited = send_back(shop.mill, wider_bridge.replace("F80", "F95")).text_at("id")
    taker = shop.lead.with_header("idempotency-key", "a")
    replies = simulate(() => tasks.map_index(2, at => {
      if at == 0 { take_speeds(taker, edited) } else { decide(shop.lead, edited, "reject") }
    }))

    made = take_speeds(taker, edited).text_at("id")
    expect replies[0].end is not :status(201) or replies[0].text_at("id") == made
    expect shop.lead.get("/files?status=pending").int_at("files.size") == 1
    expect shop.lead.get("/files/{made}/content").body == faster_bridge
    expect shop.download() == bridge
  })
}

const first_cut = "S9000 M3\nG1 X1 F80"
const second_cut = "S7000 M3\nG1 X1 F80"

// The mill downloads `first_cut`, and the lead then approves `second_cut`. Returns their ids.
fn Workshop.revise(self) -> (Text, Text) {
  (first, second) = (upload(@lead, "bridge", first_cut), upload(@lead, "bridge", second_cut))
  expect approve(@lead, "mill", "bridge", first).status() == 200
  expect @mill.get("/machines/mill/programs/bridge").header("x-file-id") == first
  expect approve(@lead, "mill", "bridge", second).status() == 200
  (first, second)
}

fn send_edit_of(client: TestClient, file: Str, text: Str) -> Reply {
  client.call_with_bytes("POST", "/machines/mill/programs/bridge/returns?edited_from={file}", text)
}

fn decide_to_replace(lead: TestClient, file: Str, choice: Str, replaces: Str) -> Reply {
  body = json.object().put("choice", choice).put("replaces", replaces).finish()
  lead.post("/files/{file}/decision", body)
}

test "a return is compared with the file that it was edited from" with scenarios {
  with_server(() => {
    shop = open_workshop()
    (first, second) = shop.revise()
    faster = "S9000 M3\nG1 X1 F85"
    reply = send_edit_of(shop.mill, first, faster)
    expect reply.text_at("status") == "pending" and reply.text_at("verdict") == "speed"
    expect reply.text_at("compared_with") == first

    id = reply.text_at("id")
    report = shop.lead.get("/files/{id}/changes")
    expect report.int_at("changes.size") == 1
    expect report.text_at("changes.0.approved.words") == "F80"
    expect report.text_at("changes.0.returned.words") == "F85"

    for other in [send_back(shop.mill, faster), send_edit_of(shop.mill, second, faster)] {
      expect other.text_at("compared_with") == second
      expect shop.lead.get("/files/{other.text_at("id")}/changes").json_at("counts")
        == `{"shape":0,"speed":2,"cosmetic":0}`
    }

    expect decide(shop.lead, id, "accept").text_at("error") == "outdated"
    expect decide_to_replace(shop.lead, id, "accept", first).text_at("error") == "outdated"
    expect shop.download() == second_cut
    expect decide_to_replace(shop.lead, id, "accept", second).status() == 200
    expect shop.download() == faster
  })
}

test "speeds are taken into the file that a return was edited from, and undo no newer approval"
    with scenarios {
  with_server(() => {
    shop = open_workshop()
    (first, second) = shop.revise()
    reply = send_edit_of(shop.mill, first, "S9000 M3\nG1 X1.001 F85")
    expect reply.text_at("status") == "quarantined"

    wider = reply.text_at("id")
    made = take_speeds(shop.lead, wider)
    expect made.text_at("compared_with") == first
    expect shop.lead.get("/files/{made.text_at("id")}/content").body == "S9000 M3\nG1 X1 F85"

    expect decide(shop.lead, made.text_at("id"), "accept").text_at("error") == "outdated"
    expect decide(shop.lead, wider, "release").text_at("error") == "outdated"
    expect decide_to_replace(shop.lead, wider, "release", second).status() == 200
  })
}

test "any file that the machine has had can be named, even after a power failure" with scenarios {
  with_server(() => {
    shop = open_workshop()
    (first, second) = shop.revise()
    faster = "S7000 M3\nG1 X1 F90"
    accepted = send_back(shop.mill, faster).text_at("id")
    expect decide(shop.lead, accepted, "accept").status() == 200
    expect shop.download() == faster
    expect approve(shop.lead, "mill", "bridge", second).status() == 200

    power_loss()
    start([])
    expect send_edit_of(shop.mill, accepted, faster).text_at("verdict") == "identical"
    expect send_edit_of(shop.mill, first, first_cut).text_at("verdict") == "identical"
  })
}

test "every file that the machine never had gets the same refusal, which stores nothing"
    with scenarios {
  with_server(() => {
    shop = open_workshop()
    lathe = add_machine(shop.lead, "lathe")
    (plate, lathes) = (upload(shop.lead, "plate", bridge), upload(shop.lead, "bridge", bridge))
    expect approve(shop.lead, "mill", "plate", plate).status() == 200
    expect approve(shop.lead, "lathe", "bridge", lathes).status() == 200
    lathes_edit = lathe.post("/machines/lathe/programs/bridge/returns", bridge, :text).text_at("id")
    expect decide(shop.lead, lathes_edit, "accept").status() == 200

    unused = upload(shop.lead, "bridge", bridge)
    own = [bridge, faster_bridge, wider_bridge].map(it => send_back(shop.mill, it).text_at("id"))
    expect decide(shop.lead, own[0], "reject").status() == 200

    files = shop.lead.get("/files").body
    refusal = send_edit_of(shop.mill, "nope", bridge)
    expect refusal.status() == 409 and refusal.text_at("error") == "bad_edited_from"
    for id in own + [plate, lathes, lathes_edit, unused, "", "%00", "a".repeat(20_000)] {
      for sender in [shop.mill, shop.lead] {
        reply = send_edit_of(sender, id, wider_bridge)
        expect reply.status() == 409 and reply.body == refusal.body
      }
    }

    expect send_edit_of(lathe, shop.original, bridge).status() == 404
    unapproved = "/machines/lathe/programs/plate/returns?edited_from={plate}"
    expect lathe.post(unapproved, bridge, :text).text_at("error") == "not_approved"
    expect shop.lead.get("/files").body == files

    // Another machine's edit can be named once the lead has given it to this one.
    for id in [lathes_edit, unused] {
      expect approve(shop.lead, "mill", "bridge", id).status() == 200
    }

    expect send_edit_of(shop.mill, lathes_edit, bridge).text_at("compared_with") == lathes_edit
  })
}

test "whatever fails, an edit keeps the file that it names, even as that's replaced"
    with scenarios {
  with_server(() => {
    shop = open_workshop()
    revised = upload(shop.lead, "bridge", wider_bridge)
    sender = shop.mill.with_header("idempotency-key", "a")
    replies = simulate(() => tasks.map_index(2, at => {
      if at == 0 {
        send_edit_of(sender, shop.original, faster_bridge)
      } else {
        approve(shop.lead, "mill", "bridge", revised)
      }
    }))

    expect replies[0].end is not :status(409)
    retry = send_edit_of(sender, shop.original, faster_bridge)
    expect retry.text_at("compared_with") == shop.original and retry.text_at("verdict") == "speed"
    expect shop.lead.get("/files?machine=mill").int_at("files.size") == 1
  })
}

fn expect_shut_out(lead: TestClient) {
  expect lead.get("/files").status() == 401
  expect try_login("tourbillon+cage").status() == 401
}

test "a removed lead is shut out for good, and what they did stays" with scenarios {
  with_server(() => {
    shop = open_workshop()
    faster = send_back(shop.mill, faster_bridge).text_at("id")
    expect decide(shop.lead, faster, "accept").status() == 200
    files = shop.lead.get("/files").body

    start(["LEAD_NAME=bea", "REMOVE_LEAD=lead"])
    bea = log_in("bea")
    for setting in ["LEAD_NAME=bea", "REMOVE_LEAD=", "LEAD_NAME=lead", "LEAD_NAME=Lead"] {
      expect_shut_out(shop.lead)
      expect bea.get("/files").body == files
      expect shop.download() == faster_bridge
      start([setting])
    }

    expect_shut_out(shop.lead)
  })
}

test "a removed lead gets 401 on every route, and another lead keeps their session" with scenarios {
  with_server(() => {
    shop = open_workshop()
    start(["LEAD_NAME=bea"])
    (bea, second_session) = (log_in("bea"), log_in())
    start(["REMOVE_LEAD=LEAD"])
    power_loss()
    start(["LEAD_NAME=lead", "REMOVE_LEAD="])

    routes = scenarios.served_routes().filter(((_, path)) => path is not "/login" | "/healthz")
    expect routes.has(("POST", "/files/:id/decision"))
    for (method, pattern) in routes {
      for path in scenarios.fill_in_path(pattern, ["mill", "bridge", shop.original]) {
        for removed in [shop.lead, second_session] {
          expect removed.call(method, path, "").status() == 401
        }
      }
    }

    expect bea.get("/files").status() == 200
    expect send_back(shop.mill, faster_bridge).status() == 201
  })
}

test "whatever fails as it starts, the server never serves a lead that it was to remove"
    with scenarios {
  with_server(() => {
    shop = open_workshop()
    simulate(() => start(["LEAD_NAME=bea", "REMOVE_LEAD=lead"]))
    expect_shut_out(shop.lead)
    expect log_in("bea").get("/files").int_at("files.size") == 1
    expect shop.download() == bridge
  })
}

test "the last lead can't be removed" with scenarios {
  with_server(() => {
    start(["LEAD_NAME=bea", "REMOVE_LEAD=lead"])
    kill()
    since = checkpoint()
    start(["LEAD_NAME=lead", "REMOVE_LEAD=bea"])
    expect since.exit_codes() == [2] and since.was_logged("no lead would be left")

    start(["REMOVE_LEAD="])
    expect log_in("bea").get("/files").status() == 200
  })
}

test "removing someone who isn't a lead only logs a warning" with scenarios {
  with_server(() => {
    shop = open_workshop()
    since = checkpoint()
    start(["REMOVE_LEAD=mill"])
    expect since.was_logged("REMOVE_LEAD")
    expect shop.lead.get("/files").status() == 200 and shop.download() == bridge
  })
}

// To the generated tests below, each machine is a customer, and the lead serves them all.
fn set_up_machine(name: Str) -> Customer {
  lead = log_in()
  machine = add_machine(lead, name)
  expect approve(lead, name, "{name}-part", upload(lead, "{name}-part", "({name}) T1 X1 F80"))
      .status()
    == 200
  path = "/machines/{name}/programs/{name}-part/returns"
  ids = ["T1 X1 F90", "X2"].map(
    edited => machine.post(path, "({name}) {edited}", :text).text_at("id")
  )
  expect take_speeds(lead, ids[0], `{"tools":[1]}`).status() == 201
  expect decide(lead, ids[0], "accept").status() == 200
  Customer {
    people: [machine],
    staff: [lead],
    staff_only: [
      "/logout",
      "/files/*",
      "/programs/*",
      "/machines",
      "/machines/:machine/key",
      "PUT /machines/:machine/programs/:program",
    ],
  }
}

test "each route keeps machines apart, and keeps them out of the lead's routes" with scenarios {
  set_time_limit(5m)

  // A new password would end the set-up's own sessions, so that route has a scene of its own.
  access_test.run(with_server, set_up_machine, [:untested("PUT /password")])
}

test "a machine can't tell that another has a program, or has sent it back" with scenarios {
  set_time_limit(2m)
  two_worlds.run(with_server, worlds => {
    shop = open_workshop()
    other = add_machine(shop.lead, "mill2")
    _ = worlds.secretly(owner: other, outsiders: [shop.mill, anonymous()], () => {
      for program in ["bridge", "escapement"] {
        expect approve(shop.lead, "mill2", program, upload(shop.lead, program, wider_bridge))
            .status()
          == 200
      }

      other.post("/machines/mill2/programs/bridge/returns", faster_bridge, :text)
    })

    wider = send_back(shop.mill, wider_bridge)
    expect wider.text_at("verdict") == "shape"
    for outsider in [shop.mill, anonymous()] {
      expect take_speeds(outsider, wider.text_at("id")).status() == 401
      expect outsider.delete("/machines/mill2/key").status() == 401
    }

    worlds.also_get(["/machines/mill/programs?limit=1", "/machines/mill/programs/escapement"])
  })
}

test "a machine gets no reply of another's by its name's case or its idempotency key"
    with scenarios {
  with_server(() => {
    shop = open_workshop()
    other = add_machine(shop.lead, "Mill").with_header("idempotency-key", "same")
    expect approve(shop.lead, "Mill", "bridge", shop.original).status() == 200
    expect send_back(shop.mill.with_header("idempotency-key", "same"), bridge).status() == 201
    expect send_back(other, bridge).status() == 404
    expect other.post("/machines/Mill/programs/bridge/returns", bridge, :text).text_at("machine")
      == "Mill"
  })
}

test "no sequence of requests breaks a rule, panics or gets a 500" (seed: request_search.Seed)
    with scenarios {
  set_time_limit(2m)
  request_search.run(with_server, seed, set_up_machine)
}

test "a machine can have only so many files waiting, until the lead decides on one" with scenarios {
  set_time_limit(2m)
  with_server(() => {
    shop = open_workshop()
    texts = [bridge, "", faster_bridge]
    ids = List.filled_by(1_000, at => send_back(shop.mill, texts[at % 3]).text_at("id"))
    expect send_back(shop.mill, bridge).text_at("error") == "too_many_waiting"
    expect take_speeds(shop.lead, ids[2]).text_at("error") == "too_many_waiting"

    // Another machine can't tell.
    lathe = add_machine(shop.lead, "lathe")
    expect approve(shop.lead, "lathe", "bridge", shop.original).status() == 200
    expect lathe.post("/machines/lathe/programs/bridge/returns", bridge, :text).status() == 201

    expect decide(shop.lead, ids[0], "reject").status() == 200
    expect send_back(shop.mill, bridge).status() == 201

    // A file that's made from a return's speeds takes a place too.
    expect decide(shop.lead, ids[1], "reject").status() == 200
    expect take_speeds(shop.lead, ids[2]).status() == 201
    expect send_back(shop.mill, bridge).text_at("error") == "too_many_waiting"
  })
}
