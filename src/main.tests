// These tests run the real server on a simulated network, disk and clock.
import json
import server/scenarios { Reply, TestClient, anonymous, as_user, kill, start }

const lead_settings: List<Text> = ["LEAD_NAME=lead", "LEAD_PASSWORD=tourbillon+cage"]

fn with_server(scene: fn()) { scenarios.run(main, settings: lead_settings, scene) }

fn try_login(password: Str) -> Reply {
  anonymous().post("/login", json.object().put("name", "lead").put("password", password).finish())
}

fn log_in() -> TestClient { as_user("lead").with_login(try_login("tourbillon+cage")) }

test "only the lead adds a machine, and it outlasts a crash" with scenarios {
  with_server(() => {
    lead = log_in()
    expect anonymous().post("/machines", `{"name":"mill"}`).status() == 401
    expect lead.post("/machines", `{"name":"a/b"}`).status() == 400
    expect lead.post("/machines", `{"name":"mill"}`).status() == 201

    kill()
    start([])
    expect lead.post("/machines", `{"name":"mill"}`).text_at("error") == "taken"
  })
}

test "a new password replaces the one in the settings, and ends old sessions" with scenarios {
  with_server(() => {
    lead = log_in()
    change = `{"password":"tourbillon+cage","new_password":"balance spring"}`
    expect lead.put("/password", change).status() == 200
    expect lead.post("/machines", `{"name":"mill"}`).status() == 401

    kill()
    start([])
    expect try_login("tourbillon+cage").status() == 401
    expect try_login("balance spring").status() == 200
  })
}
