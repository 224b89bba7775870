// The routes for the workshop's machines.
import error
import json { Json }
import server/http { Created, Reply, Request, Response, Staff }
import server/verbs { Verbs }
import ./state { database, Machine, Name }

pub fn add_routes(edit router: http.Router<Text>) { router.write("POST /machines", add) }

data NewMachine is Json { name: Name }
data MachineView is Json { name: Text, added_at: Moment }

fn add(lead: Staff<Text>, request: Request, new: NewMachine) -> Response {
  database.write(request, lead, (state, tx) => {
    if state.machines.has(new.name) {
      fail error.conflict("There's already a machine with that name.", code: "taken")
    }

    state.machines.insert(new.name, Machine { added_at: tx.now })
    Created(MachineView { name: new.name, added_at: tx.now }).respond()
  })
}
