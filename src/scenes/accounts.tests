import server/scenarios { anonymous }
import ./steps { add_account, add_client, finance, with_server }

with scenarios

test "only finance hands out tokens, and a new token ends the last one" {
  with_server(() => {
    mona = add_account("mona", "producer")
    expect anonymous().post("/accounts/2/token", "").status() == 401
    expect mona.post("/accounts/2/token", "").status() == 403
    expect finance().post("/accounts/2/token", "").status() == 201
    expect mona.post("/accounts/2/token", "").status() == 401
  })
}

test "a client's account names its client, and no other does" {
  with_server(() => {
    expect add_client("Nile Dairy") == 1
    for (body, status) in [
      (`{"name":"a","role":"client"}`, 400),
      (`{"name":"a","role":"producer","client_id":1}`, 400),
      (`{"name":" ","role":"producer"}`, 400),
      (`{"name":"a","role":"client","client_id":2}`, 404),
      (`{"name":"a","role":"client","client_id":1}`, 201),
    ] {
      expect finance().post("/accounts", body).status() == status
    }
  })
}
