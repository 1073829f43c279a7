import server/scenarios { anonymous }
import ./steps { add_account, add_client, finance, with_server }

with scenarios

test "only finance hands out tokens, and a new token ends the last one" {
  with_server(() => {
    mona = add_account("mona", "producer")
    expect anonymous().post("/accounts/2/token", "").status() == 401
    expect mona.post("/accounts/2/token", "").status() == 403
    expect finance().post("/accounts/2/token", "").status() == 201
    expect mona.post("/accounts/2/token", "").status() == 401
  })
}

test "a client's account names its client, and no other does" {
  with_server(() => {
    expect add_client("Nile Dairy") == 1
    for (body, status) in [
      (`{"name":"a","role":"client"}`, 400),
      (`{"name":"a","role":"producer","client_id":1}`, 400),
      (`{"name":" ","role":"producer"}`, 400),
      (`{"name":"a","role":"client","client_id":2}`, 404),
      (`{"name":"a","role":"client","client_id":1}`, 201),
    ] {
      expect finance().post("/accounts", body).status() == status
    }
  })
}

test "someone who has left is shut out, and stays in the list" {
  with_server(() => {
    mona = add_account("mona", "producer")
    _ = add_client("Nile Dairy")
    expect mona.get("/clients").text_at("items.0.name") == "Nile Dairy"
    expect mona.get("/accounts").status() == 403
    expect finance().delete("/accounts/2/token").status() == 204
    expect mona.get("/clients").status() == 401
    expect finance().get("/accounts").json_at("items.1")
      == `{"id":2,"name":"mona","role":"producer"}`
  })
}

test "the admin's token is a setting, so no route pretends to end it" {
  with_server(() => {
    expect finance().delete("/accounts/1/token").status() == 409
    expect finance().post("/accounts/1/token", "").status() == 409
  })
}
