// Accounts, and their tokens.
import keys
import server/scenarios { anonymous }
import ./helpers/school { add_person, add_teacher, registrar, server_keys, with_server }

with scenarios
with Keys, keys.KeyChecks = server_keys()

test "only the registrar hands out tokens, and a new token ends the last one" {
  with_server(() => {
    ann = add_person("ann", "teacher")
    expect ann.client.get("/accounts").status() == 200
    expect anonymous().get("/accounts").status() == 401
    expect ann.client.post("/accounts", `{"name":"bo","role":"registrar"}`).status() == 403
    expect ann.client.post("/accounts/{ann.id}/token", "").status() == 403
    expect registrar().post("/accounts/{ann.id}/token", "").status() == 201
    expect ann.client.get("/accounts").status() == 401
    expect registrar().post("/accounts/1/token", "").status() == 404
  })
}

test "a teacher can list the students, and a student only themselves" {
  with_server(() => {
    (ann, _) = (add_teacher("ann"), add_teacher("bo"))
    (sam, _) = (add_person("sam", "student"), add_person("tia", "student"))
    expect registrar().get("/accounts").int_at("items.size") == 5
    expect ann.get("/accounts").int_at("items.size") == 3
    expect sam.client.get("/accounts").int_at("items.size") == 1
    expect sam.client.get("/accounts").text_at("items.0.name") == "sam"
  })
}
