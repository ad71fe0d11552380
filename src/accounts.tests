import keys
import server/scenarios { anonymous }
import ./scene { add_person, admin, with_server }

with scenarios
with Keys, keys.KeyChecks = scene.test_keys()

test "only the admin hands out tokens, and a new token ends the last one" {
  with_server(() => {
    for role in ["courier", "dispatch", "payroll"] {
      person = add_person("ann", role)
      path = "/accounts/{person.id}/token"
      expect anonymous().post(path, "").status() == 401
      expect person.client.post(path, "").status() == 403
      expect person.client.post("/accounts", `{"name":"bo","role":"admin"}`).status() == 403
      expect admin().post(path, "").status() == 201
      expect person.client.post(path, "").status() == 401
    }
  })
}

test "the first admin isn't told that their token has ended, when it's a setting" {
  with_server(() => {
    reply = admin().post("/accounts/1/token", "")
    expect reply.status() == 409 and reply.text_at("code") == "token_is_a_setting"
    expect admin().post("/accounts", `{"name":"bo","role":"admin"}`).status() == 201
  })
}
