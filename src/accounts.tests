import keys
import server/scenarios { TestClient, anonymous }
import ./scene { Person, add_person, admin, with_server, with_token }

with scenarios
with Keys, keys.KeyChecks = scene.test_keys()

test "only the admin hands out tokens, and a new token ends the last one" {
  with_server(() => {
    for role in ["courier", "dispatch", "payroll"] {
      person = add_person("ann", role)
      path = "/accounts/{person.id}/token"
      expect anonymous().post(path, "").status() == 401
      expect person.client.post(path, "").status() == 403
      expect person.client.post("/accounts", `{"name":"bo","role":"admin"}`).status() == 403
      expect admin().post(path, "").status() == 201
      expect person.client.post(path, "").status() == 401
    }
  })
}

test "no account has two tokens that work, or is left with none" {
  with_server(() => {
    var people = Role.all.map(role => add_person("ann", role.name))
    people.push(Person { id: 1, client: admin() })
    for person in people {
      var holders: List<TestClient> = [person.client]
      for _ in 0..2 {
        reply = admin().post("/accounts/{person.id}/token", "")
        if reply.status() == 201 { holders.push(with_token("ann", reply.text_at("token"))) }
        for at, holder in holders {
          is_signed_in = holder.get("/trips").status() != 401
          expect is_signed_in == (at == holders.size - 1)
        }
      }
    }
  })
}

test "the first admin isn't told that their token has ended, when it's a setting" {
  with_server(() => {
    reply = admin().post("/accounts/1/token", "")
    expect reply.status() == 409 and reply.text_at("code") == "token_is_a_setting"
    expect admin().post("/accounts", `{"name":"bo","role":"admin"}`).status() == 201
  })
}
