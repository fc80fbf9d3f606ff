import server/scenarios { anonymous }
import ./calls { add_person, admin, collar, cotton, pass, with_token }
import ./main { with_server }
import ./schools { add_student_with, with_school }

with main

test "the admin's token signs in a head, and a made-up one signs in nobody" {
  with_server(() => {
    expect admin().get("/me").body == `{"id":1,"name":"admin","role":"head"}`
    expect with_token("stranger", "a guess").get("/me").status() == 401
    expect anonymous().get("/me").status() == 401
  })
}

test "only a head manages accounts, and only staff list them" {
  with_server(() => {
    (aiko, sato) = (add_person("aiko", "student"), add_person("sato", "teacher"))
    for client in [aiko.client, sato.client] {
      expect client.post("/accounts", `{"name":"me","role":"head"}`).status() == 403
      expect client.post("/accounts/{aiko.id}/token", "").status() == 403
      expect client.delete("/accounts/{aiko.id}").status() == 403
    }

    expect aiko.client.get("/accounts").status() == 403
    expect sato.client.get("/accounts").text_at("items.1.name") == "aiko"
    expect admin().post("/accounts", `{"name":"\u3000","role":"student"}`).status() == 400
  })
}

test "a token ends when it's replaced, or when its account is closed" {
  with_server(() => {
    (aiko, sato) = (add_person("aiko", "student"), add_person("sato", "teacher"))
    expect aiko.client.get("/me").text_at("role") == "student"
    expect admin().post("/accounts/{aiko.id}/token", "").status() == 201
    expect aiko.client.get("/me").status() == 401

    expect admin().delete("/accounts/{sato.id}").status() == 204
    expect sato.client.get("/me").status() == 401
    expect admin().post("/accounts/{sato.id}/token", "").status() == 404
  })
}

test "a token outlasts the account of the head who issued it" {
  with_server(() => {
    (sato, mori) = (add_person("sato", "teacher"), add_person("mori", "head"))
    issued = mori.client.post("/accounts/{sato.id}/token", "").text_at("token")
    expect sato.client.get("/me").status() == 401

    expect admin().delete("/accounts/{mori.id}").status() == 204
    expect mori.client.get("/me").status() == 401
    expect with_token("sato", issued).get("/me").text_at("name") == "sato"
  })
}

test "the admin's account can't be closed or given a second token" {
  with_server(() => {
    expect admin().delete("/accounts/1").text_at("code") == "is_admin"
    expect admin().post("/accounts/1/token", "").text_at("code") == "is_admin"
  })
}

test "a student who has left is in no group and has no progress, but their work is kept" {
  with_school((sato, aiko) => {
    id = pass(sato, aiko, cotton, [collar])
    ben = add_student_with(sato, "ben", mastered: [collar])
    expect admin().delete("/accounts/{aiko.id}").status() == 204
    for query in [
      "",
      "?student_id={aiko.id}&student_id={ben.id}&student_id={ben.id}&student_id=1",
    ] {
      expect sato.get("/lesson-groups{query}").json_at("groups")
        == `[{"skill_id":2,"skill":"hem","students":[{"id":4,"name":"ben"}]}]`
    }

    expect sato.get("/lesson-groups?student_id={aiko.id}").json_at("groups") == "[]"
    expect sato.get("/students/{aiko.id}/progress").status() == 404
    expect sato.get("/students/{aiko.id}/plan").status() == 404
    expect aiko.client.get("/garments/{id}/marks").status() == 401
    expect sato.get("/garments?student_id={aiko.id}").int_at("items.0.id") == id
    expect sato.get("/garments/{id}/marks").int_at("items.size") == 1
  })
}
