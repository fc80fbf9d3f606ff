import ./calls { add_person, admin, skill_body }
import ./main { with_server }

with main

test "a head sets the skills, and everyone reads them" {
  with_server(() => {
    (aiko, sato) = (add_person("aiko", "student"), add_person("sato", "teacher"))
    id = calls.add_skill("colar")
    expect sato.client.post("/skills", skill_body("hem")).status() == 403
    expect sato.client.put("/skills/{id}", skill_body("collar")).status() == 403
    expect admin().put("/skills/{id}", skill_body("collar", 3, 1, 30)).status() == 204
    expect aiko.client.get("/skills").json_at("items")
      == `[{"id":1,"name":"collar","garments_needed":3,"fabrics_needed":1,"recent_days":30}]`

    expect admin().post("/skills", skill_body("Collar")).status() == 409
    expect admin().delete("/skills/{id}").status() == 204
    expect admin().put("/skills/{id}", skill_body("collar")).status() == 404
  })
}

test "a skill can't be set to need no work" {
  with_server(() => {
    expect admin().post("/skills", skill_body("hem", garments: 0)).text_at("field")
      == "garments_needed"
    expect admin().post("/skills", skill_body("hem", fabrics: 0)).text_at("field")
      == "fabrics_needed"
  })
}
