import ./calls { add_person, admin, awase, collar, hem, lining, pattern_body, yukata }
import ./main { with_server }
import ./schools { add_course }

with main

test "a head edits the course, which is listed in order" {
  with_server(() => {
    add_course()
    juban = pattern_body(15, "juban", [lining], requires: [hem], pass_score: 60)
    expect add_person("sato", "teacher").client.put("/patterns/{awase}", juban).status() == 403
    expect admin().put("/patterns/{awase}", juban).status() == 204
    expect admin().put("/patterns/99", juban).status() == 404
    expect add_person("aiko", "student").client.get("/patterns").json_at("items.1")
      == `{"id":3,"step":15,"name":"juban",`
        + `"parts":[{"skill_id":3,"name":"part 3","pass_score":60}],"requires":[2]}`

    expect admin().delete("/skills/{lining}").status() == 409
    expect admin().delete("/patterns/{awase}").status() == 204
    expect admin().get("/patterns").int_at("items.size") == 2
  })
}

test "a pattern needs a step of its own, and parts for different, known skills" {
  with_server(() => {
    add_course()
    expect admin().post("/patterns", pattern_body(10, "haori", [hem], [])).status() == 409
    expect admin().post("/patterns", pattern_body(40, "haori", [], [])).status() == 400
    expect admin().post("/patterns", pattern_body(40, "haori", [hem, hem], [])).status() == 400
    expect admin().post("/patterns", pattern_body(40, "haori", [99], [])).status() == 409
    expect admin().get("/patterns").int_at("items.size") == 3
  })
}

test "no change leaves a pattern requiring a skill that can't be learned before it" {
  with_server(() => {
    add_course()
    for reply in [
      admin().post("/patterns", pattern_body(25, "haori", [lining], requires: [lining])),
      admin().put("/patterns/{yukata}", pattern_body(10, "yukata", [collar], [])),
      admin().put("/patterns/{yukata}", pattern_body(40, "yukata", [collar, hem], [])),
      admin().delete("/patterns/{yukata}"),
    ] {
      expect reply.status() == 409 and reply.contains("an earlier pattern")
    }
  })
}
