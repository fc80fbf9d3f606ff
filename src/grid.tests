import server/scenarios { day }
import ./calls {
  Work, add_person, admin, begin, collar, collar_counts, cotton, hem, let_days_pass, mark, pass,
  silk,
}
import ./main
import ./schools { with_school }

with main

test "the grid pools each student's garments by skill" {
  with_school((sato, aiko) => {
    ben = add_person("ben", "student")
    _ = pass(sato, aiko, cotton, [collar, hem])
    _ = pass(sato, aiko, silk, [collar])
    for fabric in [cotton, silk] { _ = pass(sato, ben, fabric, [collar, hem]) }

    reply = sato.get("/grid")
    expect reply.int_at("items.size") == 2 and reply.text_at("skills.1.name") == "hem"
    expect reply.json_at("items.0")
      == `{"student_id":3,"name":"aiko","next_pattern_id":2,"is_ready":false,"weaknesses":[2],`
        + `"cells":[{"skill_id":1,"garments":2,"fabrics":2,"is_mastered":true},`
        + `{"skill_id":2,"garments":1,"fabrics":1,"is_mastered":false},`
        + `{"skill_id":3,"garments":0,"fabrics":0,"is_mastered":false}]}`
    expect reply.json_at("items.1.is_ready") == "true"
    expect aiko.client.get("/grid").status() == 403
  })
}

test "the grid comes in pages, and leaves out students who have left" {
  with_school((sato, aiko) => {
    for name in ["ben", "chie"] { _ = add_person(name, "student") }
    expect admin().delete("/accounts/{aiko.id}").status() == 204
    first = sato.get("/grid?limit=1")
    expect first.text_at("items.0.name") == "ben"
    expect sato.get("/grid?after={first.text_at("next")}").text_at("items.0.name") == "chie"
  })
}

test "evidence grows old from when it was sewn" {
  with_school((sato, aiko) => {
    _ = pass(sato, aiko, cotton, [collar])
    id = begin(sato, aiko).int_at("id")
    expect mark(sato, id, Work { fabric_id: silk, sewn_at: Clock.now() - day * 89 }).status() == 201
    expect collar_counts(sato) == (2, 2)
    let_days_pass(2)
    expect collar_counts(sato) == (1, 1)
    let_days_pass(89)
    expect collar_counts(sato) == (0, 0)
  })
}
