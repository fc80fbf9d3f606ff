import ./calls { collar, hem }
import ./main
import ./schools { add_student_with, with_school }

with main

test "teachers get groups that share a weakness, without those who are ready" {
  with_school((sato, aiko) => {
    for name in ["ben", "chie", "dai"] { _ = add_student_with(sato, name, mastered: [collar]) }
    _ = add_student_with(sato, "emi", mastered: [hem])
    _ = add_student_with(sato, "fumi", mastered: [])
    _ = add_student_with(sato, "goro", mastered: [collar, hem])

    expect sato.get("/lesson-groups").json_at("groups")
      == `[{"skill_id":2,"skill":"hem","students":`
        + `[{"id":4,"name":"ben"},{"id":5,"name":"chie"},{"id":6,"name":"dai"}]},`
        + `{"skill_id":1,"skill":"collar","students":[{"id":7,"name":"emi"},{"id":8,"name":"fumi"}]}]`
    expect sato.get("/lesson-groups?size=2").int_at("groups.size") == 3
    expect sato.get("/lesson-groups?size=9").status() == 400
    expect aiko.client.get("/lesson-groups").status() == 403
  })
}

test "groups can be limited to the students who are present" {
  with_school((sato, _) => {
    students = ["ben", "chie", "dai"].map(name => add_student_with(sato, name, mastered: [collar]))
    reply = sato.get("/lesson-groups?student_id={students[0].id}&student_id={students[2].id}")
    expect reply.json_at("groups.0.students") == `[{"id":4,"name":"ben"},{"id":6,"name":"dai"}]`
  })
}
