import server/scenarios { TestClient, anonymous }
import ./calls { begin }
import ./main
import ./schools { with_collar_course, with_school, with_short_course }

with main

// ## Query parameters

fn expect_refused_parameter(client: TestClient, target: Str, name: Str) {
  reply = client.get(target)
  expect reply.status() == 400 and reply.text_at("field") == name
}

test "a misspelled query parameter is refused, once the caller has been let in" {
  with_short_course((sato, aiko) => {
    for query in ["day=60", "days=60&day=60"] {
      expect_refused_parameter(aiko.client, "/students/{aiko.id}/plan?{query}", "day")
    }

    expect_refused_parameter(sato, "/lesson-groups?student_id[]=2", "student_id[]")
    expect_refused_parameter(sato, "/garments?student=2", "student")
    expect_refused_parameter(sato, "/grid?page=2", "page")
    expect aiko.client.get("/grid?page=2").status() == 403
    expect anonymous().get("/grid?page=2").status() == 401

    expect sato.get("/garments?student_id=2&limit=1").status() == 200
    expect sato.get("/lesson-groups?size=2&student_id=2&student_id=3").status() == 200
  })
}

test "an unknown query parameter is refused before a missing student or garment is" {
  with_collar_course((sato, _) => {
    for path in ["/students/999/plan", "/garments/999/marks"] {
      expect sato.get(path).status() == 404
      expect_refused_parameter(sato, "{path}?x=1", "x")
    }
  })
}

// The names that a GET takes, by README.md. One that's added later is taken to be a list.
table parameters_of(route: Str) -> Str {
  "/me" or "/healthz" or "/students/:id/progress" => ""
  "/students/:id/plan" => "days"
  "/lesson-groups"     => "size student_id"
  "/garments"          => "student_id after limit"
  else                 => "after limit"
}

// `after` is empty for a first page.
fn with_good_value(name: Str) -> Text {
  if name == "after" { "after=" } else { "{name}=3" }
}

// This finds each route by itself, including any that's added later.
test "each route that takes query parameters takes just its own" {
  with_school((sato, aiko) => {
    for _ in 0..aiko.id { _ = begin(sato, aiko) }  // so that her id is a garment's too
    known: List<Text> = ["after", "limit", "days", "size", "student_id"]
    near_misses = known.flat_map(name => {
      ["{name}s", "{name}[]", "{name}.0", " {name}", name.upper_ascii(), copy name[1..]]
    })

    for (method, route) in scenarios.served_routes() {
      if method != "GET" { continue }
      (path, own) = (route.replace(":id", "{aiko.id}"), parameters_of(route).words().list())
      good = own.map(name => with_good_value(name)).join("&")
      for name in near_misses + ["id", "日数"] + known.filter(name => not own.has(name)) {
        sent = name.percent_encode()
        for query in ["{sent}=3", "{sent}", "{good}&{sent}=", "{sent}=3&{good}"] {
          target = "{path}?{query}"
          if own.is_empty() {
            expect sato.get(target).status() == 200
          } else {
            expect_refused_parameter(sato, target, name)
          }
        }
      }

      // An escape, or a spare separator, doesn't make another name.
      for query in ["", good, "&{good}&&", good.replace("i", "%69").replace("d", "%64")] {
        expect sato.get("{path}?{query}").status() == 200
      }

      for client in [anonymous(), aiko.client] {
        status = client.get(path).status()
        if status is 401 | 403 { expect client.get("{path}?page=2").status() == status }
      }
    }
  })
}

// ## Paging

test "a list comes in pages of 1 to 100 items, and the last has no `next`" {
  with_collar_course((sato, _) => {
    first = sato.get("/fabrics?limit=2")
    expect first.json_at("items") == `[{"id":1,"name":"cotton"},{"id":2,"name":"momen"}]`
    expect sato.get("/fabrics?limit=2&after={first.text_at("next")}").body
      == `{"items":[{"id":3,"name":"wool"}]}`
    for query in ["limit=0", "limit=101", "limit=1&limit=2"] {
      expect_refused_parameter(sato, "/fabrics?{query}", "limit")
    }
  })
}
