import json
import random
import sql
import server/db
import server/scenarios { becomes_true, start }
import server/test_db
import ./calls {
  add_fabric, add_skill, admin, at_once, fabric_names, hem, merge, pattern_body, pick, skill_body,
  try_adding_fabric,
}
import ./main { with_early_database, with_server }
import ./schools { add_course, with_course }

// ## Which names match

// Every character that leaves no ink, going by what Unicode says of it.
fn inkless() -> List<Char> {
  var found: List<Char> = ['\u{2800}']  // Braille's blank is listed as a symbol.
  for code in 1..=0x10FFFF {
    character = Char.of(u32(code)) else continue
    if unicode.category(character) is :private_use | :unassigned
        and not unicode.is_default_ignorable(character) {
      continue
    }

    if not unicode.is_printable(character)
        or character.is_space()
        or unicode.is_default_ignorable(character) {
      found.push(character)
    }
  }

  found
}

test "no character that leaves no ink makes a new name, wherever it's put" {
  for (before, after) in [("", "silk"), ("si", "lk"), ("raw ", "silk"), ("ｶ", "ﾞｰｾﾞ"), ("絹", "")] {
    key = name_key("{before}{after}")
    for character in inkless() { expect name_key("{before}{character}{after}") == key }
  }
}

test "a name needs a character that leaves ink, and one is enough" {
  for character in inkless() {
    expect Name.of("{character}") is none and Name.of(" {character}{character} ") is none
    expect Name.of("{character}絹") is not none
  }
}

// The last three are a digit, a hyphen, and one that a school might define for a rare kanji.
const inked: List<Char> = ['a', 'b', 'é', 'e', '絹', '紬', 'カ', 'ガ', 'ー', '2', '-', '\u{E000}']
type Inked = Int where 0 <= it < 12

test "names that read differently have different keys" (a: List<Inked>, b: List<Inked>) {
  expect (name_key(spelled(a)) == name_key(spelled(b))) == (a == b)
  for extra in inked {
    expect name_key("{spelled(a)}{extra}") != name_key(spelled(a))
  }
}

fn spelled(letters: [Inked]) -> Text { letters.map(at => "{inked[at]}").join("") }

// ## Invisible names

test "nothing can be given a name that's invisible" with main {
  with_server(() => {
    skills = [add_skill("hem")]
    for (path, body) in [
      ("/accounts", `{"name":"\u200b","role":"student"}`),
      ("/fabrics", `{"name":"\u200b"}`),
      ("/skills", skill_body("\u{200B}")),
      ("/patterns", pattern_body(1, "\u{200B}", skills, requires: [])),
      ("/patterns", pattern_body(1, "yukata", skills, requires: []).replace("part 1", "\u{200B}")),
    ] {
      reply = admin().post(path, body)
      expect reply.status() == 400 and reply.contains("not be blank")
    }
  })
}

test "a part that was saved with an invisible name is still listed" with main {
  with_server(() => {
    add_course()
    with db.Pool = db.new_pool(), db.Db = test_db.of_scene() {
      db.transaction(tx => tx.execute("update part set name = chr(8203)"))
    }

    expect admin().get("/patterns").text_at("items.0.parts.0.name") == "\u{200B}"
  })
}

// ## Taken names

test "a fabric can't be listed again under another spelling" with main {
  with_server(() => {
    id = add_fabric("Silk")
    expect admin().post("/fabrics", `{"name":" silk"}`).status() == 409
    expect admin().post("/fabrics", `{"name":"Silk\u200b"}`).status() == 409
    expect admin().get("/fabrics").json_at("items") == `[{"id":1,"name":"Silk"}]`
    expect admin().delete("/fabrics/{id}").status() == 204
    expect admin().get("/fabrics").int_at("items.size") == 0
  })
}

test "a fabric can't be listed again with other spaces inside its name, or a control character"
    with main {
  with_server(() => {
    expect ["raw silk", "大島紬"].map(add_fabric) == [1, 2]
    for name in ["raw  silk", "raw\tsilk", "rawsilk", "raw silk\u{7F}", "大島\u{3000}紬"] {
      expect admin().post("/fabrics", json.object().put("name", name).finish()).status() == 409
    }
  })
}

test "of two fabrics that are added under the same name at once, one is refused" with main {
  with_course(() => {
    fabrics = at_once(() => try_adding_fabric("raw silk"), () => try_adding_fabric("rawsilk"))
    expect fabrics is (201, 409) | (409, 201)
  })
}

test "a skill can't be renamed to a name that's added at the same time" with main {
  with_course(() => {
    statuses = at_once(
      () => admin().put("/skills/{hem}", skill_body("blind hem")),
      () => admin().post("/skills", skill_body("blindhem")),
    )

    expect statuses is (204, 409) | (409, 201)
  })
}

// ## Names from an earlier version

test "a name that was saved with an older key can't be listed again" with main {
  // Two of each table's names are already duplicates, and the last of those has today's key.
  saved: Sql = """
    insert into fabric (name, name_key) values
      ('Raw silk', 'raw silk'), ('Raw  silk', 'raw  silk'), ('Wool', 'wo ol'), ('wool', 'wool');
    insert into skill (name, name_key, garments_needed, fabrics_needed, recent_days)
      select name, name_key, 1, 1, 1 from fabric order by id
    """

  with_early_database([saved], autostart: false, () => {
    with db.Pool = db.new_pool(), db.Db = test_db.of_scene() {
      for at, characters in inkless().chunks(100).list() {
        key = "カ{characters.map(one => "{one}").join("")}\u{3099}{at}"
        db.transaction(tx => tx.execute("insert into fabric (name, name_key) values ('', {key})"))
      }
    }

    start([])
    expect becomes_true(10s, () => admin().get("/me").end is :status(200))
    numbered = List.filled_by(inkless().size.ceil_div(100), at => "ガ{at}")
    for name in numbered + ["Raw silk", "Wool"] {
      expect admin().post("/fabrics", json.object().put("name", name).finish()).status() == 409
    }

    for name in ["Raw silk", "Wool"] {
      expect admin().post("/skills", skill_body(name)).status() == 409
    }

    expect admin().get("/skills").int_at("items.size") == 4
    expect admin().put("/skills/1", skill_body("Raw silk")).status() == 204
  })
}

test "a fabric that was saved with a twin stays taken once the twin is deleted" with main {
  saved: Sql = """
    insert into fabric (name, name_key) values ('rawsilk', 'rawsilk'), ('raw silk', 'raw silk')
    """

  with_early_database([saved], () => {
    expect fabric_names() == ["rawsilk", "raw silk"]
    expect admin().delete("/fabrics/1").status() == 204
    expect ["raw silk", "rawsilk"].all(name => try_adding_fabric(name).status() == 409)
    expect admin().delete("/fabrics/2").status() == 204
    expect try_adding_fabric("raw silk").status() == 201
  })
}

test "a skill that was saved with a twin stays taken once the twin is deleted or renamed"
    with main {
  saved: Sql = """
    insert into skill (name, name_key, garments_needed, fabrics_needed, recent_days)
      select name, name, 1, 1, 1
      from unnest(array['blind hem', 'blindhem', 'back seam', 'back  seam']) name
    """

  with_early_database([saved], () => {
    expect admin().delete("/skills/2").status() == 204
    expect admin().post("/skills", skill_body("blind hem")).status() == 409

    expect admin().put("/skills/3", skill_body("seam")).status() == 204
    expect admin().post("/skills", skill_body("back  seam")).status() == 409
    expect admin().put("/skills/3", skill_body("back seam")).status() == 409
    expect admin().put("/skills/99", skill_body("back seam")).status() == 404
    expect admin().put("/skills/4", skill_body("back seam")).status() == 204
  })
}

// These two were duplicates when keys last changed, so the second kept its old key.
test "of two skills that were saved as twins, just one can be changed without being renamed"
    with main {
  saved: Sql = """
    insert into skill (name, name_key, garments_needed, fabrics_needed, recent_days)
      select name, name, 2, 2, 90 from unnest(array['a b', 'a  b']) name
    """

  with_early_database([saved], () => {
    expect admin().put("/skills/1", skill_body("a b", days: 30)).status() == 204
    before = admin().get("/skills")
    expect before.int_at("items.0.recent_days") == 30
    expect admin().put("/skills/2", skill_body("a  b", days: 30)).status() == 409
    expect admin().get("/skills").body == before.body
  })
}

test "a merged name that was saved with an older key stays taken once its twin is deleted"
    with main {
  saved: Sql = """
    insert into fabric (name, name_key) values ('Raw silk', 'raw silk'), ('Raw  silk', 'raw  silk')
    """

  with_early_database([saved], () => {
    kept = add_fabric("habutai")
    expect merge(2, into: kept).status() == 204 and admin().delete("/fabrics/1").status() == 204
    (reply, usual) = (try_adding_fabric("Raw  silk"), try_adding_fabric("habutai"))
    expect reply.status() == 409 and reply.body == usual.body
    expect admin().delete("/fabrics/{kept}").status() == 204
    expect try_adding_fabric("Raw  silk").status() == 201
  })
}

// ## Random changes to names from an earlier version

// Each list spells one name, in ways that some earlier version took for different names.
const spellings: List<List<Text>> = [
  ["rawsilk", "raw silk", "Raw  silk", "raw\u{200B}silk"],
  ["blind hem", "blind\them", "ＢＬＩＮＤ ＨＥＭ", "blindhem"],
  ["大島紬", "大島\u{3000}紬", "大 島 紬"],
  ["wool", "wo\u{AD}ol"],
]

// A skill or a fabric. `kept` is its own id, or that of the fabric that it has been merged into.
data Entry { id: Int, name: Text, kept: Int }

// `path` says whether these are the skills or the fabrics.
data Register { path: Text, entries: List<Entry>, rng: random.Rng, seen: Set<Text> = Set() }

fn Register.some_name(edit self) -> Text { pick(edit @rng, pick(edit @rng, spellings)) }

fn Register.listed(self) -> List<Entry> { @entries.filter(entry => entry.kept == entry.id) }

fn Register.is_taken(self, name: Text, except: Int? = none) -> Bool {
  alike = spellings.first_where(ways => ways.has(name)) else panic("it was drawn from these")
  @entries.any(entry => entry.id != except and alike.has(entry.name))
}

fn Register.add(edit self) {
  name = @some_name()
  reply = if @path == "/skills" {
    admin().post(@path, skill_body(name))
  } else {
    try_adding_fabric(name)
  }

  expect reply.status() == if @is_taken(name) { 409 } else { 201 }
  @seen.add("add {reply.status()}")
  if reply.status() == 201 {
    @entries.push(Entry { id: reply.int_at("id"), name, kept: reply.int_at("id") })
  }
}

fn Register.delete(edit self, id: Int) {
  expect admin().delete("{@path}/{id}").status() == 204
  @entries.retain(entry => entry.kept != id)
}

fn Register.rename(edit self, renamed: Entry) {
  var name = @some_name()
  while name == renamed.name { name = @some_name() }
  status = admin().put("/skills/{renamed.id}", skill_body(name)).status()
  expect status == if @is_taken(name, except: renamed.id) { 409 } else { 204 }
  @seen.add("rename {status}")
  for edit entry in @entries {
    if entry.id == renamed.id and status == 204 { entry.name = name }
  }
}

fn Register.merge(edit self, id: Int) {
  into = @rng.choice(@listed().filter(entry => entry.id != id))?.id else return
  expect merge(id, into).status() == 204
  @seen.add("merge")
  for edit entry in @entries {
    if entry.kept == id { entry.kept = into }
  }
}

// Saves every spelling, in a random order. Its key is the spelling itself, or has nothing to do
// with it, since an earlier version's rule could have been anything.
fn Register.save_old_names(edit self) {
  var names = spellings.flat_map(ways => copy ways)
  @rng.shuffle(edit names)
  with db.Pool = db.new_pool(), db.Db = test_db.of_scene() {
    for at, name in names {
      key = if @rng.below(4) > 0 { copy name } else { "key {at}" }
      db.transaction(tx => {
        tx.execute("insert into fabric (name, name_key) values ({name}, {key})")
        tx.execute("""
          insert into skill (name, name_key, garments_needed, fabrics_needed, recent_days)
          values ({name}, {key}, 1, 1, 1)
          """)
      })

      @entries.push(Entry { id: at + 1, name, kept: at + 1 })
    }
  }
}

test "after an upgrade, a name is refused exactly when it matches another entry's" with main {
  (path, seed) = (each("/skills", "/fabrics"), each(1..=4))
  with_early_database(autostart: false, () => {
    var register = Register { path, entries: [], rng: random.new(u64(seed)) }
    register.save_old_names()
    start([])
    expect becomes_true(10s, () => admin().get("/me").end is :status(200))

    for _ in 0..120 {
      listed = register.listed()
      shown = admin().get(path)
      expect List.filled_by(shown.int_at("items.size"), at => shown.text_at("items.{at}.name"))
        == listed.map(entry => copy entry.name)

      match (register.rng.below(6), register.rng.choice(listed)) {
        (0, some(entry)) => register.delete(entry.id)
        (1 | 2, some(entry)) if path == "/skills" => register.rename(entry)
        (1, some(entry)) => register.merge(entry.id)
        else => register.add()
      }
    }

    own: List<Text> = if path == "/skills" { ["rename 204", "rename 409"] } else { ["merge"] }
    for event in own + ["add 201", "add 409"] { expect register.seen.has(event) }
  })
}
