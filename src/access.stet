// Who is calling, and which rows they may reach. A statement takes each table from one of these
// functions, and the library adds the owner's condition, so a handler can't forget it.

import json { Json }
import keys
import sql { Row }
import server/auth
import server/http { MaybeStaff, SignedIn, Staff }
import server/tables
import server/verbs
import ./mastery { Days, Needed, Score }

// ## Callers

// In order of rank, since the library knows a role by its number.
pub type Role = student | teacher | head
pub Role is Json
pub Role is Row

// A teacher or a head. They mark work, and see every student's.
pub type Teacher = Staff<Text>

pub fn account_id(teacher: Teacher) -> Int {
  teacher.id.to_int() else panic("sign_in gives each caller their account's id")
}

// A head also manages the accounts and the course.
pub check Head { teacher: Teacher }

pub Head is verbs.Caller<Text> {
  checks = ["head"]
  role = Int(Role.head)
  fn admit(take by: Teacher, _given: (), edit _tx: verbs.NoDatabase) -> Head {
    Head { teacher: by }
  }
}

// The first migration adds this account, which is a head.
pub const admin_id = 1

data TokenOwner is Row { id: Int, role: Role }

// The admin's token is a setting. Every other is stored, as its hash.
pub fn sign_in(request: http.SignInRequest, admin_token: keys.Key) -> auth.SignIn<Text> {
  proof = auth.verify_key("ADMIN_TOKEN", request.bearer(), admin_token) catch e {
    return auth.key_unavailable(e)
  }

  if proof is not none {
    return auth.by_proof_lookup(proof, _ => :found("{admin_id}", Int(Role.head)))
  }

  auth.by_hash(request.bearer(), hash => {
    owner = Accounts.whole().find_by_token<TokenOwner>("token_hash", hash) else return :unknown
    :found("{owner.id}", Int(owner.role))
  })
}

// ## Accounts

pub type Accounts {}

Accounts is tables.OfMember {
  name = "account"
  member_column = "id"
}

pub fn own_account(caller: SignedIn<Text>) -> sql.Rows<Accounts> {
  Accounts.readable(caller.owner())
}

pub fn all_accounts(teacher: Teacher) -> sql.Rows<Accounts> {
  Accounts.whole().for_staff(teacher).read_only()
}

pub fn visible_accounts(user: MaybeStaff<Text>) -> sql.Rows<Accounts> {
  if user.staff is some(teacher) { all_accounts(teacher) } else { own_account(user.caller) }
}

pub fn Head.accounts(self) -> sql.Writable<Accounts, sql.Everyone> {
  Accounts.whole().for_staff(@teacher)
}

pub data Student is Json, Row { id: Int, name: Text }

// Narrows accounts to the students who haven't left.
pub fn students(take accounts: sql.Rows<Accounts>) -> sql.Rows<Accounts> {
  accounts.where("role = 'student' and closed_at is null")
}

// ## The course
// Everyone who's signed in reads these tables, and only a head changes them.

pub type Skills {}

pub data Skill is Json, Row {
  id: Int,
  name: Text,
  garments_needed: Needed,
  fabrics_needed: Needed,
  recent_days: Days,
}

Skills is tables.Unowned {
  name = "skill"
  Public = Skill
}

pub fn skills() -> sql.Rows<Skill> { Skills.readable() }

pub fn Head.skills(self) -> sql.Writable<Skills, sql.Everyone> {
  Skills.whole().for_staff(@teacher)
}

pub type Fabrics {}
pub data Fabric is Json, Row { id: Int, name: Text }

// An entry is one of the school's fabrics until it's merged into another.
pub data FabricEntry is Row { id: Int, name: Text, merged_into: Int? }

Fabrics is tables.Unowned {
  name = "fabric"
  Public = FabricEntry
}

pub fn fabrics() -> sql.Rows<FabricEntry> { fabric_entries().where("merged_into is null") }

pub fn fabric_entries() -> sql.Rows<FabricEntry> { Fabrics.readable() }

pub fn Head.fabrics(self) -> sql.Writable<Fabrics, sql.Everyone> {
  @fabric_entries().where("merged_into is null")
}

pub fn Head.fabric_entries(self) -> sql.Writable<Fabrics, sql.Everyone> {
  Fabrics.whole().for_staff(@teacher)
}

pub type Patterns {}
pub data Pattern is Row { id: Int, step: Int, name: Text }

Patterns is tables.Unowned {
  name = "pattern"
  Public = Pattern
}

pub fn patterns() -> sql.Rows<Pattern> { Patterns.readable() }

pub fn Head.patterns(self) -> sql.Writable<Patterns, sql.Everyone> {
  Patterns.whole().for_staff(@teacher)
}

pub type Parts {}
pub data Part is Row { pattern_id: Int, skill_id: Int, name: Text, pass_score: Score }

Parts is tables.Unowned {
  name = "part"
  Public = Part
}

pub fn parts() -> sql.Rows<Part> { Parts.readable() }

pub fn Head.parts(self) -> sql.Writable<Parts, sql.Everyone> { Parts.whole().for_staff(@teacher) }

pub type Requirements {}
pub data Requirement is Row { pattern_id: Int, skill_id: Int }

Requirements is tables.Unowned {
  name = "requirement"
  Public = Requirement
}

pub fn requirements() -> sql.Rows<Requirement> { Requirements.readable() }

pub fn Head.requirements(self) -> sql.Writable<Requirements, sql.Everyone> {
  Requirements.whole().for_staff(@teacher)
}

// ## Students' work
// A student reads their own. Teachers read everyone's, and only they write it.

pub type Garments {}

Garments is tables.OfMember {
  name = "garment"
  member_column = "student_id"
}

pub fn all_garments(teacher: Teacher) -> sql.Rows<Garments> {
  Garments.whole().for_staff(teacher).read_only()
}

// A claim in main.stet says which functions may call this.
pub fn writable_garments(teacher: Teacher) -> sql.Writable<Garments, sql.Everyone> {
  Garments.whole().for_staff(teacher)
}

pub fn visible_garments(user: MaybeStaff<Text>) -> sql.Rows<Garments> {
  if user.staff is some(teacher) { return all_garments(teacher) }
  Garments.readable(user.caller.owner())
}

pub type Marks {}

Marks is tables.OfMember {
  name = "mark"
  member_column = "student_id"
  may_cross = ["marked_by", "withdrawn_by"]
}

pub fn all_marks(teacher: Teacher) -> sql.Writable<Marks, sql.Everyone> {
  // A student's mark names its teachers. Their ids come from sign-in, and never from a request.
  tables.any_owner_references<Marks>()
  Marks.whole().for_staff(teacher)
}

pub fn visible_marks(user: MaybeStaff<Text>) -> sql.Rows<Marks> {
  if user.staff is some(teacher) { return all_marks(teacher).read_only() }
  Marks.readable(user.caller.owner())
}

pub data VisibleWork { garments: sql.Rows<Garments>, marks: sql.Rows<Marks> }

pub fn all_work(teacher: Teacher) -> VisibleWork {
  VisibleWork { garments: all_garments(teacher), marks: all_marks(teacher).read_only() }
}

pub fn visible_work(user: MaybeStaff<Text>) -> VisibleWork {
  VisibleWork { garments: visible_garments(user), marks: visible_marks(user) }
}
