// What a name may be, and when a skill's or a fabric's is taken.
import error
import unicode
import server/db { Tx }
import ./access { Skill }

// This is for requests. A saved name is read as Text, since it may have been let in by an older
// rule.
pub type Name = Text
  where it.char_count() <= 100 and not name_key(it).is_empty(),
    "must have 1 to 100 characters, and not be blank"

// Names that differ only in case, in width, in spaces or in invisible characters have the same key.
// Keys are saved, so a change to this needs a migration.
fn name_key(name: Str) -> Text {
  var visible = ""
  for character in unicode.nfkd(name).chars {
    if is_visible(character) { visible.push_char(character) }
  }

  unicode.name_key(visible)
}

const braille_blank = '\u{2800}'

fn is_visible(character: Char) -> Bool {
  not character.is_space()
    and unicode.category(character) is not :control | :format
    and not unicode.is_default_ignorable(character)
    and character != braille_blank
}

expect name_key(" Silk ") == name_key("silk")
expect name_key("ｳｰﾙ") == name_key("ウール")
expect name_key("\u{FEFF} si\u{AD}lk\u{200B}") == name_key("silk")
expect name_key("raw silk") != name_key("silk")

// ## Taken names
// A skill or a fabric is saved with its name's key, which its route can only get from one of these.

// An entry that has been merged keeps its name taken.
pub fn key_for_new_fabric(edit tx: Tx, name: Name) -> Text {
  untaken_key(name, tx.all<Text>("select name from {access.fabric_entries()}"))
}

pub fn key_for_new_skill(edit tx: Tx, name: Name) -> Text {
  untaken_key(name, tx.all<Text>("select name from {access.skills()}"))
}

// Keeping its exact name isn't a rename. An earlier version may have let in two skills whose names
// now match, and comparing their names would leave neither open to change. Just one of them can
// hold their key, so saving it succeeds for that one, and the unique column gives the other 409.
pub fn key_for_changed_skill(edit tx: Tx, skill: Skill, name: Name) -> Text {
  if name == skill.name { return name_key(name) }
  untaken_key(name, tx.all<Text>("select name from {access.skills()} where id <> {skill.id}"))
}

// This is the rule: a new name is refused if it matches another entry's. It goes by their names,
// since an earlier version's entry may still be saved with that version's key. The unique column
// is only a backstop here.
fn untaken_key(name: Name, others: [Text]) -> Text {
  key = name_key(name)
  if others.any(other => name_key(other) == key) { fail error.conflict("it already exists") }
  key
}
