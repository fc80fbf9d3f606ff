// The tables. `stet test` checks every statement in the program against them.
import server/db
import server/db_rules
import server/idempotency_sql

pub type Migrations {}

// At startup the server runs any of these that it hasn't run before. To change a table, add a step
// at the end, and never edit one that has run. For a rule that spans rows, such as a total, add a
// step from server/db_rules (`stet doc SQL-RULES.checked`).
pub Migrations is db.Schema {
  steps = [
    // Another app has another id, so neither starts on the other's database. Only change it if you
    // copy this project to begin a new app.
    db.app_id("9e64c71c033b7766"),
    idempotency_sql.create_table,
    db.step(
      "create_account",
      """
        create table account (
          id bigserial primary key,
          name text not null,
          role text not null check (role in ('student', 'teacher', 'head')),
          token_hash bytea unique,
          closed_at timestamptz,
          check (closed_at is null or token_hash is null));
        insert into account (name, role) values ('admin', 'head')
        """,
    ),
    db.step(
      "create_skill",
      """
        create table skill (
          id bigserial primary key,
          name text not null,
          name_key text not null unique,
          garments_needed int not null check (garments_needed between 1 and 100),
          fabrics_needed int not null check (fabrics_needed between 1 and 100),
          recent_days int not null check (recent_days between 1 and 36500))
        """,
    ),
    db.step(
      "create_fabric",
      """
        create table fabric (
          id bigserial primary key,
          name text not null,
          name_key text not null unique)
        """,
    ),
    db.step(
      "create_pattern",
      """
        create table pattern (
          id bigserial primary key,
          step int not null unique,
          name text not null);
        create table part (
          pattern_id bigint not null references pattern on delete cascade,
          skill_id bigint not null references skill,
          name text not null,
          pass_score int not null check (pass_score between 0 and 100),
          primary key (pattern_id, skill_id));
        create index part_by_skill on part (skill_id);
        create table requirement (
          pattern_id bigint not null references pattern on delete cascade,
          skill_id bigint not null references skill,
          primary key (pattern_id, skill_id));
        create index requirement_by_skill on requirement (skill_id)
        """,
    ),

    // Otherwise nobody could ever earn the evidence that the pattern asks for.
    db_rules.always(
      "required_skill_is_taught_earlier",
      "requirement",
      """
        exists (
          select 1 from part
          join pattern earlier on earlier.id = part.pattern_id
          join pattern later on later.id = requirement.pattern_id
          where part.skill_id = requirement.skill_id and earlier.step < later.step)
        """,
      message: "A pattern can only require a skill that an earlier pattern exercises.",
    ),
    db.step(
      "create_garment",
      """
        create table garment (
          id bigserial primary key,
          student_id bigint not null references account,
          pattern_id bigint not null references pattern,
          begun_at timestamptz not null default now(),
          unique (student_id, pattern_id, id));
        create index garment_by_pattern on garment (pattern_id)
        """,
    ),
    db.step(
      "create_mark",
      """
        create table mark (
          id bigserial primary key,
          student_id bigint not null references account,
          pattern_id bigint not null,
          garment_id bigint not null,
          skill_id bigint not null,
          fabric_id bigint not null references fabric,
          score int not null check (score between 0 and 100),
          minutes int not null check (minutes > 0),
          help text not null check (help in ('unaided', 'hint', 'demonstration', 'hands_on')),
          note text not null,
          sewn_at timestamptz not null,
          marked_at timestamptz not null,
          marked_by bigint not null references account,
          withdrawn_at timestamptz,
          withdrawn_by bigint references account,
          check (sewn_at <= marked_at),
          check ((withdrawn_at is null) = (withdrawn_by is null)),
          foreign key (student_id, pattern_id, garment_id)
            references garment (student_id, pattern_id, id),
          foreign key (pattern_id, skill_id) references part);
        create index mark_by_student on mark (student_id);
        create index mark_by_garment on mark (garment_id, id);
        create index mark_by_part on mark (pattern_id, skill_id);
        create index mark_by_fabric on mark (fabric_id)
        """,
    ),
    db_rules.on_delete("mark_is_kept", "mark", "false"),
    db_rules.on_update(
      "mark_is_only_withdrawn",
      "mark",
      """
        old.withdrawn_at is null
        and (new.id, new.student_id, new.pattern_id, new.garment_id, new.skill_id, new.fabric_id)
          = (old.id, old.student_id, old.pattern_id, old.garment_id, old.skill_id, old.fabric_id)
        and (new.score, new.minutes, new.help, new.note, new.sewn_at, new.marked_at, new.marked_by)
          = (old.score, old.minutes, old.help, old.note, old.sewn_at, old.marked_at, old.marked_by)
        """,
    ),

    // Brings saved keys into line with names.name_key. Where several rows now share a key, one
    // takes it, and the rest keep their old ones. That row may later be deleted or renamed, so the
    // saved keys can't say which names are taken, and names.stet compares the names themselves.
    db.step(
      "drop_spaces_and_invisibles_from_name_keys",
      """
        create function bare_key(key text) returns text language sql as $$
          select normalize(regexp_replace(key,
            '[\\u0001-\\u0020\\u007F-\\u00A0\\u00AD\\u034F\\u0600-\\u0605\\u061C\\u06DD\\u070F'
            '\\u0890\\u0891\\u08E2\\u115F\\u1160\\u1680\\u17B4\\u17B5\\u180B-\\u180F\\u2000-\\u200F'
            '\\u2028-\\u202F\\u205F-\\u206F\\u2800\\u3000\\u3164\\uFE00-\\uFE0F\\uFEFF\\uFFA0'
            '\\uFFF0-\\uFFFB\\U000110BD\\U000110CD\\U00013430-\\U0001343F\\U0001BCA0-\\U0001BCA3'
            '\\U0001D173-\\U0001D17A\\U000E0000-\\U000E0FFF]', '', 'g'), nfc) $$;
        update fabric set name_key = bare_key(name_key) where id in (
          select distinct on (bare_key(name_key)) id from fabric
          order by bare_key(name_key), name_key = bare_key(name_key) desc, id);
        update skill set name_key = bare_key(name_key) where id in (
          select distinct on (bare_key(name_key)) id from skill
          order by bare_key(name_key), name_key = bare_key(name_key) desc, id);
        drop function bare_key
        """,
    ),

    // A merged entry keeps its row, which its marks refer to and which holds its name. An older
    // build would count it as a fabric again, so one must not start.
    db.step(
      "add_fabric_merged_into",
      """
        alter table fabric add column merged_into bigint references fabric on delete cascade;
        create index fabric_by_merged_into on fabric (merged_into)
        """,
    ).block_rollback(),

    // Reading a mark follows `merged_into` just once, so a chain would count as two fabrics.
    db_rules.always(
      "kept_fabric_is_not_merged",
      "fabric",
      """
        not exists (
          select 1 from fabric kept
          where kept.id = fabric.merged_into and kept.merged_into is not null)
        """,
    ),
    db_rules.on_update(
      "merged_fabric_stays_merged",
      "fabric",
      "old.merged_into is null or new.merged_into is not null",
    ),

    // Marking looks for a part's withdrawn marks. In an index that new marks are also written to,
    // teachers who mark at once would conflict, and have their transactions run again.
    db.step(
      "index_withdrawn_marks",
      """
        create index concurrently if not exists withdrawn_mark_by_part
        on mark (garment_id, skill_id) where withdrawn_at is not null
        """,
    ),
  ]
}
