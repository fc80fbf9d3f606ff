# Kimono Sewing Progress

This is an HTTP service for a sewing school, and it keeps its data in Postgres. Teachers mark each part of the garments that students sew, and the service pools those marks into evidence for separate skills. It tells each student what stands between them and their next garment, and what to sew to get there. It shows teachers who is ready to advance, and suggests small lesson groups that share a weakness.

- A **skill**, such as collars, is mastered with passing, unaided work on `garments_needed` different garments and `fabrics_needed` different fabrics, sewn in the last `recent_days`.
- A **pattern** is a kind of garment, such as a yukata. It has a `step` in the course, the skills that it `requires`, and one **part** for each skill that it exercises, with its own `pass_score`.
- A **garment** is one physical piece. A student may repeat any pattern that they've begun, and may begin their **next** one once all that it requires is mastered. The next is the first above the furthest step that they've begun. One below that step is **optional**: they may begin it on the same terms, but never have to.
- A **mark** records one sewing of one part, in a **fabric** from the school's list. If a part is resewn, its latest unaided sewing stands.
- A student's **weaknesses** are the unmastered skills that their next pattern requires or, if they have no next pattern, that any pattern exercises.

NOTES.md has the finer rules, and AGENTS.md tells a programmer where things are.

## Running it

The service needs Postgres 14 or later. These commands build it and start it on a development database, which is empty the first time.

    stet build
    export ADMIN_TOKEN=$(openssl rand -hex 16)
    kit/bin/with-database tmp/main &

To use a database of your own, set `DATABASE_URL` and run tmp/main directly. It creates its tables, and listens on `HOST` and `PORT`, which default to 127.0.0.1:8080. Set `HOSTS` to any public names that it answers to. A build from before fabrics could be merged won't start on a database that this one has used, and one that's still running should be stopped before the first merge.

## From a first mark to the next garment

Once the server prints `ready`, type each line that follows a `$` into the same shell. The server's reply is shown below it, and only `counts_until` will differ. This function sends a request as the school's first head, and posts a body if it's given one.

    $ api() { curl -s "127.0.0.1:${PORT:-8080}$1" -H "Authorization: Bearer $ADMIN_TOKEN" ${2:+--json} ${2:+"$2"}; echo; }

The school teaches collars, which take two garments in two fabrics to master. Students begin with a yukata, and need the collar before they begin a hitoe.

    $ api /skills '{"name": "collar", "garments_needed": 2, "fabrics_needed": 2, "recent_days": 180}'
    {"id":1}
    $ api /fabrics '{"name": "cotton"}'
    {"id":1}
    $ api /fabrics '{"name": "wool"}'
    {"id":2}
    $ api /patterns '{"step": 1, "name": "yukata", "requires": [], "parts": [{"skill_id": 1, "name": "bachi-eri", "pass_score": 70}]}'
    {"id":1}
    $ api /patterns '{"step": 2, "name": "hitoe", "requires": [1], "parts": [{"skill_id": 1, "name": "hiro-eri", "pass_score": 80}]}'
    {"id":2}

Aiko joins the school, begins a yukata, and passes its collar in cotton without help.

    $ api /accounts '{"name": "Aiko", "role": "student"}'
    {"id":2}
    $ api /garments '{"student_id": 2, "pattern_id": 1}'
    {"id":1}
    $ api /garments/1/marks '{"skill_id": 1, "fabric_id": 1, "score": 85, "minutes": 90, "help": "unaided"}'
    {"id":1}

Her progress shows that the mark counts, and that she needs one more garment and one more fabric. Until she has them, she's refused a hitoe, and her teachers see her in a lesson group for collars.

    $ api /students/2/progress
    {"student_id":2,"name":"Aiko","next_pattern":{"id":2,"name":"hitoe","requires":[1]},"is_ready":false,"weaknesses":[1],"skills":[{"skill_id":1,"name":"collar","is_mastered":false,"garments":1,"fabrics":1,"more_garments":1,"more_fabrics":1,"marks":[{"id":1,"garment_id":1,"fabric_id":1,"score":85,"verdict":"counts","counts_until":"2027-07-06T19:01:27.361100Z"}]}]}
    $ api /garments '{"student_id": 2, "pattern_id": 2}'
    {"error":"A required skill isn't mastered.","code":"skills_missing"}
    $ api /lesson-groups
    {"groups":[{"skill_id":1,"skill":"collar","students":[{"id":2,"name":"Aiko"}]}]}

Her plan is to begin another yukata, and to sew its collar in wool.

    $ api /students/2/plan
    {"student_id":2,"garments":[{"pattern_id":1,"sewings":[{"skill_id":1,"fabric_id":2,"is_resewing":false}]}],"blocked":[]}

She does that, and passes. The grid now shows that she's ready, and she begins her hitoe.

    $ api /garments '{"student_id": 2, "pattern_id": 1}'
    {"id":2}
    $ api /garments/2/marks '{"skill_id": 1, "fabric_id": 2, "score": 78, "minutes": 75, "help": "unaided"}'
    {"id":2}
    $ api /grid
    {"skills":[{"id":1,"name":"collar","garments_needed":2,"fabrics_needed":2,"recent_days":180}],"items":[{"student_id":2,"name":"Aiko","next_pattern_id":2,"is_ready":true,"weaknesses":[],"cells":[{"skill_id":1,"garments":2,"fabrics":2,"is_mastered":true}]}]}
    $ api /garments '{"student_id": 2, "pattern_id": 2}'
    {"id":3}

## Routes

Send a token as `Authorization: Bearer …`. The roles are `student`, `teacher` and `head`, and each may do what those before it may. `ADMIN_TOKEN` signs in the first head, and everyone else gets a token from `POST /accounts/:id/token`. A student sees only their own work.

| Route | Least role | What it does |
|-|-|-|
| `GET /me` | student | Shows the caller's account |
| `GET /skills`, `/fabrics`, `/patterns` | student | Lists the course |
| `GET /garments?student_id=`, `/garments/:id/marks` | student | Lists work |
| `GET /students/:id/progress` | student | Shows what stands between a student and their next pattern |
| `GET /students/:id/plan?days=` | student | Says what to sew to get there |
| `GET /grid` | teacher | Shows each student's skills, and who `is_ready` to advance |
| `GET /lesson-groups?size=&student_id=` | teacher | Suggests groups of up to `size` (2 to 8, by default 4). Repeat `student_id` to group only those who are present |
| `POST /garments` | teacher | Begins a garment. A pattern beyond the student's next gets 409 `not_next`, and a new one whose required skills aren't all mastered gets 409 `skills_missing` |
| `DELETE /garments/:id` | teacher | Deletes one that has never been marked |
| `POST /garments/:id/marks` | teacher | Marks a part |
| `POST /marks/:id/withdraw` | teacher | Stops a mistaken mark from counting |
| `GET /accounts` | teacher | Lists the accounts |
| `POST /accounts`, `POST /accounts/:id/token`, `DELETE /accounts/:id` | head | Adds an account, replaces its token, or closes it |
| `POST /skills`, `/fabrics`, `/patterns`, and `DELETE` with `/:id` | head | Adds one, or deletes one that's unused |
| `PUT /skills/:id`, `/patterns/:id` | head | Replaces one, with the same body as its `POST` |
| `POST /fabrics/:id/merge` | head | Merges that entry into another fabric |

Adding something replies with its `id`. Lists and the grid come in pages of up to 100 `items`: pass `next` as `?after=` for more, and `?limit=` for smaller ones. A route that takes query parameters refuses any other with 400, and gives its name as the `field`, while a route that takes none ignores them. An optional field with no value is left out. To retry a write safely, send it with an `Idempotency-Key` header.

### Marks

A mark's `score` is 0 to 100, and its `help` is `unaided`, `hint`, `demonstration` or `hands_on`. It may have a `note`, and a `sewn_at` in RFC 3339, which is now by default. Once that garment's part has a withdrawn mark, leaving out `sewn_at` gets 400.

To correct a mark, withdraw it first, and then mark the part again with the first mark's `sewn_at`, which `GET /garments/:id/marks` shows. The correction then takes its place before any later resewing. Keep to that order: a mark that's entered without `sewn_at` before the withdrawal is still dated now, like any resewing, and so outranks the part's other marks. If that has happened, withdraw it too, and enter it again with the date.

### Progress

Progress shows a student's next pattern and the `weaknesses` in its way. For each skill, `more_garments` is the fewest further garments on which it has to be passed, and `more_fabrics` is how many fabrics are missing. A garment in a new fabric goes toward both. Each mark has a `verdict`, which is `counts`, `aided`, `below_pass`, `too_old` or `resewn`, and one that counts says until when.

### Plans

A plan lists the fewest sewings that would master the weaknesses that the student would have in `days` days. That's 0 to 365, and by default 0, so a plan can allow for evidence that's about to get too old. A teacher gets the same plan as the student does.

Each of the plan's `garments` has a `pattern_id`, and a `garment_id` unless it's a new one that has yet to be begun. Each of that garment's `sewings` has these fields:
- `skill_id` and `fabric_id` say which part to sew, and in what.
- `is_resewing` says whether that part already has a mark that hasn't been withdrawn.
- `risks_mark_id` is there if failing the sewing would lose a mark that counts today.
- `wait_days` is there if `days` exceeds the skill's `recent_days`, and is the difference. A sewing that's passed any sooner would be too old on the day that's planned for.

A weakness that can't be planned is listed in `blocked`, and gets no sewings. Its `reason` is `too_few_fabrics` if the school lists fewer than the skill needs. Otherwise it's `no_pattern`, which means that none of the patterns that the student may practice on has that part.

### Merging fabrics

If one cloth is listed twice, a head can merge one entry into the other, with a body such as `{"into": 1}` that names the fabric to keep. This can't be undone. The entry leaves the list, its name stays taken, and its work counts as the kept fabric's, old marks included. No mark is rewritten, so a garment's marks still show the fabric that the teacher gave, while progress shows the kept one.

## Limits

The grid and the lesson groups read every mark of 100 students at a time. That works at 6,000 marks a student, and by 12,000 it runs out of a request's memory, with 507. A plan, a student's progress and beginning a garment read all of one student's marks. With 1,200 skills, all three work at 60,000 marks, which the tests try, and were measured to work at 600,000. A plan runs out of memory by 900,000, with 507. By 1,200,000, so does progress, with 507, and beginning a garment, with 500. A plan runs out sooner if the marks are spread over thousands of garments whose other parts are still weaknesses: with 100 of 1,200 parts marked on each, it works at 400,000 marks and gets 507 at 420,000.

## What's proved, and what's only tested

`stet prove --thorough` checks the proofs, and `stet test --thorough --scripts` runs the tests.

### Proved

Here a student is **cleared** for a pattern if they may begin it. These hold for any rows that the database returns, as long as no two marks, students, skills or patterns share an id, and no two patterns share a step.
- A mark is evidence for its skill exactly when it's unaided, passing and recent, and its part hasn't since been resewn unaided.
- A garment gives a skill one piece of evidence at most, however often the part is resewn.
- A skill is mastered exactly when its evidence has enough garments and enough different fabrics. "Enough" and "recent" go by that skill's own `garments_needed`, `fabrics_needed` and `recent_days`.
- A student is judged on all of the marks and garments that were read for them, and on nobody else's.
- A student's next pattern is the lowest above every step that they've begun, and they have none only if there's no such pattern.
- A student is always cleared to repeat a pattern. They're cleared for a new one exactly when it's their next or it's optional, and each skill that it requires is mastered. So nobody skips a pattern above their furthest step.
- Adding a pattern below a student's furthest step, or beginning one, changes neither their next pattern nor whether they're ready for it.
- A garment is only saved for a student who is cleared for its pattern, going by their own work as it was read in the same transaction. That holds for routes that are added later, too.
- `POST /garments` saves one garment at most, for the student and pattern that it looked up by the request's ids. Once it has read their work, it doesn't refuse a student who is cleared.
- The grid and a student's progress both show mastery and weaknesses by these rules, and say `is_ready` exactly when the student is cleared for their next pattern.
- In progress, each mark's verdict is true of it, and `counts_until` is when it gets too old.
- `more_fabrics` is `fabrics_needed` less `fabrics`. `more_garments` is the larger of `garments_needed` and `fabrics_needed`, less `garments`. Neither goes below 0, and the skill can't be mastered on fewer further garments.
- A plan is made from the work that was read for its student, and for the `days` that were asked for. None of its new garments would be refused today, or is their next pattern. That the plan works is checked on every call, as below.
- A planned sewing that's passed on any day up to the one that's planned for is still recent then exactly if its `wait_days` were over. It has no `wait_days` if it needn't wait.
- A plan only blocks a skill with `too_few_fabrics` if fewer fabrics were read than the skill needs. It only blocks one with `no_pattern` if there are enough, and the student isn't cleared today for any pattern that has its part, other than their next.
- No lesson group is empty or over the size that was asked for, and everyone in it has its weakness. Of the students who were read, each one with a weakness is in exactly one, and nobody else is in any.

### Where the proofs stop

- The proofs don't see what a SQL statement does, or how a reply becomes JSON. So reading the right rows, leaving out withdrawn marks and students who have left, and saving each value in its column are only tested.
- They know nothing of merging. That merged entries count as one fabric, and that a plan counts and names just the fabrics that the school lists, are only tested.
- They don't say that the right students are read. That the grid lists every current student, and that a progress page or a plan is for the student who was asked for, are only tested.
- They don't say that a request gets an answer. That a valid one succeeds, and that grouping and planning come to an end, are only tested.
- The rule on saving a garment assumes that `writable_garments`, in src/access.stet, is the only way to write that table. The compiler checks that just two functions call it, one to save a garment and one to delete it. It doesn't check that the file offers no other way, or that the deleting function never adds a garment.

### Checked as the service runs

Each plan is checked before it's sent, and the request gets 500 if either of these is untrue:
- Passing each of its sewings unaided, as soon as its `wait_days` are over, would leave just its blocked skills as weaknesses on the day that it's for.
- Each weakness that isn't blocked gets as many sewings as the larger of its `more_garments` and `more_fabrics` on that day. No other skill gets any.

The database checks these on every write:
- A mark can't be rewritten or deleted, and a withdrawal can't be undone.
- A pattern can't require a skill that no earlier one exercises.
- A merged entry can't return to the list of fabrics, and the fabric that it's merged into is always one that's listed.

### Only tested

Many of these tests play a term of random work on both the server and the plain model in src/model.tests, and compare their replies after each step.
- **Mastery and advancing.** The grid and progress agree with the model while skills, pass scores, patterns and the date change. Passing on `more_garments` further garments, with any resewing in other fabrics, does master the skill.
- **Marks.** A mark without `sewn_at` is refused exactly when its part has a withdrawn mark, and is otherwise dated now.
- **Plans.** Each sewing is on a part that its garment has, and in a listed fabric. The choice of garments and fabrics, their order, `is_resewing` and `risks_mark_id` agree with the model, which tries every way to sew. When a plan is followed on the server, at the end of the wait, on the day or in between, each sewing is needed and only the blocked skills are left. Staff get the same plan as its student does.
- **Lesson groups.** The server's groups fit the weaknesses in the model. They're even, and no two students who are left alone share a weakness. Another grouping may sometimes leave fewer alone (NOTES.md).
- **Merging.** Merged entries count as one fabric, no skill gains or loses a garment, and their names stay taken. The grid, progress, lesson groups and plans agree with the model while fabrics are added, merged and deleted.
- **Names.** A skill or a fabric can't be listed again under another case, width or spacing, or with invisible characters, even if it was saved by an earlier version.
- **Access.** Each role sees and changes only what it may, on every route. A student's replies are the same with or without another student's garment, mark or withdrawal, and whatever its score. That leaves out how long a reply takes, and the gaps between ids (NOTES.md).
- **Requests.** Generated requests get no 500, and each route that takes query parameters takes just its own.
- **Acting at once.** The rules hold when people mark, withdraw, delete, name, advance, plan and merge at the same time.

The scripts in test/ run the example above, and try the built server at these sizes:
- The teachers of 250 students mark at once.
- Twelve teachers read the grid and the groups at once, for 100 students with 3,600 marks each.
- A student with 60,000 marks in a course of 1,200 skills goes through every route that judges marks.
- A course has 1,000 patterns, and its 100 students have passed over every other one.
- Each skill needs 100 garments and 100 fabrics, in plans for 1,200 skills on one pattern, for 1,000 patterns, and for a student with 18,000 marks.
- A school of 360,000 marks has its 1,000 fabrics merged into one.
