# Reviews

Nothing below is still open. Each point has been fixed, or settled by the owner as NOTES.md has it.

## 2027-01-07, at be95d1d (after fabrics could be merged)

**No bug found.** All of this was sent to the built server, on Postgres 15:
- 200 random schools, with 2,145 merges, against a new model written from NOTES.md. The grid, progress, refusals and 26,000 plans agreed with it, and staff got the student's own plan each time. The schools had ties, backdated, aided and withdrawn marks, optional patterns and changing skills.
- 4,000 sets of students for lesson groups, in sizes 2, 3, 4 and 8.
- Twelve callers on two servers, merging, adding, deleting, marking and advancing at once. None got a 5xx, and all 5,198 marks ended in the right fabric. Nothing changed after a server was killed and restarted.
- Strangers, other students, repeated and reused idempotency keys, malformed merges, odd names and dates, and the edges of each query parameter.
- 5,000 students, 9,000 marks for each of 100 students, 2,000 merged names, and a plan that needs 100 fabrics. Each request took under 2.5 s.

### For the owner to decide
These look deliberate, or too rare to count as bugs, but could hurt someone. Each was seen, and the worst is first.

1. **Tokens outlive the head who issued them.** A second head issued a teacher's token, and then their own account was closed. That token still read the grid. Nothing shows which tokens a head issued, so it's hard to know which to replace.
2. **A plan for a later day doesn't say when to sew.** Collar has `recent_days` 30. Aiko asks for `?days=60`, and passes both sewings today. Her plan for that day then asks for both again, since they'll have lapsed. NOTES.md says so, but the reply that she sees doesn't.
3. **A mistaken advance can't be undone once the new garment has a mark.** With every mark withdrawn, deleting Aiko's hitoe got 409, and she could begin another with no evidence at all.
4. **A blocked student isn't shown the way out.** Her next pattern requires lining, which only an optional pattern exercises, and that one requires hem. Her plan is empty, with `no_pattern` for lining, and her lesson group is for lining, which she has nothing to sew on. Passing the hem on the yukata that she has would open the way, but hem isn't among her weaknesses.
5. **An old mark names a fabric that can't be looked up.** After momen (2) is merged into cotton, `/garments/:id/marks` still says `fabric_id` 2. No route gives that entry's name, or says directly what it was merged into. Adding "momen" gets "it already exists", though the list doesn't show it.
6. **Groups can leave students alone needlessly.** Four who are weak in {sleeve}, {collar, sleeve}, {collar, hem} and {hem} get a pair and two groups of one, where two pairs would do.
7. **With `size=2`, a pair can be split, which NOTES.md says never happens.** B is weak in collar and sleeve, and C, D and E in sleeve, so they get B+C and D+E. Add A, weak in collar, and they get A+B, C+D, and E alone. One of five is alone either way, so the note may be what should change.
8. **Very large histories get an error.** With 100 students at 12,000 marks each, the grid and the groups got 507, though `/grid?limit=20` worked. At 9,000, where README.md expects 507, both still worked. With 1,200 skills and 60,000 marks, a student's plan worked but their progress got 500 for CPU time, which README.md doesn't mention.

## 2027-01-07, at a134dd3 (a second look, where the first didn't)

**One bug found.** It only affects a school that saved two near-identical names with a build from before 2cf8a60.

### Bug: after an upgrade, a name that's listed can be added again, and counts as a second fabric
**Input.** On an empty database, with a build of 7042880, as the head:
1. Add the fabrics "rawsilk" (1) and "raw silk" (2), which that build allows.
2. Add collar, needing 2 garments and 2 fabrics, a yukata, and a hitoe that requires collar. Aiko passes a yukata's collar, unaided, in fabric 2.

Then start today's build on the same database:

3. `POST /fabrics {"name": "raw silk"}` gets 409, as it should.
4. Tidy up the unused spelling, with `DELETE /fabrics/1`, which gets 204.
5. `POST /fabrics {"name": "raw silk"}` again.

**The right answer** to step 5 is 409, since "raw silk" is still listed. NOTES.md says that two fabrics can't have such names, and only excuses a pair that was saved earlier. README.md says that a fabric can't be listed again "even if it was saved by an earlier version".

**What it did.** It replied 201, and `GET /fabrics` listed "raw silk" twice, spelled exactly alike. Aiko passed a second yukata's collar in the new entry. Her progress then showed 2 fabrics and `is_ready`, and she began a hitoe with 201, having only ever sewn one cloth.

**Skills do the same.** With "blind hem" and "blindhem" saved by the old build, delete "blindhem", and `POST /skills` accepts a second "blind hem". A `PUT` of the first under its own name then gets 409. Renaming one of an old pair, as NOTES.md advises, can open the same gap: with `"blind hem"` (1) and `"blind  hem"` (2), rename 1 to "hem", and `"blind  hem"` can be added again. Merging an old pair of fabrics, instead of deleting one, did keep the name taken.

### What else was tried
All of this was sent to the built server, on Postgres 15, and showed no bug:
- That upgrade kept the grid, progress and a student's token as they were.
- A `pg_dump` restored into another database, set to Tokyo time and day-first dates. Replies were the same, and merges, tokens, idempotency keys and the database's rules on marks and patterns still held.
- The database's connections cut 20 times while ten callers marked. All 6,670 acknowledged marks were saved, and the other 43 got 503.
- Thirty callers marking and beginning garments while a head edited the pattern. Then, with over 330,000 marks, a hundred more reading students' progress and plans. None failed, and the slowest took 3.2 s.
- Plans for 450 garments whose parts were each resewn with help in another fabric, and 21 patterns of 1,000 parts, 20 of them with 1,000 requirements. Each request that was timed took under 0.5 s.
- Moving, trimming and deleting patterns that others depend on, and mastery lapsing between two requests.
- NULs, Shift JIS, repeated JSON fields, names that grow when normalized, leap seconds, offsets, and cursors from another list or from before a restart.

### For the owner to decide
These are new, and each was seen. The worst is first.

1. **Correcting an old mark can hide a later failure.** Ben's collar was marked 58 ten days ago, and its resewing 40 five days ago. The 58 was a slip for 85, so it's withdrawn and entered again, without `sewn_at`. It's then dated today, outranks the failure, and lets him begin a hitoe, with no warning.
2. **A student whose account is closed can't come back to their work.** It takes one request, and can't be undone. Aiko had begun a hitoe, but with a new account she got `not_next` for one, and no route moves her marks over. Nor can a misspelled name be mended, except by a new account.
3. **A head can mark in a teacher's name.** A second head replaced a teacher's token and marked with it. The mark's `marked_by` was the teacher. They could also replace another head's token, which locked that head out.
4. **A misspelled query parameter is ignored.** `/plan?day=200` gave an empty plan where `?days=200` had a sewing. `/lesson-groups?student_id[]=2`, as some HTTP clients write a list, grouped the whole school.
