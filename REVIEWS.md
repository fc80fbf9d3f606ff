# Reviews

## 2027-01-07, at be95d1d (after fabrics could be merged)

**No bug found.** All of this was sent to the built server, on Postgres 15:
- 200 random schools, with 2,145 merges, against a new model written from NOTES.md. The grid, progress, refusals and 26,000 plans agreed with it, and staff got the student's own plan each time. The schools had ties, backdated, aided and withdrawn marks, optional patterns and changing skills.
- 4,000 sets of students for lesson groups, in sizes 2, 3, 4 and 8.
- Twelve callers on two servers, merging, adding, deleting, marking and advancing at once. None got a 5xx, and all 5,198 marks ended in the right fabric. Nothing changed after a server was killed and restarted.
- Strangers, other students, repeated and reused idempotency keys, malformed merges, odd names and dates, and the edges of each query parameter.
- 5,000 students, 9,000 marks for each of 100 students, 2,000 merged names, and a plan that needs 100 fabrics. Each request took under 2.5 s.

### For the owner to decide
These look deliberate, or too rare to count as bugs, but could hurt someone. Each was seen, and the worst is first.

1. **Tokens outlive the head who issued them.** A second head issued a teacher's token, and then their own account was closed. That token still read the grid. Nothing shows which tokens a head issued, so it's hard to know which to replace.
2. **A plan for a later day doesn't say when to sew.** Collar has `recent_days` 30. Aiko asks for `?days=60`, and passes both sewings today. Her plan for that day then asks for both again, since they'll have lapsed. NOTES.md says so, but the reply that she sees doesn't.
3. **A mistaken advance can't be undone once the new garment has a mark.** With every mark withdrawn, deleting Aiko's hitoe got 409, and she could begin another with no evidence at all.
4. **A blocked student isn't shown the way out.** Her next pattern requires lining, which only an optional pattern exercises, and that one requires hem. Her plan is empty, with `no_pattern` for lining, and her lesson group is for lining, which she has nothing to sew on. Passing the hem on the yukata that she has would open the way, but hem isn't among her weaknesses.
5. **An old mark names a fabric that can't be looked up.** After momen (2) is merged into cotton, `/garments/:id/marks` still says `fabric_id` 2. No route gives that entry's name, or says directly what it was merged into. Adding "momen" gets "it already exists", though the list doesn't show it.
6. **Groups can leave students alone needlessly.** Four who are weak in {sleeve}, {collar, sleeve}, {collar, hem} and {hem} get a pair and two groups of one, where two pairs would do.
7. **With `size=2`, a pair can be split, which NOTES.md says never happens.** B is weak in collar and sleeve, and C, D and E in sleeve, so they get B+C and D+E. Add A, weak in collar, and they get A+B, C+D, and E alone. One of five is alone either way, so the note may be what should change.
8. **Very large histories get an error.** With 100 students at 12,000 marks each, the grid and the groups got 507, though `/grid?limit=20` worked. At 9,000, where README.md expects 507, both still worked. With 1,200 skills and 60,000 marks, a student's plan worked but their progress got 500 for CPU time, which README.md doesn't mention.
