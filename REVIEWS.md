# Reviews

## 2027-01-07, at 4d6f335 (after `except_spans`)

**No bug found.**

### What I tried
All of it went over HTTP to the built server.
- **Answers.** 913 random networks of up to 23 spans, against a model written afresh in Python. Each had six rounds of saving, replacing and removing disruptions, moving spans to other streets, and previews. The 409s, the listing, trips and their costs, ways out, cut-off vehicles, short turns and their depots all agreed.
- **Odd input.** 41 names, such as `NULL`, `a,b`, `%2F` and 100 emoji, as streets, spans, routes, stops and disruptions. All came back whole but U+FFFD and `1\..\2`, which are refused in a path. Null, repeated and misspelled fields are refused.
- **Callers.** Strangers and each role. 3,000 racing saves, refusals and reports on two copies of the server: every report matched one whole disruption.
- **Failures.** Twelve kills of the server while it was saving, and dropped database connections. Nothing that got 204 was lost or saved in part. Some saves that got 503 were stored, and each of those replies that I read said that it may have been done. A database of the build before `except_spans` upgraded, and gave the same report.
- **Size.** In the city of 9,800 spans with 14 types, five more routes of up to 1,000 spans, with wide shutdowns and with 25 streets partly open. Each request by itself took about 10 s or less. An answer of 27 MB came whole, and so did one for 300 types.

### For the owner to decide
These follow README.md and NOTES.md, or aren't ruled out by them, but could hurt a user. The most serious come first. Each starts from the network in the ticket "Leave part of a closed street open".

1. **A closure can strand buses at an unwired terminus, and their route isn't reported.** Make `de` unwired, mark `ed` for raising poles, add an unwired turn de/ed, and close `ed`. A bus on Out now ends with its poles down and no way out, but only Back is reported. If M is dead as well, Out is reported, as `no_way` for both types. Should a route be reported when it loses its way out?
2. **Taking a wire down isn't reported.** Save `cd` again with no section, or save bc/cd as unwired. Both are accepted, and `GET /diversions` is empty, though a bus with no battery can no longer drive Out. Should the engineer or the dispatcher be told?
3. **A diversion may end in a trap.** Add a wired turn de/ed, close `ed`, and close Husova except `bc`, `cb` and `dc`. A range of 400 is sent along Out by `lane`, and ends on `de` with no battery and an empty `way_out`. It's on a live wire, but the only turn from there is closed. Should the report say that it can't get to a depot, as a short turn's `depots` does?
4. **Out and back may each be `keeps_route`, when one battery won't do both.** Put `dc` in M, mark `cb`, add a wired turn de/ed, and shut down M. A range of 400 keeps both routes, and each uses 300 m. README.md says to record them as one route, but the report gives no hint.
5. **A misspelled query parameter is ignored.** In 4's network, with a range of 600, `GET /short-turns/Out?min_round=5` gets 200 and a short turn that lasts for one round. `min_rounds=5` gets a shorter one that lasts for ever. `stop_worth=5` is ignored too. Should they get 400, as a misspelled field of a body does?
6. **Moving an excepted span can open part of another street.** Close Husova and Lidicka except `bc` and `cd`, and then move `bc` to Lidicka. It stays open, though the dispatcher left none of Lidicka open.
7. **A change to a saved disruption can't be previewed.** With Husova closed, a preview of Husova except `dc` and `cb` still reports Back. Saving that body in its place doesn't.
8. **Many dispatchers asking at once can get no report.** With half of the large city dead, ten previews at once were all answered within 13 s. Of 40 at once, 10 were answered, 18 got 504 and 12 got 429. The server was well afterward.

## 2027-01-07, at ba26cbc (the same code, where the review above didn't look)

**One small bug.** I saw no unsafe trip, wrong route or lost record. Unless it says otherwise, each input below starts from the network in the ticket "Leave part of a closed street open", with no disruption saved.

### The bug
**Streets, sections and junctions accept any body, and drop it without warning.**
- **Input.** `PUT /junctions/c` with `{"can_raise_poles":true}`, `PUT /sections/M` with `{"is_dead":true}`, or `PUT /streets/Husova` with `{"closed":true}`.
- **The right answer** is 400. README.md gives these records no fields, and says "A bad or unknown field gets 400." `PUT /depots/West` with `{"junction":"a","closed":true}` does get 400.
- **What it did.** Each got 204, and so did the body `{oops`. An engineer can take that to mean that the place is marked, the section is dead or the street is closed, but `GET /diversions` stays empty.

### What I tried
All of it went over HTTP to the server.
- **Larger networks against an exact model.** 121 random grids of up to 7 by 6 junctions, with routes of up to 50 spans that cross and repeat themselves, and with spans that are loops, parallel, 1 m or 100 km. All 60,012 pieces of advice and 1,452 sets of short turns agreed. I added routes and types until searches ran out of patience. The 3,536 trips with `is_best` false were all safe, and no trip was wrongly called the best.
- **The engineers' records and the accounts.** Numbers at and past each limit, wrong types, broken encodings, removing whatever is in use, and other spellings of account 1, such as `01` and `+1`.
- **Many writers.** Up to 40 at once on positions, disruptions, routes, one street and one account's name. None failed, but for the 409s on the name. Saves still took under a second while eight long reports ran.
- **Starting.** Four copies at once on an empty database, README.md's example as it's printed, removing an account across copies, and a restart with another `ADMIN_TOKEN`.
- **Size.** 162 requests in cities with U-turns or eight-way junctions, and routes of up to 1,000 spans. Each took 10 s or less. Wide shutdowns in the city of 9,800 spans, and very large answers, gave 4 and 9 below.

### For the owner to decide
These follow README.md and NOTES.md, or aren't ruled out by them, but could hurt a user. The most serious come first, and none is in the list above.

1. **An engineer's edit can lift a closure, and nobody is told.** Close Husova, and then rename it in the only way that there is, by saving its four spans on a new street. `GET /disruptions` still shows the closure, but no route is reported and 3001 is no longer cut off. Splitting a span, as NOTES.md advises, does the same: with `cd` in `closed_spans`, record its two halves and send Out along them, and Out isn't reported. Should such an edit be refused, or shown to the dispatcher?
2. **One dispatcher can wipe out another's closure.** One saves `works` with Husova closed, and another saves `works` with `lane` closed. Both get 204, and Husova is open again. That's so even with `If-None-Match: *`, and `If-Match` is ignored too, so there's no safe way to add or edit one. Likewise, `DELETE /disruptions/works` with the body `{"dead_sections":["M"]}` lifts all of `works`.
3. **One report can have a bus raise its poles at an unmarked place, between two routes.** Put `de` and `dc` in M and `cd` in A, mark `cb` and `ba`, add a wired turn de/ed, and shut down M. A range of 2,000 ends Out with its poles down, and its way out keeps them down along `ed`, which isn't marked. Its trip on Back begins on `ed` with them up. README.md names this gap, but SPEC.md makes no exception for a terminus.
4. **One wide shutdown can leave even a single caller with no report.** In slow/busy_city.py's city, with its 51 routes and 14 types, shut down the 64 inner sections, `1.1` to `8.8`. Asked by itself, the report got 504 in four of five tries, and took 22 s in the fifth. The machine's speed varied: the shutdown that README.md times at 14 s took 9 to 19 s. The list of cut-off vehicles is lost along with the trips. With `?stop_worth_m=1` it answers within 2 s, but the error doesn't say so. Should the desk settle for worse trips before its time runs out?
5. **A bus that's known to have a flat battery isn't warned.** Add a wired turn de/ed, report a bus with a range of 400 on `ab` with `battery_m` 0, and shut down M. Its type is told `keeps_route`, with 300 m on the battery. The bus isn't named anywhere, since it could still turn back to its depot.
6. **Short turns never serve the stops before a route's first live wire.** Make `ab` unwired, mark `bc`, and add a wired turn de/ed. With nothing disrupted, a range of 10,000 is told that it misses P, though its way back drives along `ab` in every round.
7. **An impossible position is accepted.** 3001, which has no battery, can be put on the unwired `lane` with its poles up. It's then listed as cut off. Should that get 409, as too much battery does?
8. **A larger battery can be given a worse trip.** In 4's city with "every other section" dead, on route `east2`, a range of 9,000 misses 31 stops. A range of 8,000 misses 27, and its trip is 1,447 m shorter. Both have `is_best` false.
9. **A very large answer can fail well within 30 s.** With 300 routes of 200 spans and 14 types, an answer of 123 MB once got 500 after 1.6 s, for needing over 1 s of CPU time. It came whole the other 33 times. README.md doesn't name that limit.
