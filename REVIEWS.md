# Reviews

## 2027-01-07, at 4d6f335 (after `except_spans`)

**No bug found.**

### What I tried
All of it went over HTTP to the built server.
- **Answers.** 913 random networks of up to 23 spans, against a model written afresh in Python. Each had six rounds of saving, replacing and removing disruptions, moving spans to other streets, and previews. The 409s, the listing, trips and their costs, ways out, cut-off vehicles, short turns and their depots all agreed.
- **Odd input.** 41 names, such as `NULL`, `a,b`, `%2F` and 100 emoji, as streets, spans, routes, stops and disruptions. All came back whole but U+FFFD and `1\..\2`, which are refused in a path. Null, repeated and misspelled fields are refused.
- **Callers.** Strangers and each role. 3,000 racing saves, refusals and reports on two copies of the server: every report matched one whole disruption.
- **Failures.** Twelve kills of the server while it was saving, and dropped database connections. Nothing that got 204 was lost or saved in part. Some saves that got 503 were stored, and each of those replies that I read said that it may have been done. A database of the build before `except_spans` upgraded, and gave the same report.
- **Size.** In the city of 9,800 spans with 14 types, five more routes of up to 1,000 spans, with wide shutdowns and with 25 streets partly open. Each request by itself took about 10 s or less. An answer of 27 MB came whole, and so did one for 300 types.

### For the owner to decide
These follow README.md and NOTES.md, or aren't ruled out by them, but could hurt a user. The most serious come first. Each starts from the network in the ticket "Leave part of a closed street open".

1. **A closure can strand buses at an unwired terminus, and their route isn't reported.** Make `de` unwired, mark `ed` for raising poles, add an unwired turn de/ed, and close `ed`. A bus on Out now ends with its poles down and no way out, but only Back is reported. If M is dead as well, Out is reported, as `no_way` for both types. Should a route be reported when it loses its way out?
2. **Taking a wire down isn't reported.** Save `cd` again with no section, or save bc/cd as unwired. Both are accepted, and `GET /diversions` is empty, though a bus with no battery can no longer drive Out. Should the engineer or the dispatcher be told?
3. **A diversion may end in a trap.** Add a wired turn de/ed, close `ed`, and close Husova except `bc`, `cb` and `dc`. A range of 400 is sent along Out by `lane`, and ends on `de` with no battery and an empty `way_out`. It's on a live wire, but the only turn from there is closed. Should the report say that it can't get to a depot, as a short turn's `depots` does?
4. **Out and back may each be `keeps_route`, when one battery won't do both.** Put `dc` in M, mark `cb`, add a wired turn de/ed, and shut down M. A range of 400 keeps both routes, and each uses 300 m. README.md says to record them as one route, but the report gives no hint.
5. **A misspelled query parameter is ignored.** In 4's network, with a range of 600, `GET /short-turns/Out?min_round=5` gets 200 and a short turn that lasts for one round. `min_rounds=5` gets a shorter one that lasts for ever. `stop_worth=5` is ignored too. Should they get 400, as a misspelled field of a body does?
6. **Moving an excepted span can open part of another street.** Close Husova and Lidicka except `bc` and `cd`, and then move `bc` to Lidicka. It stays open, though the dispatcher left none of Lidicka open.
7. **A change to a saved disruption can't be previewed.** With Husova closed, a preview of Husova except `dc` and `cb` still reports Back. Saving that body in its place doesn't.
8. **Many dispatchers asking at once can get no report.** With half of the large city dead, ten previews at once were all answered within 13 s. Of 40 at once, 10 were answered, 18 got 504 and 12 got 429. The server was well afterward.
