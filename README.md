# Trolleybus Diversion Desk

An HTTP service on Postgres that finds diversions through one-way overhead wires. Engineers record the wires, and dispatchers record closures and power shutdowns. For each route that those touch, it finds a way for each vehicle type, with the stops missed and the distance added. It also lists the vehicles that are cut off from their depots, and finds short turns for buses that can't run a whole route. NOTES.md has the rules, and the decisions that the spec left open.

## Running it

Build it with `stet build`. It needs Postgres 14 or later, and creates its own tables.

    export DATABASE_URL=postgres://desk@localhost/desk
    export ADMIN_TOKEN=$(openssl rand -hex 16)
    tmp/main &

It listens on 127.0.0.1:8080, unless `HOST` or `PORT` say otherwise. This records a route and an unwired lane beside it, and then closes the route's middle street:

    api() { curl -s -X "$1" "127.0.0.1:8080$2" -H "Authorization: Bearer $ADMIN_TOKEN" ${3:+--json} ${3:+"$3"}; }

    for name in streets/{Nadrazni,Husova,Pekarska,Lidicka} sections/S1 junctions/{a,b,c,d}; do api PUT /$name; done
    api PUT /spans/ab   '{"street":"Nadrazni","from_junction":"a","to_junction":"b","length_m":300,"section":"S1"}'
    api PUT /spans/bc   '{"street":"Husova","from_junction":"b","to_junction":"c","length_m":400,"section":"S1"}'
    api PUT /spans/lane '{"street":"Pekarska","from_junction":"b","to_junction":"c","length_m":450}'
    api PUT /spans/cd   '{"street":"Lidicka","from_junction":"c","to_junction":"d","length_m":300,"section":"S1","can_raise_poles":true}'
    for pair in ab/bc bc/cd; do api PUT /connections/$pair '{"is_wired":true}'; done
    for pair in ab/lane lane/cd; do api PUT /connections/$pair '{"is_wired":false}'; done
    api PUT /routes/32 '{"path":[{"span":"ab"},{"span":"bc","stops":["Divadlo"]},{"span":"cd"}]}'
    api PUT /vehicle-types/14Tr '{"battery_range_m":0}'
    api PUT /vehicle-types/32Tr '{"battery_range_m":1000}'
    api PUT /depots/Komin '{"junction":"d"}'
    api PUT /vehicles/3001 '{"vehicle_type":"14Tr","depot":"Komin"}'

    api PUT /positions/3001 '{"span":"ab","poles":"up","battery_m":0}'
    api PUT /disruptions/roadwork '{"closed_streets":["Husova"]}'
    api GET /diversions

```json
{"routes": [{"route": "32", "disrupted_spans": ["bc"], "vehicle_types": [
   {"vehicle_type": "14Tr", "outcome": "no_way"},
   {"vehicle_type": "32Tr", "outcome": "diverted", "trip": {
     "missed_stops": ["Divadlo"], "added_m": 50, "is_best": true, "legs": [
       {"span": "ab", "street": "Nadrazni", "is_detour": false, "poles": "up", "battery_left_m": 1000},
       {"span": "lane", "street": "Pekarska", "is_detour": true, "poles": "down", "battery_left_m": 550},
       {"span": "cd", "street": "Lidicka", "is_detour": false, "poles": "up", "battery_left_m": 550}],
     "way_out": []}}]}],
 "cut_off": [{"vehicle": "3001", "depot": "Komin", "span": "ab"}]}
```

## The API

Every request but `GET /healthz` needs a bearer token. The roles are `dispatcher`, `engineer` and `admin`, and each may do what those before it may. `ADMIN_TOKEN` is the token of account 1, which is named admin. Removing that account or giving it a new token gets 409, so to end the token, restart the server with another. Always make a fresh one, and never use a token that the desk gave to an account.

A request that takes no fields, including each `GET` and `DELETE`, accepts no body or an empty object, and any other body gets 400. So does any query parameter that a request doesn't take, and the error names it. A caller with no valid token gets 401, and one without the role 403, ahead of those. `GET /healthz` ignores whatever it's sent.

| Request | Does |
|-|-|
| `GET /diversions` | Reports on all of the disruptions in force, together |
| `POST /diversions/preview` | The same, with one more disruption from the body. It saves nothing |
| `GET /short-turns/:route` | Finds the parts of any one route that buses can shuttle along, with the disruptions in force |
| `POST /short-turns/:route/preview` | The same, with one more disruption from the body. It saves nothing |
| `POST /accounts`, `GET /accounts`, `DELETE /accounts/:id` | For admins. An account has a `name` and a `role` |
| `POST /accounts/:id/token` | For admins. Gives the account a new token, and ends its last |

A route is reported if any of its spans is closed or has lost its power, and those are its `disrupted_spans`. It's also reported if its last span is unwired, and the way out from there needs more battery than with no disruptions at all, or is gone. Its `disrupted_spans` may then be empty.

An `outcome` is `keeps_route` (on the battery), `diverted` or `no_way`. `added_m` is negative if the trip is shorter than the route. Both reports on diversions take `?stop_worth_m=`, which is how many meters of detour one more stop is worth, from 1 to 100,000 (1,000 by default). `is_best` is false if there were too many ways to compare them all, which happens sooner when many routes and types are in one report. The trip is then as safe as any other, but there may be a better one.

A trip that ends with its poles down, on a dead or unwired span, has a `way_out`. That's the drive onward that uses the least battery to get the bus back on a live wire, or to the junction of any depot. Its legs are like the trip's, but count toward nothing else in it. It's empty if the trip ends with its poles up or at a depot. A trip with no way out is never proposed.

Each route begins on a full battery, and the desk doesn't know which route follows which. So the way out needn't be the return route. To have both directions checked on one battery, record out and back as one route.

### Short turns

A short turn is a round that a bus drives again and again. One full battery has to last for `?min_rounds=` rounds, from 1 to 100 (1 by default). Each of the answer's `vehicle_types` has up to three `short_turns`, in the route's order: the one that serves the most stops, the best wholly before it and the best wholly after it. Its `missed_stops` are those that none of them serves.

| Field | Is |
|-|-|
| `from`, `to` | The places in the route's `path` of its first and last span, counted from 0. Each has a stop |
| `legs` | The first round's drive between those, from a full battery and with the poles up at first. It may have detours |
| `way_back` | The drive on from there, until the bus can take the first span again with its poles up. It serves no stops, and may be empty |
| `round_m` | The length of both together |
| `rounds` | How many whole rounds a full battery lasts. It's left out if a round uses none |
| `depots` | Those that the bus can still get to after `min_rounds` rounds, in order of name. There may be none |
| `is_best` | False if there were too many ways to compare, which happens sooner with many vehicle types |

Record a ring route without its first span again at its end. A round's last span never counts as the next round's first. So if the repeated span has a stop, the best short turn serves it twice, and then drives a whole lap with no stops served to get back to its start.

### Records

`PUT` saves or replaces a record, `DELETE` removes it, and anyone who's signed in can list them, as in `GET /spans`.

| Record | Changed by | Fields |
|-|-|-|
| `/streets/:name`, `/sections/:name`, `/junctions/:name` | engineer | None |
| `/spans/:name` | engineer | `street`, `from_junction`, `to_junction`, `length_m`, the power `section` if it's wired, and `can_raise_poles` if its start is marked for that |
| `/connections/:from_span/:to_span` | engineer | `is_wired`, which is false for a turn that only the road allows |
| `/routes/:name` | engineer | `path`, which lists each `span` with its `stops` |
| `/vehicle-types/:name` | engineer | `battery_range_m`, which is 0 for no battery |
| `/depots/:name` | engineer | `junction` |
| `/vehicles/:name` | engineer | `vehicle_type`, `depot` |
| `/positions/:vehicle` | dispatcher | `span`, `poles` (`up` or `down`), `battery_m` |
| `/disruptions/:name` | dispatcher | Any of the lists `closed_streets`, `closed_spans`, `dead_sections` and `except_spans` |

A name has up to 100 characters, with no slash, and doesn't begin with a space or a dot. A span is up to 100 km, a range up to 1,000 km, and a route up to 1,000 spans and 1,000 stops. A bad or unknown field gets 400. Naming something that isn't recorded, breaking a connection or a route, or removing what's in use gets 409. So does a disruption that would bring the lists of all those in force to over 20,000 names, counting repeats.

### Adding a disruption safely

A plain `PUT` replaces any disruption of that name, even another dispatcher's. To add one without that risk, send `If-None-Match: *`:

    curl -X PUT 127.0.0.1:8080/disruptions/market -H "Authorization: Bearer $ADMIN_TOKEN" \
      -H 'If-None-Match: *' --json '{"closed_streets":["Pekarska"]}'

If the name is in use, that gets 412 and changes nothing, so choose another. Of several such saves that race for a free name, just one succeeds. One that's sent again after a lost reply may get 412 for its own first try, so look at `GET /disruptions`. The desk gives out no tags, so any other use of `If-None-Match` or `If-Match` in saving or removing a disruption gets 400.

### Changing a span that's closed or dead

Saving a span gets 409 if that would leave a closed span open, or give a span in a dead section a live section or none. The error names a disruption that's in the way. So to rename a closed street, first have a dispatcher add the new name to the disruption.

The desk can't know that a new span replaces an old one. **When you split a closed span, add the new spans to the disruption,** or they'll be open unless their street is closed.

### Leaving part of a street open

A disruption's `except_spans` are the spans of its `closed_streets` that stay open, by the usual rules of turns, poles, power and range. Both previews take the list too.

    api PUT /disruptions/roadwork '{"closed_streets":["Husova"],"except_spans":["bc"]}'

Each name has to be a recorded span that's on one of that body's `closed_streets` and isn't in its `closed_spans`, or the request gets 409. A span that's in the list can't be removed. It can be changed, even to another street unless that would lift another disruption's closure, and stays in the list.

An exception only counts for its own disruption, so a span that another one closes stays closed. A preview adds a disruption and replaces none, so it can't show a span reopening on a street that a saved one closes.

## What's proved

These hold for every report and every preview, of the records that it read. A preview's disruptions are those in force and its own. The numbers are those of the rules in NOTES.md. A bus *serves* a span of its route when it drives it as part of the route, and not as a detour.

**Closures** (src/wires.stet)
- A span is closed just when some disruption has it in `closed_spans`, or closes its street and doesn't have it in its own `except_spans` (4). A wired span has power just when no disruption has its section in `dead_sections`.
- So one more disruption never opens a span or gives it power, whatever it excepts.

**Routes** (src/route_reports.stet)
- A route is reported just when one of its spans is closed or has lost its power, or its last span is unwired and some battery that gets a bus out from there with no disruptions no longer does. It then has advice for every vehicle type.
- So wherever a route ends, a bus that could end a trip there and get out with no disruptions can still get out on the same battery, or else the route is reported (18).
- A type is told `no_way` only if no trip on that type's range keeps the rules below, which include having a way out.
- A trip's missed stops are those on the parts of the route that it doesn't serve, in the route's order, and once for each call that's missed (5).
- `added_m` is the trip's length less the route's. The outcome is `keeps_route` just when the trip serves the whole route with no detour.
- However many routes and types there are, their searches for trips are given shares of one fixed amount of work. That a search cuts its work short once its share is spent is only tested, as is the time that a report takes.

**Each trip that's shown** (src/safety.stet)
- With no battery, every span is driven with the poles up under a live wire (1). With one, the poles are down wherever there's no live wire.
- The range that's shown after each span is the type's range less the meters driven with the poles down, and is never below zero (2).
- Poles go back up only at a marked place (3), and are up at the end if there's a live wire there.
- It uses no closed span, takes only recorded turns, and keeps its poles up only through wired ones (4).
- It goes from the route's first span to its last. It serves the route's parts in order, and only those that it drives.
- It ends on a live wire or at a depot's junction, or else its way out gets there on the battery that's left (11).
- Its way out goes on from its last leg, and keeps the same rules on closures, turns, poles and range (12). It stops as soon as the bus is on a live wire or at a depot, and no other way out uses less battery.

**Vehicles** (src/cut_off.stet)
- A vehicle that has a position is listed as cut off just when no drive from there, by the same rules of the wires and the battery, gets to its depot (6). That drive includes the whole of the span that it's on.

**Short turns** (src/round_rules.stet and src/short_turn_reports.stet)
- Every vehicle type gets up to three. It gets none only if there's none for its range and `min_rounds`, even if there were too many ways to compare.
- Each begins with its poles up. Its legs and its way back keep a trip's rules on closures, turns, poles and range (1 to 4), and the bus can then take the first span again with its poles up.
- One battery lasts for driving it `rounds` times in a row by those rules, and not once more, or for ever if `rounds` is left out (13).
- A type's missed stops are just the calls that none of its short turns serves, in the route's order (14).
- `round_m` is its length. `depots` has just those that a vehicle on its first span can get to, with its poles up and the battery that `min_rounds` rounds leave.

Three more rules of short turns are checked on every call. What's proved is that an answer that breaks one is never sent, since the request fails instead.
- Each begins on a span that has a stop, serves the route in order, and ends on a later span that has a stop.
- Each of a type's short turns lies wholly before the next.
- One battery lasts for at least `min_rounds` rounds.

### Where the proofs stop

They begin with what `Records.load` returns in src/desk.stet or src/short_turn_desk.stet, and end with the report that the handler returns. So they don't cover the reading of the request, the SQL, the gathering of its rows into routes and disruptions, or the writing of the JSON. They say that a report is right, but not that one is always sent, or that its trips and short turns are the best.

- It isn't proved that a bus can drive a route that isn't reported. It may not be able to, as when an engineer has taken a wire down, or there's no way out even with no disruptions.
- Nothing is proved about driving one route after another. Each trip begins on a full battery, and may have its poles up on its first span even if that isn't marked.
- A trip is for a full battery, whatever a vehicle has reported. A position's `battery_m` only decides whether that vehicle is listed as cut off, so a bus that's low may not be able to drive its type's trip.
- Getting back on a live wire is as far as rule 11 goes. The bus may have no way on from there.

## What's checked at run time

- Once it has found that a bus can reach a route's end, the server has to come up with a trip. That's checked on every search, and the whole report fails with an error if it doesn't. The same goes for finding each leg of a way out, once it's known that there is one. No test has made either happen.
- Once it has found that there's a short turn, the server has to come up with one, and with each of its legs. If it doesn't, or the short turn breaks one of the three rules above that are checked on every call, the whole answer fails with an error. No test has made that happen.
- At each change, the database checks that a turn leads from the end of one span to the start of the next, that a route follows recorded turns, and that whatever a record names exists. The first of those is what keeps a bus to each span's direction (4).
- A report that needs more than 30 s or 256 MiB fails with an error.

## What's only tested

- That the search does come up with a trip whenever there's one, and that it's the best when it says so, for the dispatcher's `stop_worth_m`. It's compared with a plain model on 20,000 small networks.
- That a short turn is the best when it says so, and that one is shown before and after the best whenever there's one. They're compared with a plain model on 20,500 small networks.
- That a report reads just the records that were last saved, with every disruption in force, and is either whole or refused if the database or the server fails.
- The report's JSON, and that cut-off vehicles are listed once each, in the order of their names, as a short turn's depots are.
- That only engineers and admins change the record of the wires (7). Every route is tried with every role.
- That a request does nothing if its token is ended while its body is on the way (8).
- That a token stops working when the desk says that its account was removed or its token replaced (10).
- That the most disruptions that are accepted, and routes with the most stops, can still be listed and reported on (9). test/large_records.py tries each list with the shortest names and the longest.
- That a bad `except_spans` is refused. The decision is proved for the spans that were looked up, but looking them up and sending the 409 are only tested.
- That saving a span never reopens it or gives it power (17). Given the span and the disruptions that were read, it's proved that a disruption is found in the way just when the save would do either, and that it's one that has the span closed or dead. Reading them, skipping that for a save that keeps its street and section, sending the 409 and a race with a dispatcher are only tested.
- That a refused disruption changes nothing, even if the database or the server fails (15), and that those saved before there were exceptions are still there (16).
- That `If-None-Match: *` never replaces a disruption, even when ten saves race.
- That a request with a field or a query parameter that the desk doesn't take is refused and changes nothing (19). Every route is tried.
- The other refusals, and requests that race.
- Speed. test/city.py drives every proposed trip and its way out in a city of 2,400 spans, and works out for itself which routes have to be reported and which vehicles are cut off. A report there takes up to about 2 s on four cores. test/short_turns.py drives the short turns of four of its routes, one of which has 1,000 different spans and 1,000 stops.

## Where it gets too slow

If a report on diversions is slow or gets 504, ask again with a lower `stop_worth_m`, which makes it faster. Its trips are as safe, but may miss more stops.

- slow/busy_city.py shuts down half of a city with 9,800 spans, 51 routes and 14 vehicle types, and its report takes about 14 s on four cores. Four such reports at once take no longer, but ten at once all ran out of time. Forty reports at once on one dead section take from 1 to 18 s with four types, depending on the section. With all 14 they take 18 s or more, and for some sections not all are answered.
- In that city, a route's short turns take under half a second, or up to 5 s for the route that goes round and round for 1,000 spans. A route of 1,000 different spans and stops takes up to 9 s and about 130 MB, and 17 s with 100 vehicle types. The time goes by the route's different spans times the city's, and each depot adds 3 ms. On those long routes, a wide shutdown leaves some `is_best` false.
- A short turn takes any detour that serves a stop or saves battery, so its answer can be large. One of 20 MB took up to 150 MB to make, so one of twice that may run out of memory.
- A closure on 400 routes of 1,000 spans each takes 18 to 28 s with four types, depending on the machine, which can be nearly all that a request has.
- Moving a span to another street or section reads all of the disruptions, which takes about 0.1 s when they're at their limit.
