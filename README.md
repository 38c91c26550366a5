# Tower Passes That Slide

This is an HTTP service for the dispatchers of field engineers who visit several guarded cell towers
a day. It issues a short pass for each stop, with a time, a gate code, the carrier's cabinets, and a
time for climbing if the job needs one. When an engineer reports a delay or a dispatcher adds an
emergency, the later passes slide, those that no longer fit are withdrawn, and the reply says why.
All times are Nigerian (UTC+1). NOTES.md has the exact rules.

## Running it

    stet build
    DISPATCHERS=bisi:[REDACTED] tmp/main

`DISPATCHERS` is a list of name:token pairs, separated by commas. The server listens on `HOST` and
`PORT` (127.0.0.1:8080), and keeps its data in the folder `DATA` (data).

In another shell, enter three towers and the journeys between them, and plan a day for Ada:

    api() { curl -s -X "$1" "127.0.0.1:8080$2" -H 'Authorization: Bearer [REDACTED]' --json "${3-}"; echo; }

    api PUT /landlords/ihs '{"hours": ["06:00-22:00"]}'
    api PUT /landlords/school '{"hours": ["08:00-13:00"], "sunday": []}'
    api PUT /sites/ikeja '{"landlord": "ihs", "cabinets": [{"label": "a", "carrier": "mtn"}, {"label": "b", "carrier": "glo"}]}'
    api PUT /sites/lekki '{"landlord": "ihs", "cabinets": [{"label": "a", "carrier": "mtn"}]}'
    api PUT /sites/yaba '{"landlord": "school", "cabinets": [{"label": "a", "carrier": "glo"}]}'
    for journey in depot/ikeja depot/lekki ikeja/lekki ikeja/yaba lekki/yaba; do
      api PUT /travel/$journey '{"minutes": 30}'
    done

    api POST /engineers/ada/key
    day=/engineers/ada/days/2035-06-04
    api POST $day '{"from": "depot", "at": "08:00", "daylight": "06:30-18:45"}'
    api POST $day/jobs '{"site": "ikeja", "carrier": "mtn", "minutes": 90, "climb_minutes": 40}'
    api POST $day/jobs '{"site": "yaba", "carrier": "glo", "minutes": 60}'

She now has Ikeja for 08:30-10:00 and Yaba for 10:30-11:30. Then she's held up in traffic:

    api POST $day/delays '{"minutes": 20, "note": "go-slow on Ikorodu Road"}'

The reply shows the whole day with its new codes, and has these `notices` in its `last_change`:

> The pass for ikeja moved from 08:30-10:00 to 08:50-10:20, and climbing is allowed for 08:50-10:20.
> Its old code is void.
>
> The pass for yaba moved from 10:30-11:30 to 10:50-11:50. Its old code is void.

Next there's an urgent fault at Lekki:

    api POST $day/emergencies '{"site": "lekki", "carrier": "mtn", "minutes": 60}'

Lekki goes first, at 08:50-09:50, and Ikeja slides to 10:20-11:50. Yaba's pass is withdrawn:

> The job takes 60 minutes and can't start before 12:20, but the landlord's hours are 08:00-13:00.

That job is listed as unplaced until it gets a pass, so open another day and hand it over:

    api GET /unplaced
    api POST /engineers/ada/days/2035-06-05 '{"from": "ikeja", "at": "08:00", "daylight": "06:30-18:45"}'
    api POST $day/jobs/2/handover '{"engineer": "ada", "date": "2035-06-05"}'

## Routes

Every caller sends a bearer token. A dispatcher may use every route. An engineer or a gate sends the
key that a dispatcher issued, and may use only the routes marked below, for their own name or site.
`DAY` stands for `/engineers/:engineer/days/:date`.

| Route | Body | Also for | What it does |
|-|-|-|-|
| `PUT`, `GET /landlords/:id` | `hours`, and optionally `monday` to `sunday` | | Allowed hours. A weekday's own list replaces `hours` |
| `PUT`, `GET /sites/:id` | `landlord`, `cabinets` | | A tower, and whose each cabinet is |
| `PUT`, `GET /travel/:from/:to` | `minutes` | | Travel time between two sites or other places |
| `POST`, `DELETE /engineers/:engineer/key` | | | Issues, replaces or revokes an engineer's key |
| `POST`, `DELETE /sites/:site/key` | | | The same for a site's gate |
| `POST DAY` | `from`, `at`, `daylight` | | Opens a day |
| `GET DAY` | | engineer | Its passes and codes, visits, withdrawn jobs and last change |
| `GET DAY/history` | | engineer | Every change, with who made it and what it did |
| `GET /days/:date` | | | Every engineer's day |
| `GET /unplaced` | | | The jobs of all dates that still need a pass, emergencies first |
| `POST DAY/jobs` | `site`, `carrier`, `minutes`, and optionally `climb_minutes`, `note` | | Adds a job at the end |
| `POST DAY/emergencies` | the same | | Adds a job as early as it can start |
| `POST DAY/delays` | `minutes`, and optionally `note` | engineer | Reports a delay |
| `PUT DAY/delays/last` | `minutes` from 0, and optionally `note` | engineer | Corrects the delay that was the day's last change, or corrects it again |
| `DELETE DAY/jobs/:job` | | | Cancels a waiting or withdrawn job |
| `POST DAY/jobs/:job/handover` | `engineer`, `date` | | Hands a waiting, withdrawn or canceled job to that day, and shows both |
| `GET DAY/jobs/:job/offers?date=…` | | | Which other days of that date would take the job, when, and what it would move or withdraw |
| `POST /days/:date/offers` | a job's fields, and optionally `urgent` | | The same for a job that isn't entered yet |
| `PUT DAY/daylight` | `daylight` | | Changes dawn and dusk |
| `PUT DAY/plan` | `from`, `at`, `jobs` | | Lays the day out afresh, in the order of these job numbers |
| `POST /sites/:site/entries` | `code` | gate | Lets an engineer in, and shows what their pass allows |
| `POST /sites/:site/exits` | `engineer` | gate | Signs them out |
| `GET /sites/:site/visits` | | gate | Who is inside |

A refusal is `{"error": …, "message": …}`. The history, the list of days and the unplaced jobs come
50 at a time: pass a reply's `next` as `?from=`. Send an `Idempotency-Key` header with a write,
above all a delay, so that a retry isn't counted twice. `GET /healthz` needs no token.

## What's proved, and what's only tested

The proofs cover calls that return, on a store that began empty, and take the word of Stet's
libraries. They go by the times that were entered and reported, one date at a time.
`stet prove --list-claims` lists them.

**These are proved of every day that any route saves:**
- Each waiting pass is within its landlord's hours, leaves time to travel to it, is as long as its
  job, and lists just its carrier's cabinets. Climbing is allowed only in daylight.
- A visit that is underway never changes, except to lose climbing that's no longer in daylight.
- Once a pass is replaced, withdrawn or used, its code never stands for a waiting pass again.
- A waiting or withdrawn job is never dropped or listed twice. One that's handed over gets a pass in
  its new day in the same save, and never has one in its old day again.

**These are proved of the code that works out a change:**
- Each pass in turn slides no further than it must, and is withdrawn for lack of time only if no
  later minute works.
- A new emergency starts as early as it can without putting off another, and no pass rests on a
  guessed travel time.
- Except in a replan or as a new emergency is added, a waiting one isn't withdrawn for lack of time
  if going ahead of routine passes alone would save it.
- A correction in the same minute as its delay gives the times that the right number would have, if
  no hours, sites or travel times changed in between.
- A change to a day or a handover that's refused changes nothing.
- A gate opens just for a code of its own site whose pass is waiting and within its time.
- Reading a history, a gate's visits or another day gives the same reply whatever a code's digits
  are.

**These are only tested:** who may use each route, that no change gives a code away, that a handler
makes and shows the change that it was sent, and which changes a past or keyless day takes. So are
the reasons and notices, that an unchanged pass keeps its code, later corrections, offers, the
unplaced list as a whole, and what happens in a crash, a retry or a race.

## Limits

- A delay can withdraw a second emergency while a routine job keeps its pass, even though a replan
  would fit them all.
- No travel time is kept across midnight, and a delay or a late exit doesn't reach the next date.
- The service doesn't know where an engineer is on the road, so an emergency's pass can leave too
  little real travel time.
- An engineer with no waiting pass can't report a delay on the road.
- A small delay can bring back a stop that the engineer skipped, at another job's cost.
- A delay can take a visit past the landlord's hours with no warning. A visit also keeps a cabinet
  that has since gone to another carrier.
- A correction takes the day's last delay, whoever reported it, and the 100th can't be corrected.
- A mistyped travel time slides every open day that it makes wrong, and each takes a replan to undo.
- Climbing that a mistyped dusk takes from a visit never comes back. Dusk can't be changed at all
  for an engineer who is inside but has no key.
- A replan that was made from an old view of the day can undo a cancel or a delay.
- Arriving late doesn't extend a pass, and any visit counts as the job done, however short it was.
- A forgotten sign-out lengthens later delays, and the gate can still list that visit the next day.
- Wrong guesses at a gate aren't limited.
- There can be 1,000 days from today on, each with 30 jobs and 100 delays. Near those limits, offers
  for an emergency or a change to the directory can take seconds.
- Past days, their history and their codes are kept for good, in memory as well as on disk.
