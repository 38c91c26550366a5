# Tower Passes That Slide

An HTTP service that issues a field engineer a short pass for each tower of the day. A pass has a
time, a gate code, its carrier's cabinets, and a time for climbing if the job needs one. When the
engineer reports a delay or a dispatcher inserts an emergency, the later passes slide, those that no
longer fit are withdrawn, and the reply says why. All times are Nigerian (UTC+1).

## Running it

    stet build
    DISPATCHERS=bisi:[REDACTED] tmp/main

`DISPATCHERS` is a list of name:token pairs, separated by commas. It listens on `HOST` and `PORT`
(127.0.0.1:8080), and keeps its data in the folder `DATA` (data).

In another shell, enter two towers, plan a day, and report a delay:

    api() { curl -s -X "$1" "127.0.0.1:8080$2" -H 'Authorization: Bearer [REDACTED]' --json "${3-}"; echo; }

    api PUT /landlords/ihs '{"hours": ["06:00-22:00"]}'
    api PUT /landlords/school '{"hours": ["08:00-13:00"], "sunday": []}'
    api PUT /sites/ikeja '{"landlord": "ihs", "cabinets": [{"label": "a", "carrier": "mtn"}, {"label": "b", "carrier": "glo"}]}'
    api PUT /sites/yaba '{"landlord": "school", "cabinets": [{"label": "a", "carrier": "glo"}]}'
    api PUT /travel/depot/ikeja '{"minutes": 30}'
    api PUT /travel/ikeja/yaba '{"minutes": 45}'
    api POST /engineers/ada/key

    day=/engineers/ada/days/2035-06-04
    api POST $day '{"from": "depot", "at": "08:00", "daylight": "06:30-18:45"}'
    api POST $day/jobs '{"site": "ikeja", "carrier": "mtn", "minutes": 90, "climb_minutes": 40}'
    api POST $day/jobs '{"site": "yaba", "carrier": "glo", "minutes": 60}'
    api POST $day/delays '{"minutes": 80, "note": "go-slow on Ikorodu Road"}'

The last reply has the whole day, with Ikeja's new code, and these `notices` in its `last_change`:

> The pass for ikeja moved from 08:30-10:00 to 09:50-11:20, and climbing is allowed for 09:50-11:20.
> Its old code is void.
>
> The job takes 60 minutes and can't start before 12:05, but the landlord's hours are 08:00-13:00.

## Routes

Every caller sends a bearer token. A dispatcher may use every route. An engineer or a gate sends the
key that a dispatcher issued, and may use only the routes marked below, for their own name or site.
`DAY` stands for `/engineers/:engineer/days/:date`.

| Route | Body | Also for | What it does |
|-|-|-|-|
| `PUT`, `GET /landlords/:id` | `hours`, and optionally `monday` to `sunday` | | Allowed hours. A weekday's own list replaces `hours` |
| `PUT`, `GET /sites/:id` | `landlord`, `cabinets` | | A tower, and whose each cabinet is |
| `PUT`, `GET /travel/:from/:to` | `minutes` | | Travel time between two sites or other places |
| `POST`, `DELETE /engineers/:engineer/key` | | | Issues, replaces or revokes an engineer's key |
| `POST`, `DELETE /sites/:site/key` | | | The same for a site's gate |
| `POST DAY` | `from`, `at`, `daylight` | | Opens a day |
| `GET DAY` | | engineer | Its passes and codes, visits, withdrawn jobs and last change |
| `GET DAY/history` | | engineer | Every change, with who made it and what it did |
| `GET /days/:date` | | | Every engineer's day |
| `POST DAY/jobs` | `site`, `carrier`, `minutes`, and optionally `climb_minutes`, `note` | | Adds a job at the end |
| `POST DAY/emergencies` | the same | | Adds a job as early as it can start |
| `POST DAY/delays` | `minutes`, and optionally `note` | engineer | Reports a delay |
| `DELETE DAY/jobs/:job` | | | Cancels a job |
| `PUT DAY/daylight` | `daylight` | | Changes dawn and dusk |
| `PUT DAY/plan` | `from`, `at`, `jobs` | | Lays the day out afresh, in the order of these job numbers |
| `POST /sites/:site/entries` | `code` | gate | Lets an engineer in, and shows what their pass allows |
| `POST /sites/:site/exits` | `engineer` | gate | Signs them out |
| `GET /sites/:site/visits` | | gate | Who is inside |

A refusal is `{"error": …, "message": …}`. The history and the list of days come 50 at a time: pass
a reply's `next` as `?from=`. Send an `Idempotency-Key` header with a write, above all a delay, so
that a retry isn't counted twice. `GET /healthz` needs no token.

## What's proved, and what isn't

**Proved** of every change to a day, by the rules in src/safety.stet:
- Each waiting pass lies within its landlord's hours, and lists only cabinets of its job's carrier.
- Each waiting pass leaves the travel time from the pass or the visit before it, and the first leaves
  it from the day's recorded departure.
- Climbing on a waiting pass, or in a visit that is underway, lies between dawn and dusk.
- A pass that changes gets a serial number that the day has never used, and the day admits a serial
  only if its pass is waiting and within its time. A code stands for one serial.
- A visit that is underway keeps its time and its cabinets, and only an entry or an exit ends it.
- A job that has a pass or has been withdrawn is never dropped from the day.

It's also proved that the search for one job's time finds the earliest that fits, if any does.

**Checked at every save:** those rules about a day's passes again, that every open day suits a
changed landlord, site or travel time, and that no code or history is rewritten. A change that
breaks one isn't saved.

**Only tested:** looking up a date's hours and a journey's time, which the proofs share with the
code; turning the clock into Nigerian time, and a code into its serial; how far a delay moves the
departure; that passes slide no further and are withdrawn no more often than they must (against a
model that tries every minute); where an emergency goes; the explanations; who may use each route;
and crashes, retries and races.
