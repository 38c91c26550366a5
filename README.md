# Tower Passes That Slide

An HTTP service that issues a field engineer a short pass for each tower of the day. A pass has a
time, a gate code, its carrier's cabinets, and a time for climbing if the job needs one. When the
engineer reports a delay or a dispatcher inserts an emergency, the later passes slide, those that no
longer fit are withdrawn, and the reply says why. A mistyped delay can be corrected. A dispatcher
can list the jobs that still need a pass, ask who could take one, and hand it to another engineer or
date. All times are Nigerian (UTC+1).

## Running it

    stet build
    DISPATCHERS=bisi:[REDACTED] tmp/main

`DISPATCHERS` is a list of name:token pairs, separated by commas. It listens on `HOST` and `PORT`
(127.0.0.1:8080), and keeps its data in the folder `DATA` (data).

In another shell, enter two towers, plan a day, and report a delay:

    api() { curl -s -X "$1" "127.0.0.1:8080$2" -H 'Authorization: Bearer [REDACTED]' --json "${3-}"; echo; }

    api PUT /landlords/ihs '{"hours": ["06:00-22:00"]}'
    api PUT /landlords/school '{"hours": ["08:00-13:00"], "sunday": []}'
    api PUT /sites/ikeja '{"landlord": "ihs", "cabinets": [{"label": "a", "carrier": "mtn"}, {"label": "b", "carrier": "glo"}]}'
    api PUT /sites/yaba '{"landlord": "school", "cabinets": [{"label": "a", "carrier": "glo"}]}'
    api PUT /travel/depot/ikeja '{"minutes": 30}'
    api PUT /travel/ikeja/yaba '{"minutes": 45}'
    api POST /engineers/ada/key

    day=/engineers/ada/days/2035-06-04
    api POST $day '{"from": "depot", "at": "08:00", "daylight": "06:30-18:45"}'
    api POST $day/jobs '{"site": "ikeja", "carrier": "mtn", "minutes": 90, "climb_minutes": 40}'
    api POST $day/jobs '{"site": "yaba", "carrier": "glo", "minutes": 60}'
    api POST $day/delays '{"minutes": 80, "note": "go-slow on Ikorodu Road"}'

The last reply has the whole day, with Ikeja's new code, and these `notices` in its `last_change`:

> The pass for ikeja moved from 08:30-10:00 to 09:50-11:20, and climbing is allowed for 09:50-11:20.
> Its old code is void.
>
> The job takes 60 minutes and can't start before 12:05, but the landlord's hours are 08:00-13:00.

A delay on the road counts from when the engineer could have reached their next site, so **one
that's reported long before a pass may not move it.** Ten minutes at 10:00 leaves a 16:00 pass
alone. The day's `held_up_until` says when that delay ends, and is null again after an entry or a
replan.

Until the day next changes, `PUT $day/delays/last` with `{"minutes": 8}` would correct that 80. The
day is then as if 8 had been reported at that moment, so Ikeja moves earlier and Yaba has a pass
again, each with a new code. With 0, it's as if the delay had never been reported. **Once this build
has saved a delay, a build from before corrections can't open the data.**

An emergency that's waiting, as for its landlord, overtakes as few routine passes as it has to if a
change would otherwise withdraw it. It also does so to keep its time when a new emergency is added.

A journey that has no entered time, as after a canceled stop, takes the quickest way round through
the sites of that day's jobs. A waiting pass lists those sites in `by_way_of`. Adding a job or an
emergency still needs entered times to and from it. An emergency's place is chosen as if each of its
missing journeys took one minute, and it's refused with `no_travel_time` if that place needs one.

Yaba's job is now in `GET /unplaced`, as is any job from the minute that its pass runs out unused.
Open another day, see whether it would do, and hand it over:

    api POST /engineers/ada/days/2035-06-05 '{"from": "ikeja", "at": "08:00", "daylight": "06:30-18:45"}'
    api GET "$day/jobs/2/offers?date=2035-06-05"
    api POST $day/jobs/2/handover '{"engineer": "ada", "date": "2035-06-05"}'

The new day takes it as its next job. The old one lists it as `handed_over`, with `handed_to`, and
can never bring it back. An offer holds nothing, so a day that changes afterwards may answer
otherwise. **Once a handover is saved, a build from before handovers can't open the data.**

## Routes

Every caller sends a bearer token. A dispatcher may use every route. An engineer or a gate sends the
key that a dispatcher issued, and may use only the routes marked below, for their own name or site.
`DAY` stands for `/engineers/:engineer/days/:date`.

| Route | Body | Also for | What it does |
|-|-|-|-|
| `PUT`, `GET /landlords/:id` | `hours`, and optionally `monday` to `sunday` | | Allowed hours. A weekday's own list replaces `hours` |
| `PUT`, `GET /sites/:id` | `landlord`, `cabinets` | | A tower, and whose each cabinet is |
| `PUT`, `GET /travel/:from/:to` | `minutes` | | Travel time between two sites or other places |
| `POST`, `DELETE /engineers/:engineer/key` | | | Issues, replaces or revokes an engineer's key |
| `POST`, `DELETE /sites/:site/key` | | | The same for a site's gate |
| `POST DAY` | `from`, `at`, `daylight` | | Opens a day |
| `GET DAY` | | engineer | Its passes and codes, visits, withdrawn jobs and last change |
| `GET DAY/history` | | engineer | Every change, with who made it and what it did |
| `GET /days/:date` | | | Every engineer's day |
| `GET /unplaced` | | | The jobs of all dates that still need a pass, emergencies first |
| `POST DAY/jobs` | `site`, `carrier`, `minutes`, and optionally `climb_minutes`, `note` | | Adds a job at the end |
| `POST DAY/emergencies` | the same | | Adds a job as early as it can start |
| `POST DAY/delays` | `minutes`, and optionally `note` | engineer | Reports a delay |
| `PUT DAY/delays/last` | `minutes` from 0, and optionally `note` | engineer | Corrects the delay that was the day's last change, or corrects it again |
| `DELETE DAY/jobs/:job` | | | Cancels a waiting or withdrawn job |
| `POST DAY/jobs/:job/handover` | `engineer`, `date` | | Hands a waiting, withdrawn or canceled job to that day, and shows both |
| `GET DAY/jobs/:job/offers?date=…` | | | Which other days of that date would take the job, when, and what it would move or withdraw |
| `POST /days/:date/offers` | a job's fields, and optionally `urgent` | | The same for a job that isn't entered yet |
| `PUT DAY/daylight` | `daylight` | | Changes dawn and dusk |
| `PUT DAY/plan` | `from`, `at`, `jobs` | | Lays the day out afresh, in the order of these job numbers |
| `POST /sites/:site/entries` | `code` | gate | Lets an engineer in, and shows what their pass allows |
| `POST /sites/:site/exits` | `engineer` | gate | Signs them out |
| `GET /sites/:site/visits` | | gate | Who is inside |

A refusal is `{"error": …, "message": …}`. The history, the list of days and the unplaced jobs come
50 at a time: pass a reply's `next` as `?from=`. Send an `Idempotency-Key` header with a write,
above all a delay, so that a retry isn't counted twice. `GET /healthz` needs no token.

## What's proved, and what isn't

The proofs are about calls that return, and take the word of Stet's libraries, such as the store and
the calendar. `stet prove --list-claims` lists them. REVIEWS.md has the gaps that are known.

They go by what was entered and reported. Each date is taken alone, so no travel time is kept across
midnight. A day's *departure* is the engineer's last known place, and when they're free to leave it.
On the road, that may be far from where they really are.

**Proved for every route,** including any that's added later (src/state.stet and src/safety.stet):
- Each waiting pass lies within its landlord's hours, and lists just its job's carrier's cabinets.
  Once its visit has begun, it no longer follows changes to those.
- A waiting pass leaves time to travel from the pass or the visit before it, or else from the
  departure. That's the entered time, or else the time of a way round through the day's sites.
- It's as long as its job. If the job has a climb, it allows enough climbing, all within the pass
  and in daylight. If not, it allows none.
- A visit that is underway never changes, except to lose any climbing that's no longer between dawn
  and dusk.
- A job that has a pass or has been withdrawn is never dropped from the day, and a day lists each of
  its job numbers just once.
- A job is handed over only in the same save in which its new day gives it a pass, under a new
  number and with the same details and urgency. The old day then lists it as handed over for good,
  and never gives it a pass again.
- Each waiting pass has a code for its own site. Once the pass is replaced, withdrawn or used, its
  code never stands for a waiting pass again.
- No code and no history is rewritten.

Those are proved of each day as it's saved, and the first three again of every day from today on
when a landlord, a site or a travel time changes. The ones about visits, jobs, handovers and codes
are proved of a store that began empty.

**Checked at every save:** those rules again, apart from listing each job number once, and that no
site is given the same code twice. A change that breaks one isn't saved.

**Proved of how a change to a day is worked out** (`Day.apply`, against src/proofs/intent.stet):
- A delay, an entry, an exit and a replan each set the departure by the rules on sliding in
  NOTES.md. An engineer who is inside, or has just left, is given time for the whole journey to
  their next pass. After a delay on the road, no pass at any site starts before the delay is over,
  unless it's corrected or the day is replanned.
- Each job in turn gets the first minute that works, from its old time on, or afresh in a replan. A
  pass is withdrawn only if it was missed, canceled, handed over or revoked, or no minute works.
- No minute works if the journey has no entered time and no way round. A job that's being added gets
  no way round, to it or from it.
- A correction goes back to the passes and the departure from before its delay. Unless it's to 0, it
  slides them by the new number as of when the delay was reported. Then it slides them as of now.
  The rules here about times and order hold of each of those steps.
- No job is canceled or handed over but the one that the change names.
- Except in a replan, a pass that has run out slides only if the engineer can't have got there
  before now.
- Outside a replan, the jobs keep their order, except that a waiting emergency goes ahead of as few
  routine jobs as it has to.
- Except in a replan, or as a new emergency is added, a waiting emergency isn't withdrawn for lack
  of time if going ahead of routine jobs would save it (src/proofs/rescue.stet). But it never passes an
  emergency that keeps a pass, so it can be lost though both would fit ahead of a routine job.
- Before a new emergency is placed, each pass that has run out is withdrawn as missed, if the
  engineer could have gone straight there before now.
- A new emergency starts as early as it can without putting off or withdrawing another that's still
  waiting. Of equally early places, it takes the one that keeps the most passes, and then the
  latest. Places are compared as if each of its own journeys that has no time took one minute, but
  it's accepted only if the journeys to it and on to the next pass are entered.
- Only an entry or an exit ends a visit. A visit begins on the terms of the pass that opened the
  gate.
- A change of key leaves none of the day's old codes standing.

**Proved of what a day accepts,** within its quotas (also `Day.apply`):
- A job that fits at the end.
- An emergency that fits anywhere, unless its place needs a journey that has no entered time. The
  refusal then names such a journey.
- A delay, while a pass is waiting or a visit is underway.
- A correction, just while the last change is a delay or a correction. A delay that was saved before
  there were corrections doesn't count.
- A replan that lists every waiting job, repeats none, and adds only withdrawn ones that weren't
  handed over. During a visit, it has to start from that site.
- A cancel of a waiting job, or of a withdrawn one that wasn't canceled or handed over.
- Handing away a job whose visit hasn't begun, unless it was handed over already.

**Proved of a correction:** if it's refused, nothing changes (`schedule.change_day`). One that's
made in the same minute as its delay, with no change to hours, sites or travel times in between,
gives the same times, order and `held_up_until` as reporting the right number would have. For 0,
that's a slide with no delay (src/proofs/correcting_is_reporting.stet). That the jobs which were waiting at the delay
are still waiting or withdrawn is checked on every call.

**Proved of a handover** (`schedule.hand_over`): if it's refused, nothing changes. Otherwise the new
day has a pass for that very job, under its next number, and the old day lists it as handed to
there. No third day changes.

**Proved of unplaced jobs** (`unplaced.jobs_of`): a day's are just its withdrawn jobs that weren't
canceled or handed over, and its waiting passes that have run out. Gathering them into the list, as
of the time of the request, is only tested.

**Proved of a gate** (`schedule.let_in`): it opens just for a code that was issued for its site,
whose pass is waiting, for today, and within its time. Every code that was never issued for its site
gets the same refusal.

**Proved of the lookups that these rules rely on:** the hours for a site and a date, a carrier's
cabinets and a journey's time are the ones that were entered, and the clock is read as UTC+1 (from
1970 to the year 9000). The time that's allowed for a way round is that of some chain of entered
journeys through the day's sites, and no such chain is quicker (src/roads.stet).

**Proved of codes as secrets** (src/proofs/privacy.stet): reading another day, any history, or a gate's
visits gives the same reply whatever digits are stored for a code. **That's about reading alone.**
That no change passes a code on to a gate or another engineer is only tested. The proof trusts the
handlers to send those replies, and says nothing of timing.

**Only tested:**
- Against a model that tries every minute: the reason that's given for a withdrawal, that an
  unchanged pass keeps its code, and that each changed pass gets a notice, which says if an
  emergency went ahead.
- On generated days: that an emergency with missing journeys leaves the day just as it would with
  those entered at one minute, unless it's refused for the first of them that it needs.
- On generated days: that the order of a site's cabinets changes no day and no history, and that a
  pass which was saved with them in another order keeps its code.
- On generated days: that a delay which a wait absorbs changes no pass and no code, and that only a
  replan withdraws a pass for want of a way to it.
- On generated days: that a later or a repeated correction leaves the day as the right delay and
  then a slide would, with the same reasons for what's withdrawn. That each one counts toward the
  100.
- On four days with generated changes and handovers: that each job belongs to exactly one day, and
  is in the unplaced list just while it needs a pass. That each offer or refusal is what handing
  over or adding the job then does. That a handover leaves its days as an add and a cancel would.
- Which refusal a correction gets, and what the history says of it.
- Which refusal a handover gets, what each history says of it, and that an engineer sees no more of
  the other day. That asking for offers changes nothing. The order of offers, and the order and
  pages of the unplaced list.
- That no place would have saved an emergency which is withdrawn as a new one is added. What's
  proved is that it would have been withdrawn anyway.
- That the sites in `by_way_of` are those of a quickest way round.
- That no change gives away a code. One scene is played with two different codes, and the outsiders'
  replies are compared.
- That the open days are the ones from today on, and that a change of key reaches each of its own.
- That a handler asks for the change that it was sent, that the day which is saved is the one that
  was worked out, and that a reply shows the day as it's saved.
- That a past day, or one whose engineer has no key, can't be changed, except by an exit, a cancel
  or handing a job away.
- Who may use each route, and that a replaced key gets nothing from a request that it had begun.
- Reading times, the wording of explanations, the quota on open days, and crashes, retries and
  races, including those of a handover or a correction.
