# Orchestra service call rota

An HTTP service for calling an orchestra's players to rehearsals and concerts. A manager enters the
instruments needed and gets a roster that rotates the work through each section. Members accept or
decline, substitutes fill the seats that are left, and doubling earns a fee. A concert and its
rehearsals can be booked as one programme, so that the same players are at all of them. NOTES.md has
the choices that were made where the spec is silent.

## Running it

    stet build
    MANAGER_TOKENS=maria:change-this-long-random-token tmp/main

`MANAGER_TOKENS` is a comma-separated list of `name:token` pairs. The server listens on `HOST` and
`PORT` (127.0.0.1:8080), and keeps its data in the folder `DATA` (data/). In another shell:

    api() { curl -sS -H "Authorization: Bearer ${TOKEN:-change-this-long-random-token}" "127.0.0.1:8080$@"; }
    field() { python3 -c "import json, sys; print(json.load(sys.stdin)['$1'])"; }

    ann=$(api /players --json '{"name": "Ann", "role": "member", "section": "flutes", "rank": 1,
      "instruments": ["flute", "piccolo"], "weekly_cap": 8}' | field id)
    sam=$(api /players --json '{"name": "Sam", "role": "substitute", "section": "flutes", "rank": 1,
      "instruments": ["flute"], "weekly_cap": 8, "phone": "555 0100"}' | field id)
    api /rates --json '{"instrument": "piccolo", "rate": 35.50}'
    concert=$(api /services --json '{"title": "Brahms 2", "kind": "concert", "venue": "Town Hall",
      "starts": "2035-03-05T19:30:00+01:00", "ends": "2035-03-05T22:00:00+01:00"}' | field id)

    # Ann is called for the piccolo seat, and seat 1 is reported empty.
    api /services/$concert/seats --json '{"needs": [{"section": "flutes", "instrument": "flute"},
      {"section": "flutes", "instrument": "flute", "doubles": ["piccolo"]}]}'

    # Ann accepts with her own token, and the manager records that Sam said yes on the phone.
    anns_token=$(api /players/$ann/token -X POST | field token)
    TOKEN=$anns_token api /services/$concert/calls/$ann/accept -X POST
    api /services/$concert/seats/1/substitute --json "{\"player\": \"$sam\"}"

## Routes

| Route | Who | What it does |
|-|-|-|
| `POST /players`, `GET /players`, `PATCH /players/:id` | Managers | Adds, lists and changes players |
| `POST /players/:id/token`, `DELETE /players/:id/token` | Managers | Issues a token in place of the last one, or revokes it |
| `GET /me`, `GET /players/:id` | That player, and managers by id | A player's details |
| `POST /rates`, `GET /rates` | Managers | Sets and lists each instrument's doubling rate |
| `POST /services`, `DELETE /services/:id` | Managers | Schedules or cancels a `rehearsal` or a `concert` |
| `PATCH /services/:id` | Managers | Changes any of its `title`, `kind`, `venue`, `starts` and `ends`, until it begins |
| `GET /services`, `GET /services/:id`, `GET /services/:id/roster` | Everyone, but a substitute only for what they've accepted | The schedule, and who sits where |
| `POST /services/:id/seats` | Managers | Adds `needs`, each with an optional `count` and `doubles`, and fills the empty seats by rotation |
| `DELETE /services/:id/seats/:seat` | Managers | Removes a seat and its call |
| `POST /services/:id/rotation` | Managers | Tries the rotation again for the empty seats |
| `GET /services/:id/seats/:seat/substitutes` | Managers | Who could take the seat, in the order to phone them |
| `POST /services/:id/seats/:seat/substitute` | Managers | Records a substitute's acceptance |
| `POST /services/:id/seats/:seat/reinstate` | Managers | Books a member who has declined the service into an empty seat, as accepted. Once it has begun, it also takes a member who wasn't called. Send their id as `player` |
| `GET /players/:id/calls` | That player, and managers | A player's calls |
| `POST /services/:id/calls/:player/accept`, `…/decline` | That member, and managers | Answers a call |
| `POST /programmes` | Managers | Makes a programme from a `title` and the ids of 2 to 12 `services` that have never had seats |
| `GET /programmes/:id` | Everyone, but a substitute only for what they've accepted | Its services in order of time, each with its `roster` |
| `POST /programmes/:id/seats`, `DELETE /programmes/:id/seats/:seat` | Managers | Adds `needs` to each remaining service and runs the rotation, or removes a seat from them |
| `POST /programmes/:id/rotation` | Managers | Offers each seat's whole gap to one member |
| `GET /programmes/:id/seats/:seat/substitutes`, `POST …/substitute` | Managers | Who could take the seat's whole gap, and books one of them for it |
| `POST /programmes/:id/calls/:player/accept`, `…/decline` | That member, and managers | Answers all of the player's remaining calls |
| `GET /players/:id/fees` | That player, and managers | The doubling fees that a player has earned |
| `GET /fees` | Managers | Each player's total, and in `unanswered`, what would be owed for doubling calls that were never answered |
| `GET /healthz` | Anyone | Whether the server is up |

Write each service's times with the hall's own UTC offset, since that decides its day and its week.
**Writing a hall's time in UTC can move it into another week.** A Sunday evening in Los Angeles is
Monday in UTC, so it would count toward the next week's cap, and its fee would be dated Monday.

Make a programme before you enter any seats for its services. Its routes act on the *remaining*
services, which are those that haven't begun, and a seat's *gap* is those of them at which it's
empty. A gap that nobody can take whole stays empty. To split it, or to let someone miss one
rehearsal, use that service's own routes. Each write to a programme, except an answer, replies as
its `GET` does.

Editing a service keeps its seats, its programme and everyone's answers, and doesn't run the
rotation. What you leave out stays as it is, so to move a service, send both `starts` and `ends`. A
move gets 409 `overlap` if it would overlap another service in its programme. It gets `busy` or
`at_weekly_cap` if someone who's booked has no room at the new time, and the message names their
seat. Decline one of their calls, or raise their cap, and try again.

Each instrument and section has one spelling, so a look-alike gets 400. A name has to be in lower
case and in Unicode's NFKC form, which rules out separate accents, ligatures and full-width letters.
`º`, `ª` and five ordinary letters of Armenian, Thai and Lao are let off that. Its apostrophes,
quotes, hyphens and slashes have to be ASCII's, and it can have no hidden characters, and just one
plain space between words. **The rule can't catch everything.** It accepts a letter or a mark from
another script, such as a Cyrillic `о` in `oboe`, and a rare symbol that only resembles punctuation.
It also takes `flûte` and `flute`, or `e♭` and `e-flat`, for different instruments.

When a player leaves, set their `weekly_cap` to 0, revoke their token, and decline each of their
upcoming calls. They stay on the list of players, with their past calls and fees.

Of the members whom a run calls, a doubling seat goes to whoever has waited longest for one.
**Shares can be uneven when the same players fill several doubling seats at every service.** If
three flutes play 120 services that each have two piccolo seats and a plain one, they get 120, 60
and 60 piccolo seats.

On a roster, a `seat` number says what's played, and a `chair` number says where its player sits.
Each chair, and each of a player's calls, has `lacks`, which lists the seat's instruments that the
player doesn't play now. It's `[]` unless a manager has since changed their instruments.

The lists of services, calls and fees take `?from=2035-03-01&to=2035-03-31`. Services and calls come
in pages of up to `limit`, so pass a reply's `next` as `cursor`. A damaged cursor gives the first
page, so stop when a reply has no `next`. Those lists refuse any other name in the query with 400
`unknown_name`, and put the name in `field`.

A statement that's read just as a service begins may not yet reflect a change that's still being
saved, such as a move or a decline that was sent a moment before the start.

A write can be retried safely for a day under the same `Idempotency-Key` header, though a new token
is only ever sent once. Nor is a reply of over 1 MiB kept, as for a very large programme, so its
retry gets 409 `already_done`. A refusal looks like `{"error": "busy", "message": "…"}`.

There can be 2,000 players, 1,000 rates, and 300 seats at a service. A request's body can be 64 KiB.

## How the rules are checked

The proofs are about requests that finish, so they don't rule out one that ends in a 500. They
take the store's word for how its tables and indexes behave. They also rely on sign-in, which is only
tested, to say who is calling and whether they're a manager. A *booking* is a call that hasn't been
declined, even if it's unanswered.

**Proved for every route, including any that's added later** (src/rules.stet)
- No new booking overlaps another of the player's, passes their cap, or asks for an instrument that
  they don't play. One that's moved overlaps no other, and doesn't pass their cap if it goes to
  another week.
- A service that has begun keeps its time and details, and isn't removed. That its seats are fixed
  too is only tested.
- Only a manager changes players, tokens, rates, services, programmes or seats. A substitute changes
  no call. A member can only accept or decline their own call, before its service begins. Any new
  call that comes of their request starts out unanswered.
- Starting from an empty store, nobody is ever booked for two services at once, no seat is held by
  two people, each booking has its seat's instruments and fee, and each call has its service's time,
  even a declined one. Once its service has begun, a booking isn't deleted. A call that has earned
  a fee stays just as it is, unless a manager's request makes it a declined one. Nothing checks a
  store's older rows against these.

The rows that a change writes are also checked against those rules before they're saved.

Those rules can't tell one of a manager's requests from another. That only the route for declining
turns an earned fee's call into a declined one is tested, with each of today's writes.

**Proved of the stored data**
- *A service's rotation* (src/booking.stet). A run offers all of a service's empty seats, and a
  decline before the service begins offers just the seat that was given up. The calls that are saved
  go only to members of the section who play the seat's instruments, are free, are under their cap,
  and have no call for that service yet. Nobody gets two seats, and no other call changes. If such a
  member is left out, each offered seat that they fit has gone to someone who isn't behind them in
  the queue. The queue starts with whoever was called longest ago, and a tie goes by rank. Whoever is
  called goes to the back.
- *A programme's rotation* (src/programmes.stet). A run offers each seat's whole gap. A player is
  called to all of one gap, in one seat and with one turn, or to nothing, and no other call changes.
  They're a member who fits the seat, has no call at any of those services, is free for them all,
  and stays within their cap in each week. If such a member is given nothing, that gap has gone to
  someone who isn't behind them.
- *Doubling seats* (src/doubling.stet), in the plan that any run saves. If two of its players could
  swap a doubling seat and a plain one, the doubler is the one whose latest doubling call is older,
  or if those are equal, one who isn't behind the other. The plan calls the same players, with the
  same turns, as it did before those seats were shared out.
- *Answering a programme* changes just that player's bookings at the remaining services. A decline
  offers each seat that was given up in the same way, for just the services at which it was.
- *A programme's substitute* gets the seat's whole gap, as accepted, and no other call changes.
- *One service's substitute* (src/booking.stet) gets the seat, as accepted. That no other call
  changes is only tested.
- *Reinstating* (src/booking.stet) succeeds just when the seat is empty, and the player is a member
  who is in the seat's section, plays its instruments, is free and is under their cap. They have to
  have declined that service, or to have no call at one that has begun. Their one call for the
  service is then accepted, with that seat's instruments and fee. No other call changes. Someone who
  had no call goes to the back of the queue, and nobody else's place in it changes.
- *An edit* with valid fields (src/editing.stet) succeeds just when the old and new starts are both
  in the future, and any move is allowed. A move can't overlap another service in the programme or
  another booking of its players, or take one of them into a week in which they've reached their
  cap. The service then has the new details and time, and its calls have that time. Nothing else
  changes, including turns and earned fees. A refused edit changes nothing.
- *What's always allowed.* Until a service begins, its rotation can be run, and a member can answer
  their own booking. An empty seat can be given to any qualified substitute who is free and under
  their cap, though for a programme's gap that's only tested.
- *A roster* (src/seating.stet) has each booked player once, in their seat's section, with their
  present name, role and rank and their call's status. Each section is in ranked order, with members
  ahead of substitutes. The seats that it lists as empty are just those that nobody holds.
- *`lacks`* (src/seat.stet), on a chair or a call, has just those of the seat's instruments that the
  call's player doesn't play now.
- *Fees* (src/earnings.stet). A statement has the stored fee exactly once for each of the player's
  accepted doubling calls that's in the period and has begun, and nothing else. The payroll has one
  line for each player who's owed a fee, with their statement's total, and adds those up. Its
  `unanswered` has such a line for each player who has an unanswered doubling call in the period
  that has begun, with just those calls' fees. That each list leaves out everyone else is only
  tested.
- *A doubling fee* (src/seat.stet) is worked out as the highest of the doubles' rates. That a new
  seat is stored with that fee, from the rates of the moment, is only tested.

**Proved of a substitute's replies** (src/routes/privacy.stet)
- Whether they're refused, and in what words, depends only on their own details and the engagements
  that they've accepted. So does the whole reply about a player or a service.
- Each item in their lists of services, calls and fees comes from an engagement that they've
  accepted. Their roster has only their own chair. Its number does depend on who sits ahead of them
  (NOTES.md), and the rest comes from their own details and booking.
- A programme lists only services that they've accepted, each once, with only their own chair. That
  the rest of the reply tells them nothing of its other services, or how many there are, is only
  tested.
- They can't answer a call. Every other route but /healthz is for managers only (src/main.stet).

These cover working out a reply, and not sending it.

**Only checked on every change**
- The limits on players and rates, and that the caller's token hasn't just been revoked.
- That a programme's remaining services don't overlap each other, whenever its routes use them.

**Only tested**
- That each handler passes on its real caller, inputs and time, and sends the value that it gets.
  That includes running the rotation when seats are added.
- That a reply shows a service's details as they're stored, and that a player's list does so for
  each call, including whether it's been accepted.
- That a list leaves nothing out, its order, and its pages and cursors. For a substitute, these are
  compared byte for byte with and without other people's bookings, answers and fees, at a shared
  service and at another, and with and without a call of their own that they haven't accepted.
  Nothing checks how long a reply takes.
- That a list refuses a query name that it doesn't take, and has only the calls of the player that a
  manager asked about.
- Which refusal a reinstatement gets, and that `lacks` is in order and has nothing twice.
- Making a programme, and that it goes with its last service. That its seats are added and removed
  at just the remaining services, under one number, and never at one alone. That it lists all that
  the caller may see, in order. Which refusal its routes give.
- That an edit keeps the fields that it leaves out, that its fields are checked as a new service's
  are, and which refusal it gets.
- How times are read and shown, and which day and week a service falls in. The proofs about
  overlaps, caps and dates rely on that.
- That capitals and common look-alikes are refused in an instrument or a section, and that older
  rows are read in the usual spelling. The proofs take two spellings for two instruments. Some
  look-alikes get through (see above), and nothing catches a typo or a synonym.
- That a booking stays when its player's cap is lowered, or they lose an instrument.
- That the rotation fills as many of the empty seats as any arrangement could, and as many
  doubling seats as any way of seating the same members could.
- That a cancellation or a removed seat gives turns back, the phone list, and that equal ranks and
  the payroll go by name.
- Sign-in, requests at the same time, crashes and disk failures, and the limits above
  (test/largest.py, and slow/largest_move.sh by hand). That includes a programme's booking, or a
  service's move, being saved whole or not at all.
