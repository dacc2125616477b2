# Orchestra service call rota

This is an HTTP service that shares out an orchestra's work among its players. Each rehearsal or
concert is a *service*, and to *call* a player is to book them for one. A manager enters the seats
that a service needs, and the *rotation* calls the members of each section in turn, so long as they
are free and under their weekly cap. Members accept or decline, and the manager phones substitutes
for any seats that are left. A player who *doubles*, by playing an extra instrument, earns a fee. A
concert and its rehearsals can be booked as one *programme*, so that the same players are at all of
them.

NOTES.md lists the rules that must always hold, and the finer rules that this page leaves out.

## Filling your first concert

Build the server, and start it with a name and a token for each manager.

    stet build
    MANAGER_TOKENS=maria:change-this-long-random-token tmp/main

`MANAGER_TOKENS` is a comma-separated list of `name:token` pairs. The server listens on `HOST` and
`PORT` (127.0.0.1:8080), and keeps its data in the folder `DATA` (data/). Run the rest in another
shell. It needs curl and Python.

    api() { curl -sS -H "Authorization: Bearer ${TOKEN:-change-this-long-random-token}" "127.0.0.1:8080$@"; }
    field() { python3 -c "import json, sys; print(json.load(sys.stdin)['$1'])"; }

    # Add two members and a substitute, and set the fee for doubling on the piccolo.
    ann=$(api /players --json '{"name": "Ann", "role": "member", "section": "flutes", "rank": 1,
      "instruments": ["flute"], "weekly_cap": 8}' | field id)
    bea=$(api /players --json '{"name": "Bea", "role": "member", "section": "flutes", "rank": 2,
      "instruments": ["flute", "piccolo"], "weekly_cap": 8}' | field id)
    sam=$(api /players --json '{"name": "Sam", "role": "substitute", "section": "flutes", "rank": 1,
      "instruments": ["flute"], "weekly_cap": 8, "phone": "555 0100"}' | field id)
    api /rates --json '{"instrument": "piccolo", "rate": 35.50}' > /dev/null

    # Schedule a concert, and ask for three flutes, one of whom doubles.
    concert=$(api /services --json '{"title": "Brahms 2", "kind": "concert", "venue": "Town Hall",
      "starts": "2035-03-05T19:30:00+01:00", "ends": "2035-03-05T22:00:00+01:00"}' | field id)
    api /services/$concert/seats --json '{"needs": [
      {"section": "flutes", "instrument": "flute", "count": 2},
      {"section": "flutes", "instrument": "flute", "doubles": ["piccolo"]}]}'

The reply is the concert's roster. It's shown here with line breaks, and without the players' random
ids.

    {"sections": [{"section": "flutes", "chairs": [
       {"chair": 1, "player": "…", "name": "Ann", "role": "member", "rank": 1, "status": "called",
        "seat": 1, "section": "flutes", "instrument": "flute", "doubles": [],
        "doubling_fee": 0.00, "lacks": []},
       {"chair": 2, "player": "…", "name": "Bea", "role": "member", "rank": 2, "status": "called",
        "seat": 3, "section": "flutes", "instrument": "flute", "doubles": ["piccolo"],
        "doubling_fee": 35.50, "lacks": []}]}],
     "empty_seats": [
       {"seat": 2, "section": "flutes", "instrument": "flute", "doubles": [], "doubling_fee": 0.00}]}

A `seat` number says what's played, and a `chair` number says where its player sits. Ann and Bea
have both been called, and Bea has the piccolo seat because only she can play it. No member is left
for seat 2. Now Ann accepts with her own token, and the manager records that Sam said yes on the
phone.

    anns_token=$(api /players/$ann/token -X POST | field token)
    TOKEN=$anns_token api /services/$concert/calls/$ann/accept -X POST
    api /services/$concert/seats/2/substitute --json "{\"player\": \"$sam\"}"

The roster now has Sam in chair 3, and no empty seat. He and Ann are `accepted`, and Bea is still
`called`.

## Routes

| Route | Who | What it does |
|-|-|-|
| `POST /players`, `GET /players`, `PATCH /players/:id` | Managers | Adds, lists and changes players |
| `POST /players/:id/token`, `DELETE /players/:id/token` | Managers | Issues a token in place of the last one, or revokes it |
| `GET /me`, `GET /players/:id` | That player, and managers by id | A player's details. A manager isn't a player, so `/me` gives them 404 |
| `POST /rates`, `GET /rates` | Managers | Sets and lists each instrument's doubling rate |
| `POST /services`, `DELETE /services/:id` | Managers | Schedules or cancels a `rehearsal` or a `concert` |
| `PATCH /services/:id` | Managers | Changes any of its `title`, `kind`, `venue`, `starts` and `ends`, until it begins |
| `GET /services`, `GET /services/:id`, `GET /services/:id/roster` | Everyone, but a substitute only for what they've accepted | The schedule, and who sits where |
| `POST /services/:id/seats` | Managers | Adds `needs`, each with an optional `count` and `doubles`, and fills the empty seats by rotation |
| `DELETE /services/:id/seats/:seat` | Managers | Removes a seat and its call |
| `POST /services/:id/rotation` | Managers | Tries the rotation again for the empty seats |
| `GET /services/:id/seats/:seat/substitutes` | Managers | Who could take the seat, in the order to phone them |
| `POST /services/:id/seats/:seat/substitute` | Managers | Records a substitute's acceptance |
| `POST /services/:id/seats/:seat/reinstate` | Managers | Books a member who has declined the service into an empty seat, as accepted. Once it has begun, it also takes a member who wasn't called. Send their id as `player` |
| `GET /players/:id/calls` | That player, and managers | A player's calls |
| `POST /services/:id/calls/:player/accept`, `…/decline` | That member, and managers | Answers a call |
| `POST /programmes` | Managers | Makes a programme from a `title` and the ids of 2 to 12 `services` that have never had seats |
| `GET /programmes/:id` | Everyone, but a substitute only for what they've accepted | Its services in order of time, each with its `roster` |
| `POST /programmes/:id/seats`, `DELETE /programmes/:id/seats/:seat` | Managers | Adds `needs` to each remaining service and runs the rotation, or removes a seat from them |
| `POST /programmes/:id/rotation` | Managers | Offers each seat's whole gap to one member |
| `GET /programmes/:id/seats/:seat/substitutes`, `POST …/substitute` | Managers | Who could take the seat's whole gap, and books one of them for it |
| `POST /programmes/:id/calls/:player/accept`, `…/decline` | That member, and managers | Answers all of the player's remaining calls |
| `GET /players/:id/fees` | That player, and managers | The doubling fees that a player has earned |
| `GET /fees` | Managers | Each player's total, and in `unanswered`, what would be owed for doubling calls that were never answered |
| `GET /healthz` | Anyone | Whether the server is up |

### Players
A call is a *booking* until it's declined, so an unanswered call holds its seat and counts toward
the player's cap.

If you lower a player's cap or take away an instrument, their calls stay, and can still be accepted.
Each chair, and each of a player's calls, has `lacks`, which lists the seat's instruments that the
player doesn't play now.

Nobody is ever removed. When a player leaves, set their `weekly_cap` to 0, revoke their token, and
decline each of their upcoming calls. They stay on the list of players, with their past calls and
fees.

### Spelling instruments and sections
Each instrument and section has one spelling, so a look-alike gets 400. A name has to be in lower
case and in Unicode's NFKC form, which rules out separate accents, ligatures and full-width letters.
`º`, `ª` and five ordinary letters of Armenian, Thai and Lao are let off that. Its apostrophes,
quotes, hyphens and slashes have to be ASCII's, and it can have no hidden characters, and just one
plain space between words.

**The rule can't catch everything.** It accepts a letter or a mark from another script, such as a
Cyrillic `о` in `oboe`, and a rare symbol that only resembles punctuation. It also takes `flûte` and
`flute`, or `e♭` and `e-flat`, for different instruments, and nothing catches a typo or a synonym.

### Scheduling and moving services
Write each service's times with the hall's own UTC offset, since that decides its day and its week.
**Writing a hall's time in UTC can move it into another week.** A Sunday evening in Los Angeles is
Monday in UTC, so it would count toward the next week's cap, and its fee would be dated Monday.

Editing a service keeps its id, its seats, its programme and everyone's answers, fees and turns, and
doesn't run the rotation anywhere. What you leave out stays as it is, so to move a service, send
both `starts` and `ends`. A move gets 409 `overlap` if it would overlap another service in its
programme, even one that has begun. It gets `busy` or `at_weekly_cap` if someone who's booked has no
room at the new time, and the message names their seat. Decline one of their calls, or raise their
cap, and try again.

### Programmes
Make a programme before you enter any seats for its services. Each of them then has a `programme`
field, which other services don't. A programme's routes act on the *remaining* services, which are
those that haven't begun, and a seat's *gap* is those of them at which it's empty. A gap that nobody
can take whole stays empty. To split it, or to let someone miss one rehearsal, use that service's
own routes, which act on it alone. Each write to a programme, except an answer, replies as its `GET`
does. A programme is deleted when its last service is canceled.

### Doubling and fees
Of the members who are called together, a doubling seat goes to whoever has waited longest for one.
**Shares can be uneven when the same players fill several doubling seats at every service.** If
three flutes play 120 services that each have two piccolo seats and a plain one, they get 120, 60
and 60 piccolo seats.

A fee is earned when a service begins, by a player who has accepted a doubling seat there. Several
doubles earn one fee, at the highest of their rates. A statement that's read just at that moment may
not yet reflect a change that's still being saved, such as a move or a decline that was sent a
moment before the start.

### Lists
The lists of services, calls and fees are in order of time, and take
`?from=2035-03-01&to=2035-03-31`. Services and calls come in pages of up to `limit`, which can be 1
to 200 and is otherwise 50, so pass a reply's `next` as `cursor`. A damaged cursor gives the first
page, so stop when a reply has no `next`. Those lists refuse any other name in the query with 400
`unknown_name`, and put the name in `field`.

### Refusals, retries and limits
A refusal looks like `{"error": "busy", "message": "…"}`.

A write can be retried safely for a day under the same `Idempotency-Key` header, though a new token
is only ever sent once. Nor is a reply of over 1 MiB kept, as for a very large programme, so its
retry gets 409 `already_done`.

There can be 2,000 players, 1,000 rates, and 300 seats at a service. A request's body can be 64 KiB.

## What's proved, and what's only tested

A proof covers every possible case, and a test covers only those that it tries. `stet prove` checks
the proofs, and `stet test --scripts` runs the tests. The numbers here are those of the rules in
NOTES.md.

**1. Nobody is booked twice at once, or past their cap.** This is proved of every route, including
any that's added later. A booking that's moved is held to the cap only if it goes to another week.
That a booking stays when a cap is lowered is only tested.

**2. Nobody gets a seat that they can't play, or that someone else has.** This is proved of every
route too. That a booking stays when its player loses an instrument is only tested. It's proved that
`lacks` then names just the missing instruments, and tested that it has each once and in order.

**3. The work goes round in turn.** It's proved that the rotation offers every empty seat, and that
a decline before the start offers just what was given up. Only members of the section are called,
if they play the seat's instruments, are free and under their cap, and have no call there yet. Each
gets one seat at most, and no other call changes. If such a member is left out, every offered seat
that they fit has gone to someone who isn't behind them in the queue. The queue starts with whoever
was called longest ago, a tie goes by rank, and whoever is called goes to the back.

It's also proved that sharing out the doubling seats changes neither who is called nor their turns,
and that no swap of a doubling seat and a plain one would be fairer. That the rotation fills as many
seats as any arrangement could, and as many doubling seats as any way of seating the same members
could, is only tested. So is giving turns back when a service is canceled or a seat is removed.

**4. Each section sits in ranked order.** This is proved, with members ahead of substitutes. A
roster has each booked player once, in their seat's section, with their present details and answer,
and its empty seats are just those that nobody holds. That equal ranks sit by name is only tested.

**5. Doubling is paid exactly once.** It's proved that a player's statement has one fee for each
doubling seat at which they've earned one in those dates, and nothing else. The payroll has one line
for each player who's owed a fee, with their statement's total, and adds those up. Its `unanswered`
has such a line for the unanswered doubling calls at services that have begun. That these lists
leave out everyone else, and go by name, is only tested. It's also proved that every booking has its
seat's instruments and fee, and that a fee is worked out as the highest of the doubles' rates. That
a new seat is stored with that fee, from the rates of the moment, is only tested.

**6. A substitute sees only what they've accepted.** It's proved that whether they're refused, and
in what words, depends only on their own details and the engagements that they've accepted. So does
the whole reply about a player or a service. Each item in their lists of services, calls and fees,
and each service that a programme shows them, comes from one of those engagements, and a programme
shows none twice. A roster shows only their own chair, though its number depends on who sits ahead
of them. Every other route but /healthz is closed to them.

Those proofs cover working out a reply, and not sending it. That the rest of a programme's reply
tells them nothing of its other services is only tested. So are their lists' order, pages and
cursors, which are compared byte for byte with and without other people's bookings, answers and
fees, and with and without a call of their own that they haven't accepted. Nothing checks how long a
reply takes.

**7. Only a manager changes players, rates or the schedule.** This is proved of every route, and
includes tokens, seats and programmes. A substitute changes no call. A member can only accept or
decline their own, before its service begins, and whoever is called in their place starts out
unanswered.

**8. A programme is booked whole.** It's proved that a member is called to all of one seat's gap,
with one turn, or to none of it, and that rule 3 holds for gaps. A substitute also gets the whole
gap, as accepted, and no other call changes. Answering a programme answers just that player's
bookings at its remaining services. That those services don't overlap is checked each time that the
programme's routes use them. Making and deleting a programme are only tested. So is that it lists
all that the caller may see, in order, and that its seats are added and removed at just the
remaining services, under one number, and never at one alone.

**9. An edit takes effect everywhere, or not at all.** It's proved of every route that each call has
its service's time, even a declined one. An edit with valid fields succeeds just when the old and
new starts are both in the future, and its programme and its players have room for any move. It then
changes nothing but the service's details, and its own and its calls' time, and a refused edit
changes nothing at all. That an edit keeps the fields that it leaves out, and checks the others as a
new service's are, is only tested. So is that replies show a service's details, and a player's calls
and answers, as they're stored.

**10. What's been played stays on record.** It's proved of every route that a service that has begun
keeps its time and details, and that neither it nor any of its bookings is deleted. A call that has
earned a fee stays just as it is, unless a manager's request makes it a declined one. The proof
can't tell one of a manager's requests from another, so it's only tested that just the route for
declining does that. That the service's seats are fixed too is also only tested.

**Some things are always allowed.** It's proved that until a service begins, its rotation can be
run, and a member can answer their own booking. An empty seat can be given to any qualified
substitute who is free and under their cap, and they then have it as accepted. That this is always
allowed for a programme's gap is only tested, and so is that booking a substitute for one service
changes no other call. Reinstating is proved to succeed just when NOTES.md says that it may, and to
change only that member's call and, if they step in, their turn.

### Where the proofs stop
- They're about requests that finish, so they don't rule out one that ends in a 500. They take the
  store's word for how its tables and indexes behave.
- What they say of all of the stored data assumes that it began empty. Each change is also checked
  against the rules for bookings and access before it's saved, but nothing checks older rows.
- They rely on sign-in to say who is calling, and whether they're a manager. That's only tested. So
  is that each route passes on its real caller, inputs and time, runs the rotation when seats are
  added, and sends the answer that it gets.
- They rely on how times are read and shown, and on which day and week a service falls in. Those are
  only tested.
- They take two spellings for two instruments. Refusing capitals and look-alikes, and reading older
  rows in the usual spelling, are only tested.
- The limits on players and rates, and that the caller's token hasn't just been revoked, are checked
  on every change, and aren't proved.
- The phone list is only tested. So is which refusal a reinstatement, an edit or a programme's route
  gets, and that a list leaves nothing out, is in order, pages correctly, refuses an unknown query
  name, and has only the calls of the player that a manager asked about.
- Requests at the same time, crashes and disk failures are only tested. That includes saving a
  programme's booking, or a move, whole or not at all. test/largest.py runs the server at its
  limits, and slow/largest_move.sh, which is run by hand, adds the largest move.
