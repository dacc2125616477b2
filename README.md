# Orchestra service call rota

An HTTP service for calling an orchestra's players to rehearsals and concerts. A manager enters the
instruments needed and gets a roster that rotates the work through each section. Members accept or
decline, substitutes fill the seats that are left, and doubling earns a fee. NOTES.md has the
choices that were made where the spec is silent.

## Running it

    stet build
    MANAGER_TOKENS=maria:change-this-long-random-token tmp/main

`MANAGER_TOKENS` is a comma-separated list of `name:token` pairs. The server listens on `HOST` and
`PORT` (127.0.0.1:8080), and keeps its data in the folder `DATA` (data/). In another shell:

    api() { curl -sS -H "Authorization: Bearer ${TOKEN:-change-this-long-random-token}" "127.0.0.1:8080$@"; }
    field() { python3 -c "import json, sys; print(json.load(sys.stdin)['$1'])"; }

    ann=$(api /players --json '{"name": "Ann", "role": "member", "section": "flutes", "rank": 1,
      "instruments": ["flute", "piccolo"], "weekly_cap": 8}' | field id)
    sam=$(api /players --json '{"name": "Sam", "role": "substitute", "section": "flutes", "rank": 1,
      "instruments": ["flute"], "weekly_cap": 8, "phone": "555 0100"}' | field id)
    api /rates --json '{"instrument": "piccolo", "rate": 35.50}'
    concert=$(api /services --json '{"title": "Brahms 2", "kind": "concert", "venue": "Town Hall",
      "starts": "2035-03-05T19:30:00+01:00", "ends": "2035-03-05T22:00:00+01:00"}' | field id)

    # Ann is called for the piccolo seat, and seat 1 is reported empty.
    api /services/$concert/seats --json '{"needs": [{"section": "flutes", "instrument": "flute"},
      {"section": "flutes", "instrument": "flute", "doubles": ["piccolo"]}]}'

    # Ann accepts with her own token, and the manager records that Sam said yes on the phone.
    anns_token=$(api /players/$ann/token -X POST | field token)
    TOKEN=$anns_token api /services/$concert/calls/$ann/accept -X POST
    api /services/$concert/seats/1/substitute --json "{\"player\": \"$sam\"}"

## Routes

| Route | Who | What it does |
|-|-|-|
| `POST /players`, `GET /players`, `PATCH /players/:id` | Managers | Adds, lists and changes players |
| `POST /players/:id/token`, `DELETE /players/:id/token` | Managers | Issues a token in place of the last one, or revokes it |
| `GET /me`, `GET /players/:id` | That player, and managers by id | A player's details |
| `POST /rates`, `GET /rates` | Managers | Sets and lists each instrument's doubling rate |
| `POST /services`, `DELETE /services/:id` | Managers | Schedules or cancels a `rehearsal` or a `concert` |
| `GET /services`, `GET /services/:id`, `GET /services/:id/roster` | Everyone, but a substitute only for what they've accepted | The schedule, and who sits where |
| `POST /services/:id/seats` | Managers | Adds `needs`, each with an optional `count` and `doubles`, and fills the empty seats by rotation |
| `DELETE /services/:id/seats/:seat` | Managers | Removes a seat and its call |
| `POST /services/:id/rotation` | Managers | Tries the rotation again for the empty seats |
| `GET /services/:id/seats/:seat/substitutes` | Managers | Who could take the seat, in the order to phone them |
| `POST /services/:id/seats/:seat/substitute` | Managers | Records a substitute's acceptance |
| `GET /players/:id/calls` | That player, and managers | A player's calls |
| `POST /services/:id/calls/:player/accept`, `…/decline` | That member, and managers | Answers a call |
| `GET /players/:id/fees` | That player, and managers | The doubling fees that a player has earned |
| `GET /fees` | Managers | Each player's total |
| `GET /healthz` | Anyone | Whether the server is up |

On a roster, a `seat` number says what's played, and a `chair` number says where its player sits.
The lists of services, calls and fees take `?from=2035-03-01&to=2035-03-31`. Services and calls come
in pages of up to `limit`, so pass a reply's `next` as `cursor`. A write can be retried safely under
the same `Idempotency-Key` header. A refusal looks like `{"error": "busy", "message": "…"}`.

There can be 2,000 players, 1,000 rates, and 300 seats at a service. A request's body can be 64 KiB.

## How the rules are checked

**Proved**
- Given the players, their bookings and their last turns, the rotation chooses only members of the
  section who play the seat's instruments, are free, and are under their cap. If it leaves such a
  member out, then no seat that they fit is empty, or went to someone who was called more recently.
- Each section on a roster is in ranked order, with members ahead of substitutes.
- A seat's fee is the highest of its doubles' rates. Given a player's calls, their statement has
  that fee exactly once for each accepted doubling seat whose service has begun, and nothing else.
- The lookups behind a service, a roster and the lists of services and calls give a substitute
  only what they've accepted. Those behind a player's details and fees answer only that player or
  a manager.

**Checked on every change, before it's saved** (src/rules.stet)
- No new booking overlaps another of the player's, passes their cap, asks for an instrument that
  they don't play, or is for a seat that's taken.
- Only a manager changes players, rates or the schedule, and a member answers only their own calls.

**Only tested**
- Finding a player's bookings, last turn and calls in the store, and saving the rotation's choices.
  These are compared with a plain model, through declines and cancellations.
- That the rotation fills as many of the empty seats as any arrangement could.
- That a roster lists everyone who's booked with their true rank, and every empty seat.
- Days and weeks, sign-in, the payroll's totals, and that each route uses the right lookup.
- Requests at the same time, crashes and disk failures, and the limits above (test/largest.py).
