# Notes

## Rules that must always hold
1. Nobody is booked for two services at the same time, or given a booking past their weekly cap.
2. Nobody is given a seat that they can't play, and no seat is given to two people.
3. Each run of the rotation offers all of the empty seats, and each decline before the service
   begins offers the seat that was given up. In a programme, what's offered is a seat's gap. At that
   moment, nobody loses their turn to someone behind them, and an offered seat is left empty only if
   nobody who's left fits it. Sharing out the doubling seats never changes whom a run calls, or
   anyone's turn.
4. Each section sits in its ranked order.
5. Whoever doubles is paid the fee exactly once per service, for the seat that they end up in, and
   nobody else is paid it.
6. A substitute sees only the engagements that they've accepted, whatever identifier they guess. A
   programme shows them no other service, nor how many there are.
7. Only a manager changes players, rates or the schedule, and a member answers only their own calls.
8. Booking through a programme gives a player all of the services that were offered, in one seat, or
   none of them, even if the server stops midway.
9. A service has the same time and details wherever it's shown, even if the server stops midway
   through an edit, and a refused edit changes nothing.
10. No edit alters a service that has begun, and nothing alters or takes away an earned fee but a
    decline that a manager records.

## Other rules

### Services
- A service has to start in the future, and lasts 24 hours at most.
- A service's day and week are those of its start, and a week begins on Monday at 00:00.
- Once a service has begun, the rotation calls nobody to it.
- An edit is refused for the first of these that applies: 404, `begun`, a new service's 400s,
  `overlap`, `busy`, `at_weekly_cap`.
- A new offset alone can move a service to another week. A lowered cap doesn't stop a move within
  the week, and a lost instrument stops none.

### Turns
- Turns go by the order in which calls were made, and not that of the services. New members go
  first, and someone who's skipped keeps their place.
- Players who've been called aren't moved to fill another seat. So if the only piccolo player has a
  plain flute seat, a piccolo seat that's entered later is reported empty.
- A seat that someone comes to fit later, as when another service is canceled, stays empty until the
  rotation is run again.
- Canceling a service deletes its calls, and removing a seat deletes its holder's, but not that of
  someone who declined it. Each player's place then goes by their latest call that's left, so they
  get their turn back unless they've been called since.
- The wait for a doubling seat goes by a player's latest doubling call. Someone who has had none
  comes first, and a tie goes to whoever was next in turn. A declined call counts, a deleted one
  doesn't, and a reinstated one goes by the seat that it has now. Those of one run are in the order
  of its queue, and a programme's gap counts as one seat.

### Answers and reinstating
- A member may answer, or decline what they'd accepted, until the service begins. A manager may
  record an answer for anyone at any time, except to accept a call that was declined.
- Declining uses up a turn, and the rotation doesn't call that member to that service again.
- A manager may reinstate a member in any empty seat of a service that they've declined, before or
  after it begins, and that uses no turn. Once it has begun, a member who has no call there may step
  in the same way, which does use one. Either way they have one accepted call, with that seat's
  instruments and fee. Any decline is forgotten, so if that seat is removed, the rotation may call
  them afresh. It's refused for the first of these that applies: `seat_taken`, `not_declined` (for a
  substitute, by their present role, or any member but those above), `unqualified` (by section or by
  instrument), `busy`, `at_weekly_cap`.

### Substitutes
- A substitute may fill a seat in any section if they play its instruments. Their answers go through
  a manager. One who backs out stays on the phone list, and can be booked again.
- A seat's phone list has its own section first, and then goes by rank. A service's seat has one
  even while it's taken, though nobody can be booked until it's empty.
- A substitute sees their own chair and seat numbers, though those tell how many players sit ahead
  of them, and how many seats were entered before theirs.

### Rosters
- Chairs and `lacks` follow the players' present details, even for a past or declined call. `lacks`
  has the main instrument first, and then the doubles in the seat's order.
- The order of names, on a roster or the payroll, ignores capitals and accents.

### Fees
- A seat's doubling fee is fixed when the seat is entered, and a seat is refused if one of its
  doubles has no rate.
- Playing only a second instrument isn't doubling, so a seat earns the fee only if it lists
  `doubles` beside its `instrument`.
- Fees are in one currency, with two decimal places. The service doesn't record payments.
- The fees in the payroll's `unanswered` aren't owed until a manager records the acceptance, so
  they aren't in its total or in any statement.
- An older rate under a look-alike spelling is still listed, but no seat uses it, so set that rate
  again.

### Programmes
- A programme's services have to be different. It's refused for the first of these that applies to
  any of them: `begun`, `in_programme`, `has_seats` (even one that's been removed), `overlap`.
- With no remaining services, its routes give `begun`, even to a manager who's recording an answer.
- Adding or removing a seat at just one of its services gives `in_programme`, or `begun` once that
  has begun.
- To be called to a gap, a member needs to have no call at any of its services, even a declined one,
  be free for them all, and stay within their cap in each week with all of them counted.
- A run gives a member one seat at most, even if two gaps share no service. They get its turn back
  only when all of that run's calls are gone.
- Accepting a programme leaves the declined calls alone, and gives `declined` if they all are.
  Declining again changes nothing.
- Declining a programme offers each seat for just the services at which it was given up, even if its
  gap is larger. Several seats that are given up together are offered in one run.
- A substitute is refused as for one service, and `busy` at any of the gap's services comes ahead of
  `at_weekly_cap` at any. With no gap, the phone list gives `seat_taken` too.
- Canceling a service takes it out of its programme, which may then have just one.
