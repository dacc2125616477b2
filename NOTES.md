# Notes

## Open questions for the owner
- **Should the orchestra have one time zone?** Here a week begins on Monday at 00:00 by the UTC
  offset that each service's start is written in, and a service counts in the week in which it
  starts. So a Sunday evening in Los Angeles that's written in UTC counts in the next week, and a
  player with a cap of 1 can be called twice on that Sunday. Its fee is dated Monday too. A setting
  for the zone would prevent that, but would use home time on tour.
- **May a manager undo a member's decline?** Here nobody can. So a decline that's recorded by
  mistake after a concert takes away the fee for good, and a member who declines but then plays
  can't be paid it. A manager could be allowed to book them again while the seat is empty.
- **Should a player's upcoming calls go when they lose an instrument, or their cap is lowered?**
  Here the calls stay, can still be accepted, and aren't marked on the roster. A manager has to
  decline each one.
- **How does a player leave?** Here nobody can be removed, and the rotation still calls a member
  whose token is revoked. Setting their cap to 0 stops that, but they still count toward the 2,000.
- **May players who were already called be moved, to fill another seat?** Here they aren't. So if
  the only piccolo player is called for a plain flute seat, a piccolo seat that's entered later is
  reported empty, even if another flautist is free.
- **May a substitute see their chair's number?** Here they do, since it says where to sit. But it
  counts the players ahead of them in their section, so they can tell when one of those is booked,
  or drops out and isn't replaced, though not who. Their seat's number also says how many seats were
  entered before it. If rule 6 forbids that, leave both numbers out of a substitute's replies.
- **What does someone earn who doubles on two instruments?** The spec says that the fee is paid once
  per service, so they get one fee, at the highest of those instruments' rates.
- **Is it doubling to play only a second instrument,** such as a flautist on piccolo all evening?
  Here it isn't. A seat earns the fee only if it lists `doubles` beside its `instrument`.
- **Where does a substitute sit?** Behind every member of the section, whatever their rank.

## Rules that must always hold
1. Nobody is booked for two services at the same time, or given a booking past their weekly cap.
2. Nobody is given a seat that they can't play, and no seat is given to two people.
3. Each run of the rotation offers all of a service's empty seats, and each decline before the
   service begins offers the seat that was given up. At that moment, nobody loses their turn to
   someone behind them, and an offered seat is left empty only if nobody who's left fits it. A seat
   that someone comes to fit later, as when another service is canceled, stays empty until the
   rotation is run again.
4. Each section sits in its ranked order.
5. Whoever doubles is paid the fee exactly once per service, and nobody else is paid it.
6. A substitute sees only the engagements that they've accepted, whatever identifier they guess.
7. Only a manager changes players, rates or the schedule, and a member answers only their own calls.

## Other rules
- A service has to start in the future, and lasts 24 hours at most.
- Instruments and sections are named in lower case, and any other spelling is refused. So is a
  look-alike: a separate accent, a curly apostrophe, a long dash, a ligature, a hidden character, or
  anything but one plain space between words.
- A look-alike in an older player, seat or call is read in its usual spelling. An older rate under
  one is still listed, but no seat uses it, so set that rate again.
- A seat's doubling fee is fixed when the seat is entered. A later change of rates doesn't alter it,
  and a seat is refused if one of its doubles has no rate.
- The next in turn is whoever was called longest ago, in the order that calls were made and not that
  of the services. New members go first, by rank. Someone who's skipped keeps their place.
- An unanswered call holds its seat, and counts toward the cap.
- Chairs follow the players' present ranks, even on a past roster. Equal ranks sit by name.
- Declining uses up a turn, and for a member is final for that service. The seat goes at once to the
  next member who fits it. A substitute who backs out stays on the phone list, and can be booked
  again.
- A member may answer, or decline what they'd accepted, until the service begins. A manager may
  record an answer for anyone at any time, except to accept a call that was declined.
- A substitute may fill a seat in any section if they play its instruments, and has a weekly cap
  too. Their answers go through a manager. On a roster they see only their own chair.
- A seat has a phone list even while it's taken, though nobody can be booked until it's empty.
- A fee is owed once an accepted service has begun. The service reports what's owed for a range of
  dates, in one currency with two decimal places, and doesn't record payments.
- Services, calls and a player's fees are listed in order of time. `from` and `to` go by the date
  that each service's start is written with.
- The payroll goes by name, and leaves out whoever is owed no fee. The order of names ignores
  capitals and accents.
- Canceling a service deletes its calls, and removing a seat deletes its holder's, but not that of
  someone who declined it. Each player's place then goes by their latest call that's left, so they
  get their turn back unless they've been called since.
- Once a service has begun it can't be canceled, its seats are fixed, and the rotation calls nobody
  to it.
- Seats with doubles are offered first, so that those left for substitutes tend to be plain ones.
