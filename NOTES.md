# Notes

## Rules that must always hold
1. Nobody is booked for two services at the same time, or given a booking past their weekly cap.
   That includes a member who's reinstated or steps in, anyone who's booked through a programme, and
   anyone whose service is moved.
2. Nobody is given a seat that they can't play, and no seat is given to two people, even when
   someone is reinstated or steps in.
3. Each run of the rotation offers all of a service's empty seats, and each decline before the
   service begins offers the seat that was given up. At that moment, nobody loses their turn to
   someone behind them, and an offered seat is left empty only if nobody who's left fits it. A seat
   that someone comes to fit later, as when another service is canceled, stays empty until the
   rotation is run again. A programme's rotation and declines do the same with each seat's whole
   gap.
4. Each section sits in its ranked order.
5. Whoever doubles is paid the fee exactly once per service, and nobody else is paid it. However
   often someone steps in, declines or is booked again, they're paid once at most, for the seat that
   they end up in.
6. A substitute sees only the engagements that they've accepted, whatever identifier they guess. A
   programme shows them no other service, nor how many there are.
7. Only a manager changes players, rates or the schedule, and a member answers only their own calls.
8. Booking through a programme gives a player all of the services that were offered, in one seat, or
   none of them, even if the server stops midway.
9. A service has the same time and details wherever it's shown, even if the server stops midway
   through an edit.
10. A refused edit changes nothing, and no edit alters a service that has begun, or a fee that's
    been earned.
11. Sharing out the doubling seats never changes whom a run calls, or anyone's turn.
12. Nothing takes away an earned fee but a decline that a manager records, not even revoking the
    player's token.

## Other rules
- A service has to start in the future, and lasts 24 hours at most.
- A week begins on Monday at 00:00 by the UTC offset that a service's start is written in, since
  orchestras tour. A service counts in the week in which it starts.
- Instruments and sections are named in lower case, and any other spelling is refused. So is a
  look-alike, by the rule in README.md.
- A look-alike in an older player, seat or call is read in its usual spelling. An older rate under
  one is still listed, but no seat uses it, so set that rate again.
- A seat's doubling fee is fixed when the seat is entered. A later change of rates doesn't alter it,
  and a seat is refused if one of its doubles has no rate.
- Two doubles earn one fee, at the higher rate. Playing only a second instrument isn't doubling, so
  a seat earns the fee only if it lists `doubles` beside its `instrument`.
- The next in turn is whoever was called longest ago, in the order that calls were made and not that
  of the services. New members go first, by rank. Someone who's skipped keeps their place.
- An unanswered call holds its seat, and counts toward the cap.
- Players who've been called aren't moved to fill another seat. So if the only piccolo player has a
  plain flute seat, a piccolo seat that's entered later is reported empty.
- A player's calls stay, and can still be accepted, when their cap is lowered or they lose an
  instrument.
- Each chair, and each item in a player's calls, has `lacks`: the seat's instruments that the player
  doesn't play now, each once, with the main one first and then the doubles in the seat's order. It
  follows their present details, even for a past or declined call, and changes no call, answer or
  fee.
- Nobody is removed. A player leaves by a cap of 0, a revoked token, and a decline of each upcoming
  call.
- Chairs follow the players' present ranks, even on a past roster. Equal ranks sit by name.
  Substitutes sit behind every member of the section.
- Declining uses up a turn, and the rotation doesn't call that member to that service again. The
  seat goes at once to the next member who fits it. A substitute who backs out stays on the phone
  list, and can be booked again.
- A manager may reinstate a member who has declined a service, in any of its empty seats, before or
  after it begins. Their one call becomes an accepted one, with that seat's instruments and fee, and
  their place in the rotation stays as it is. The player's role at that moment is what counts.
- Once a service has begun, reinstating also takes a member who has no call there. They step in with
  an accepted call and that seat's fee, and it uses a turn.
- A reinstatement is refused for the first of these that applies: `seat_taken`, `not_declined`,
  `unqualified` (by section or by instrument), `busy`, `at_weekly_cap`. `not_declined` covers a
  substitute, a member who's booked there already, and before the start, one who has no call there.
- A reinstated call is a booking like any other, and its decline is forgotten. So it may be declined
  again, and if its seat is removed, the call goes and the rotation may call that member afresh.
- A member may answer, or decline what they'd accepted, until the service begins. A manager may
  record an answer for anyone at any time, except to accept a call that was declined.
- A substitute may fill a seat in any section if they play its instruments, and has a weekly cap
  too. Their answers go through a manager. On a roster they see only their own chair.
- A substitute sees their own chair and seat numbers, though those tell how many players sit ahead
  of them, and how many seats were entered before theirs.
- A seat has a phone list even while it's taken, though nobody can be booked until it's empty.
- A fee is owed once an accepted service has begun. The service reports what's owed for a range of
  dates, in one currency with two decimal places, and doesn't record payments.
- Services, calls and a player's fees are listed in order of time. `from` and `to` go by the date
  that each service's start is written with.
- The payroll goes by name, and leaves out whoever is owed no fee. The order of names ignores
  capitals and accents.
- The payroll's `unanswered` lists, in the same way, the doubling calls that are still unanswered at
  services that have begun. They aren't owed until a manager records the acceptance, so they're in
  no total or statement.
- Canceling a service deletes its calls, and removing a seat deletes its holder's, but not that of
  someone who declined it. Each player's place then goes by their latest call that's left, so they
  get their turn back unless they've been called since.
- Once a service has begun it can't be edited or canceled, its seats are fixed, and the rotation
  calls nobody to it.
- A run fills as many doubling seats as any way of seating all of the same members could, so that
  those left for substitutes tend to be plain ones.
- If two members whom one run calls could swap a doubling seat and a plain one, the doubling seat
  goes to whoever's latest doubling call was made longer ago. Someone who has had none comes first,
  and a tie goes to whoever was next in turn. In a programme, a gap counts as one seat.
- Doubling calls count as they do for turns. So declined ones do, deleted ones don't, and those of
  one run are in the order of its queue. A reinstated call goes by the seat that it has now.

### Editing a service
- An edit keeps the service's id, seats and programme, and each call's seat, answer, fee and turn.
  Every call takes the new time, even a declined one. It doesn't run the rotation, here or at the
  services that its players are now free for.
- It's refused for the first of these that applies: 404, `begun`, a new service's 400s, `overlap`,
  `busy`, `at_weekly_cap`. For the last two, the message names the seat of a player who can't move.
- `overlap` means that it would overlap another service in its programme, even one that has begun.
- Only those who are booked, answered or not, can be `busy` or `at_weekly_cap`. The cap is asked
  only if the week changes, which a new offset alone can do. So a cap that's been lowered doesn't
  stop a move within the week, and an instrument that's been lost stops none.

### Programmes
- A programme is made of 2 to 12 different services. It's refused for the first of these that
  applies to any of them: `begun`, `in_programme`, `has_seats` (even one that's been removed),
  `overlap`.
- A service outside a programme has no `programme` field. A member sees the whole of any programme.
- A programme's routes act on its remaining services, which are those that haven't begun. With none
  left they give `begun`, even to a manager who's recording an answer.
- A seat has one number at all of a programme's services, and the limit of 300 is for each service.
  Adding or removing a seat at just one of them gives `in_programme`, or `begun` once it has begun.
- A seat's gap is the remaining services at which it's empty. The rotation gives a whole gap to one
  member, or leaves it empty. They need to have no call at any of its services, even a declined one,
  be free for them all, and stay within their cap in each week with all of them counted.
- A run gives a member one seat at most, even if two gaps share no service. It uses one turn, which
  they get back only when all of that run's calls are gone.
- Answering a programme answers all of the player's remaining calls. Accepting leaves the declined
  ones alone, and gives `declined` if they all are. Declining again changes nothing.
- Declining a programme offers each seat for just the services at which it was given up, even if its
  gap is larger. Several seats that are given up together are offered in one run.
- A substitute is booked for a seat's whole gap, and is refused as for one service. `busy` at any of
  its services comes ahead of `at_weekly_cap` at any. With no gap, the phone list gives `seat_taken`
  too, unlike a service's.
- A service's own answers, rotation, substitutes and reinstating act on that service alone.
- Canceling a service takes it out of its programme, which may then have just one. A programme goes
  with its last service.
