# Reviews

## 2027-01-06, at 4d46466

I found one minor bug, and none in the rotation, moves, fees, privacy or storage.

### Bug: some look-alike spellings of an instrument are accepted (minor)
- **Input.** `POST /players` with `{"name": "Ann", "role": "member", "section": "flutes", "rank": 1,
  "instruments": ["oboe d´amore"], "weekly_cap": 8}`, where `´` is U+00B4, the accent key that's
  often typed for an apostrophe. Then give a service a seat in the flutes for `oboe d'amore`.
- **Right answer.** 400 for the player. NOTES.md says that a look-alike is refused, and names a
  separate accent, a curly apostrophe, a long dash and a ligature.
- **What it did.** It gave 201. The seat was then reported empty, though Ann was free. The same goes
  for `oboe d‛amore` (U+201B), `e−flat clarinet` (U+2212) and `pĳporgel` (the ligature U+0133).

### For the owner to decide
I saw each of these. They break no written rule, but could hurt a user.
1. **Clearing the way for a move can use up a whole section.** Ann, Bea and Cy are booked on Tuesday
   evening, and Ann has Monday's one seat. Moving Monday to that evening gives `busy`. Declining her
   Monday call, as NOTES.md says to, calls Bea for the old time, so it's `busy` again, and then the
   same for Cy. All three have used a turn, and the rotation won't call them to that service again,
   even once it's moved to a day when they're all free. They have to be reinstated, as accepted.
   This bears on the open question in NOTES.md.
2. **A mistyped rate can't be corrected once the service begins.** A seat entered at 3550 stays at
   3550.00 on the payroll after the rate is put right to 35.50. A decline makes it nothing.
3. **A doubler who never answered isn't on the payroll,** though they held the seat when the service
   began, and the payroll gives no warning. One who accepted and then lost the instrument is paid.
4. **A time written in UTC can take someone past their cap.** With a cap of 1, Ann is called to both
   `2035-03-10T19:00:00-08:00` and `2035-03-12T03:00:00Z`, which are that hall's Saturday and Sunday.
5. **The order of entering seats can cost a substitute.** Ann, the only piccolo player, is called to
   a plain seat. A piccolo seat that's entered next stays empty, though Bea could take the plain one.
6. **A member who's made a substitute keeps their unanswered calls, but can't see them.** Their list
   is empty, while the roster shows the seat as held.
7. **Any member can see a colleague's doubling fee** on a roster, though rates and statements are
   closed to them.
8. **A service that's moved earlier while someone pages through the schedule** can be on none of
   their pages.

### What I tried, on the built server
- About 25,000 random writes, with kills, against a model that I wrote: rotation, answers,
  substitutes, reinstating, programmes, moves across weeks and offsets, services that begin, and
  changes of role, cap, instruments and rate. Every refusal, choice of players, list and fee agreed.
- Odd times (a leap second, nanoseconds, the year 9999, an offset of 23:59), rates, names, queries
  and PATCH bodies, and the order of an edit's refusals.
- A stranger, a replaced token, and a substitute with guessed ids and other people's cursors.
- Repeats under one idempotency key, at once and after a restart. Moves and bookings at once.
- 25 kills during moves, which lost nothing that was acknowledged. It won't start on a journal that's
  cut short, or on a folder that's in use. It works through a link, and on data from 905808d.
- 2,000 players, and programmes of 12 services with 300 seats. The slowest rotation that I could
  devise took 0.8 s. A payroll of 144,000 fees had the right total, and took 0.15 s.

### What's called proved
In a scratch copy, `stet prove` still passed with each of the slips below. The program has none of
them, and README.md now says where those proofs stop.
- A programme's title shows a substitute the title of a service that they haven't accepted.
- Changing a player's details declines one of their calls.
- Seats can be added to a service that has begun.
- The payroll lists players who are owed nothing.

## 2027-01-06, at 2c937e8

A second review of the same code, which looks where the first didn't. I found one very minor bug.
The first review's bug is still open.

### Bug: a fee can be shown as earned, and then moved away (very minor)
- **Input.** Ann accepts a piccolo seat, at 35.50, in a service that starts at the moment T. About
  1 ms before T, a manager sends a `PATCH` that moves it to 2035. Meanwhile another connection keeps
  asking for `GET /players/:id/fees`.
- **Right answer.** Either the move gets 409 `begun`, or no statement has the fee. By rule 10 in
  NOTES.md, no edit alters a fee that's been earned.
- **What it did.** A statement had the fee, the move got 200, and the next statement didn't have it.
  That happened in 21 of 50 tries, each sent in the last 2 ms. A cancellation and Ann's own decline
  do the same. I never saw the fee more than 3 ms after T, and the stored data ends up right.

### For the owner to decide
I saw each of these. They break no written rule, but could hurt a user. They're numbered on from the
first review's.

9. **The work rotates, but the doubling fees may not.** Ann, Bea, Cy and Di all play flute and
   piccolo, and each service has a plain seat and a piccolo seat. Over 120 services each is called
   60 times, but Ann and Cy get every piccolo seat (2,130.00 each), and Bea and Di get none. With
   just Ann and Bea, Ann gets all 120.
10. **A member who steps in on the night can't be booked or paid.** Ann doesn't turn up, and Bea, who
    wasn't called, plays her piccolo seat. Once it has begun, the three ways to book Bea give `begun`,
    `not_a_substitute` and `not_declined`. Making her a substitute for a moment gets round it.
11. **A member can be called to a programme that they've declined.** Ann has its one seat from Monday
    to Wednesday, and declines Tuesday. Bea is called for Tuesday, and declines the whole programme.
    When Ann declines it too, Bea is called for Monday and Wednesday.
12. **Accepting a programme can accept calls that the member hasn't seen.** Bea reads her list, which
    has only Tuesday. Ann then declines the rest, and Bea's acceptance covers all three days.
13. **A doubling seat can be left empty in place of a plain one.** Ann doubles on piccolo and alto
    flute, and Bea on piccolo. Piccolo, alto flute and plain seats are entered together. Ann gets the
    piccolo and Bea the plain seat, so the alto flute is empty, and a substitute who plays only flute
    can't help. With Ann on alto flute and Bea on piccolo, all three could be filled.
14. **A programme can't be corrected.** A rehearsal that was left out can't be added, even before
    there are seats, nor can the title be changed. Its services have to be canceled and entered again.
15. **A damaged cursor gives the first page, with 200.** So does `cursor=undefined`, so a client that
    sends the last page's missing `next` goes round for ever. That's the store's documented way.
16. **`/healthz` gives 200 while nothing can be saved,** as when the data folder has been removed and
    every write gets 503. Nor does README.md say how to take a backup, though the log asks for one.

### What I tried, on the built server
- 598 phone lists and bookings, for services and programmes, and 300 small rotations against every
  possible arrangement. The lists were right, and each rotation filled as many seats as could be.
- 600 walks through the schedule's pages, with hundreds of tied starts, and 5,000 damaged cursors
  from a substitute, which showed them nothing of anyone else's.
- Moves, cancellations and declines as a service begins, alone and among slow writes.
- Odd bodies for a player's `PATCH` and for `needs`, a bad need among good ones, odd ids and seat
  numbers, `HEAD`, and instruments in other scripts.
- Two managers, a removed one, one named as a player's id, bad `MANAGER_TOKENS`, and one caller's
  idempotency key from another. No token was in the log or the data. README.md's example works.
- A journal that can't grow, and data that's removed, replaced, overwritten or damaged while in use.
  It refused the writes, or refused to start again. After the folder was swapped for a copy, it saved
  one or two more writes in the original, and then refused.
- Look-alike spellings and an idempotency key that were saved by 905808d, and going back to that
  release, which refuses the newer data and leaves it whole.
- The limits with four-byte characters in every name, where the slowest request took 0.6 s. And 19
  years of work for 110 players (720,000 calls): 0.05 s a rotation at worst, 500 MB, and 3.5 s to start.

### What's called proved
In a scratch copy, `stet prove` still passed with all of the slips below. The program has none of
them, and README.md now says where those proofs stop. `stet test` caught each but the first.
- Revoking a token makes one of the player's accepted calls unanswered, which would take away a fee
  that they'd earned.
- Booking a substitute for one service declines someone else's call.
- Every player signs in as a manager.
- A player's list shows every call as accepted.
- Every reply swaps a service's title and venue.
