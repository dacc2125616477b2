// How a run decides whom to call. It turns the stored rows into the plain values that rotation.stet
// works on.
part of state

fn State.plan_run(self, occasions: [Occasion], offers: [Offer]) -> rotation.Plan {
  proved require every each in offers { each.is_among(occasions) }
  claim result.gives_nobody_two_seats() and @is_fair_plan(result, offers)
  claim @shares_out_doubling(result, offers)

  candidates = @candidates(occasions)
  vacancies = offers.map(each => each.vacancy(occasions))
  prove every who in candidates {
    every at in 0..offers.size {
      @could_take(who.id, offers[at])
        == (who.player.role is :member and can_take(who, vacancies[at]))
    }
  } by {
    room_meets_demand(self, who, offers[at], vacancies[at], occasions)
  }

  rotation.plan(candidates, vacancies)
}

fn State.candidates(self, occasions: [Occasion]) -> List<Candidate> {
  claim rotation.are_different_people(result)
  claim every each in result { @is_true_candidate(each, occasions) }
  claim every id: Text {
    @players.row(id) is none or result.any(each => each.id == id)
  }

  @players.all().to_list().map(((id, details)) => @candidate(id, details, occasions))
}

// Someone who already has a call for a service isn't called to it again, even if they declined it.
fn State.candidate(self, id: Str, details: Player, occasions: [Occasion]) -> Candidate {
  claim result.id == id
  claim if @players.row(id) == details { @is_true_candidate(result, occasions) }

  room = occasions.map(each => {
    if @calls.has((each.service_id, id)) or @is_busy(id, each.slot) { return 0 }
    @left_in_cap(id, details, each.slot.week())
  })

  Candidate {
    id,
    player: details,
    room,
    last_turn: @find_last_turn(id, :every_call),
    last_doubling: @find_last_turn(id, :doubling_calls),
  }
}

// ## Terms for the claims above

spec fn State.is_true_candidate(self, who: Candidate, occasions: [Occasion]) -> Bool {
  @players.row(who.id) == who.player
    and who.last_turn == @last_turn(who.id)
    and who.last_doubling == @last_doubling(who.id)
    and who.room.size == occasions.size
    and every at in 0..occasions.size {
      who.room[at]
        == if @calls.row((occasions[at].service_id, who.id)) is none
            and @is_free(who.id, occasions[at].slot) {
              max(who.player.weekly_cap - @workload(who.id, occasions[at].slot.week()), 0)
            } else {
              0
            }
    }
}

// Each offer goes to someone who could take it, and passes over nobody who's given nothing.
spec fn State.is_fair_plan(self, plan: rotation.Plan, offers: [Offer]) -> Bool {
  if plan.holders.size != offers.size { return false }

  are_able = every at in 0..offers.size {
    if plan.holders[at] is some(place) {
      plan.queue.get(place) is some(chosen) and @could_take(chosen.id, offers[at])
    }
  }

  is_in_order = every later in 0..plan.queue.size, earlier in 0..later {
    @may_go_before(plan.queue[earlier].id, plan.queue[later].id)
  }

  passes_nobody = every at in 0..offers.size {
    every left_out: Text {
      if @could_take(left_out, offers[at]) {
        (plan.holder_of(at) is some(chosen) and @may_go_before(chosen.id, left_out))
          or any other in 0..offers.size { plan.holder_of(other)?.id == left_out }
      }
    }
  }

  are_able and is_in_order and passes_nobody
}

// If two players could swap a doubling seat and a plain one, the doubler is the one who has waited
// longer to double, or has waited as long and isn't behind the other.
spec fn State.shares_out_doubling(self, plan: rotation.Plan, offers: [Offer]) -> Bool {
  every at in 0..offers.size, plain in 0..offers.size {
    if offers[at].seat.doubles.size > 0
        and offers[plain].seat.doubles.size == 0
        and plan.holder_of(at) is some(doubler)
        and plan.holder_of(plain) is some(other)
        and @could_take(doubler.id, offers[plain])
        and @could_take(other.id, offers[at]) {
      @last_doubling(doubler.id) < @last_doubling(other.id)
        or (@last_doubling(doubler.id) == @last_doubling(other.id)
          and @may_go_before(doubler.id, other.id))
    }
  }
}
