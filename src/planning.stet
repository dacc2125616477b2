// How a run decides whom to call. It turns the stored rows into the plain values that rotation.stet
// works on.
part of state

fn State.plan_run(self, occasions: [Occasion], offers: [Offer]) -> rotation.Plan {
  proved require every each in offers { each.is_among(occasions) }
  claim result.gives_nobody_two_seats() and @is_fair_plan(result, offers)
  claim @shares_out_doubling(result, offers)

  candidates = @candidates(occasions)
  vacancies = offers.map(each => each.vacancy(occasions))
  prove every who in candidates {
    every at in 0..offers.size {
      @could_take(who.id, offers[at])
        == (who.player.role is :member and can_take(who, vacancies[at]))
    }
  } by {
    room_meets_demand(self, who, offers[at], vacancies[at], occasions)
  }

  rotation.plan(candidates, vacancies)
}

fn State.candidates(self, occasions: [Occasion]) -> List<Candidate> {
  claim rotation.are_different_people(result)
  claim every each in result { @is_true_candidate(each, occasions) }
  claim every id: Text {
    @players.row(id) is none or result.any(each => each.id == id)
  }

  @players.all().to_list().map(((id, details)) => @candidate(id, details, occasions))
}

// Someone who already has a call for a service isn't called to it again, even if they declined it.
fn State.candidate(self, id: Str, details: Player, occasions: [Occasion]) -> Candidate {
  claim result.id == id
  claim if @players.row(id) == details { @is_true_candidate(result, occasions) }

  room = occasions.map(each => {
    if @calls.has((each.service_id, id)) or @is_busy(id, each.slot) { return 0 }
    @left_in_cap(id, details, each.slot.week())
  })

  Candidate {
    id,
    player: details,
    room,
    last_turn: @find_last_turn(id, :every_call),
    last_doubling: @find_last_turn(id, :doubling_calls),
  }
}
