// The players' doubling fees, worked out from their stored calls: those that are owed, and those
// that would be if an unanswered call were accepted.
part of state

// The fee of the player's call for that service, if the call doubles, has that status, and has
// begun. It's owed only if the status is `accepted`.
spec fn State.fee_at(
  self,
  service_id: Str,
  player_id: Str,
  status: Status,
  period: Period,
  now: Moment,
) -> Rate? {
  made = try @calls.row((service_id, player_id))
  if made.status == status and doubles_in(made, period) and made.slot.starts <= now {
    made.seat.doubling_fee
  } else {
    none
  }
}

spec fn doubles_in(made: Call, period: Period) -> Bool {
  made.seat.doubles.size > 0
    and period.from.day_number() <= made.slot.day() <= period.to.day_number()
}

// It has each of those fees exactly once, and no other.
pub spec fn State.is_statement_of(
  self,
  shown: Statement,
  player_id: Str,
  status: Status,
  period: Period,
  now: Moment,
) -> Bool {
  (every service_id: Text {
    shown.fees.count(fee => fee.service == service_id)
      == if @fee_at(service_id, player_id, status, period, now) is none { 0 } else { 1 }
  })
    and (every fee in shown.fees {
      @fee_at(fee.service, player_id, status, period, now) == fee.amount
    })
    and shown.total == shown.fees.sum(fee => seat.Money(fee.amount))
}

pub fn State.statement(
  self,
  viewer: Viewer,
  player_id: Str,
  period: Period,
  now: Moment,
) -> Statement? {
  claim (result is not none)
    == (@players.row(player_id) is not none
      and (viewer.standing is :manager or viewer.id == player_id))
  claim if result is some(shown) { @is_statement_of(shown, player_id, :accepted, period, now) }

  _ = try @player(viewer, player_id)
  @statement_of(player_id, period, now)
}

pub fn State.payroll(self, manager: Staff<Text>, period: Period, now: Moment) -> Payroll {
  claim @lists_each_payee_once(result.players, :accepted, period, now)
  claim @lists_each_payee_once(result.unanswered, :called, period, now)
  claim result.total == result.players.sum(each => each.total)

  // Whoever held a doubling seat when its service began is on it somewhere, answered or not.
  claim every service_id: Text, player_id: Text {
    if @players.row(player_id) is not none
        and @booking(service_id, player_id) is some(made)
        and made.seat.doubles.size > 0
        and period.has(made.slot)
        and made.slot.starts <= now {
      result.players.any(each => each.player == player_id)
        or result.unanswered.any(each => each.player == player_id)
    }
  }

  everyone = @all_players(manager).map(((id, details)) => @lines_for(id, details, period, now))
  (owed, unanswered) = (everyone.map(each => each.owed), everyone.map(each => each.unanswered))
  prove every player_id: Text {
    @players.row(player_id) is none
      or (owed.any(each => each.player == player_id)
        and unanswered.any(each => each.player == player_id))
  }

  players = with_fees_by_name(owed)
  Payroll {
    players,
    total: players.sum(each => each.total),
    unanswered: with_fees_by_name(unanswered),
  }
}

// Everyone who has such a fee has a line that sums theirs up, and nobody has two.
spec fn State.lists_each_payee_once(
  self,
  lines: [Payee],
  status: Status,
  period: Period,
  now: Moment,
) -> Bool {
  has_everyone = every service_id: Text, player_id: Text {
    if @players.row(player_id) is not none
        and @fee_at(service_id, player_id, status, period, now) is not none {
      lines.any(each => each.player == player_id)
    }
  }

  has_nobody_twice = every later in 0..lines.size, earlier in 0..later {
    lines[earlier].player != lines[later].player
  }

  has_everyone
    and has_nobody_twice
    and every each in lines { @sums_up_fees_of(each, each.player, status, period, now) }
}

// The line has that player's name, and the count and total of their statement.
spec fn State.sums_up_fees_of(
  self,
  line: Payee,
  player_id: Str,
  status: Status,
  period: Period,
  now: Moment,
) -> Bool {
  is_theirs = line.player == player_id
    and @players.row(player_id) is some(details)
    and line.name == details.name
  matches_statement = any listed: Statement {
    @is_statement_of(listed, player_id, status, period, now)
      and line.services == listed.fees.size
      and line.total == listed.total
  }

  counts_any_fee = every service_id: Text {
    @fee_at(service_id, player_id, status, period, now) is none or line.services > 0
  }

  is_theirs and matches_statement and counts_any_fee
}

fn with_fees_by_name(everyone: [Payee]) -> List<Payee> {
  everyone.filter(each => each.services > 0).sorted_by(each => text_search.fold(each.name))
}

// One player's line for each of the payroll's lists. Either may count no fees.
data PayrollLines { owed: Payee, unanswered: Payee }

// Both lines come from one read of the player's calls.
fn State.lines_for(self, id: Str, details: Player, period: Period, now: Moment) -> PayrollLines {
  claim if @players.row(id) == details {
    @sums_up_fees_of(result.owed, id, :accepted, period, now)
      and @sums_up_fees_of(result.unanswered, id, :called, period, now)
  }

  calls = @doubling_calls(id, period)
  owed = statement.draw_up(calls, :accepted, now)
  unanswered = statement.draw_up(calls, :called, now)

  // Each line sums up one of these statements.
  prove @is_statement_of(owed, id, :accepted, period, now)
  prove @is_statement_of(unanswered, id, :called, period, now)
  PayrollLines {
    owed: owed.summed_up(id, details.name),
    unanswered: unanswered.summed_up(id, details.name),
  }
}

fn State.statement_of(self, player_id: Str, period: Period, now: Moment) -> Statement {
  claim @is_statement_of(result, player_id, :accepted, period, now)

  statement.draw_up(@doubling_calls(player_id, period), :accepted, now)
}

// By the id of their service, and in order of time.
fn State.doubling_calls(self, player_id: Str, period: Period) -> Map<Text, Call> {
  claim every service_id: Text {
    result.get(service_id)
      == if @calls.row((service_id, player_id)) is some(made) and doubles_in(made, period) {
        some(made)
      } else {
        none
      }
  }

  rows = @doubling_rows(player_id, period.from.day_number(), period.to.day_number())
  in_order = rows.sorted_by(((_, made)) => made.slot.starts)
  Map.of(in_order, (((service_id, _), made)) => (service_id, made))
}

fn State.doubling_rows(
  self,
  player_id: Str,
  first_day: Int,
  last_day: Int,
) -> List<((Text, Text), Call)> {
  claim every (key, made) in result { @calls.row(key) == made and made.seat.doubles.size > 0 }

  claim every (key, made) in result {
    key.1 == player_id and first_day <= made.slot.day() <= last_day
  }

  claim every service_id: Text {
    if @calls.row((service_id, player_id)) is some(made)
        and made.seat.doubles.size > 0
        and first_day <= made.slot.day() <= last_day {
      result.any(row => row.0 == (service_id, player_id))
    }
  }

  @calls
    .all_by(it => it.doubling)
    .from((player_id, first_day))
    .through((player_id, last_day))
    .to_list()
}
