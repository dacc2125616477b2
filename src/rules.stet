// The rules that every change has to pass before it's saved, whichever route made it.
part of state

const max_players = 2_000
const max_rates = 1_000

pub State is saved_state.Stored {
  // A token may be revoked after its request was let in.
  fn check_caller(self, user: saved_state.AppUser, _now: Moment) {
    hash = user.key_hash else return
    if @tokens.get(user.id) != hash { fail error.new(401, code: "token_revoked") }
  }

  fn rules(before: State, after: State, edit tx: Tx) {
    // A new table won't compile until it's listed here.
    State { players, tokens, services, seats, rates } = after

    setup_is_unchanged = players.all_changes(before.players, (_, _, _) => false)
      and tokens.all_changes(before.tokens, (_, _, _) => false)
      and services.all_changes(before.services, (_, _, _) => false)
      and seats.all_changes(before.seats, (_, _, _) => false)
      and rates.all_changes(before.rates, (_, _, _) => false)
    tx.guard_rule(
      "only a manager changes players, rates or the schedule",
      tx.role >= manager_role or setup_is_unchanged,
    )

    tx.guard_rule(
      "the players fit their quota",
      players.size() <= max_players,
      message: "There can be at most 2,000 players.",
    )

    tx.guard_rule(
      "the rates fit their quota",
      rates.size() <= max_rates,
      message: "There can be at most 1,000 rates.",
    )
  }
}
