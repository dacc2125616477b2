// The stored data. Its tables are private, so a route can only reach them through this module's
// parts, which ask who is calling.
part changes, rules

import codec
import server/saved_state { Tx }
import server/store
import ./player { Player }

pub type State { players: store.Table<Text, Player> = store.Table() }
pub State is store.Tables

pub const database = saved_state.Database<State>.new()

// The role that sign-in gives a manager. Every player's is 0.
pub const manager_role = 1

// Ids are random, since the gaps between counted ones would tell a substitute about other services.
pub fn new_id() -> Text { codec.hex(Random.bytes(16)) }
