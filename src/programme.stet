// A concert and its rehearsals, which are booked as a whole.
import ./player { Name }

// Each of its services has its id, so it keeps no list of them.
pub data Programme { title: Name }

pub type ServiceIds = List<Text>
  where 2 <= it.size <= 12
      and every later in 0..it.size, earlier in 0..later { it[earlier] != it[later] },
    "must list 2 to 12 different services"
