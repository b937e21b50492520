// The families at one fair: who can give, who can take, and how much each has taken so far.
import ./book { Home, Year }

// What the plans for all the varieties have in common.
pub data Fair {
  season: Year,
  homes: Map<Text, Home>,
  reporters: Set<Text>,
  absent: Set<Text> = Set(),
  room: Map<Text, Int> = Map(),      // How many gifts each family that has a limit can take in all.
  received: Map<Text, Int> = Map(),  // How many gifts each family is down for so far.
}

pub spec fn Fair.has_room_for(self, family: Text, gifts: Int) -> Bool {
  if @room.get(family) is some(room) { gifts <= room } else { true }
}

pub fn Fair.can_take_one(self, family: Str) -> Bool {
  if @absent.has(family) { return false }
  room = @room.get(family) else return true
  (@received.get(family) else 0) < room
}
