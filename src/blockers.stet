// Chooses which datasets to name, from the room that each frees and the room that a scan needs.

// Collecting a dataset frees `in_all` bytes by its expiry. Of those, any that were promised but
// never uploaded are free `at_once`.
pub data Room { at_once: Int, in_all: Int }

fn Room.covers(self, need: Room) -> Bool { @at_once >= need.at_once and @in_all >= need.in_all }

// Why a dataset is named: it's one of a group that gives the best start, or else it would give a
// sooner start by itself.
pub type Reason = not_named | in_group | alone

pub fn choose(largest_first: [Room], for_sooner: Room, for_best: Room) -> List<Reason> {
  group = needed_group(largest_first, for_best)
  List.filled_by(largest_first.size, rank => {
    if group[rank] { return Reason.in_group }
    if largest_first[rank].covers(for_sooner) { Reason.alone } else { Reason.not_named }
  })
}

// Starts with all of them, and leaves out each that the rest can do without, smallest first.
fn needed_group(largest_first: [Room], need: Room) -> List<Bool> {
  var group = List.filled(largest_first.size, true)
  var freed = Room {
    at_once: largest_first.sum(room => room.at_once),
    in_all: largest_first.sum(room => room.in_all),
  }

  for rank, room in reverse largest_first {
    without = Room { at_once: freed.at_once - room.at_once, in_all: freed.in_all - room.in_all }
    if without.covers(need) {
      group[rank] = false
      freed = without
    }
  }

  group
}
