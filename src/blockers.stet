// Chooses which datasets to name, from the room that each frees and the room that a scan needs.

// Collecting a dataset frees `in_all` bytes by its expiry. Of those, any that were promised but
// never uploaded are free `at_once`.
pub data Room { at_once: Int, in_all: Int }

pub fn Room.covers(self, need: Room) -> Bool { @at_once >= need.at_once and @in_all >= need.in_all }

// Why a dataset is named: it's one of a group that gives the best start, or else it would give a
// sooner start by itself.
pub type Reason = not_named | in_group | alone

// The room that several datasets free together.
pub spec data Total { at_once: Int, in_all: Int }

pub spec fn Total.of(room: Room) -> Total { Total { at_once: room.at_once, in_all: room.in_all } }

// The bytes that are free by this time.
pub spec fn Total.at(self, time: Int, expiry: Int) -> Int {
  if time < expiry { @at_once } else { @in_all }
}

spec fn total(rooms: [Room], chosen: [Bool]) -> Total {
  ranks = range_list(0, min(rooms.size, chosen.size))
  Total {
    at_once: ranks.sum(rank => if chosen[rank] { rooms[rank].at_once } else { 0 }),
    in_all: ranks.sum(rank => if chosen[rank] { rooms[rank].in_all } else { 0 }),
  }
}

pub spec fn Total.without(self, room: Room) -> Total {
  Total { at_once: @at_once - room.at_once, in_all: @in_all - room.in_all }
}

pub spec fn Total.covers(self, need: Room) -> Bool {
  @at_once >= need.at_once and @in_all >= need.in_all
}

pub spec fn total_of_all(rooms: [Room]) -> Total {
  Total { at_once: rooms.sum(room => room.at_once), in_all: rooms.sum(room => room.in_all) }
}

pub spec fn total_of_group(rooms: [Room], reasons: [Reason]) -> Total {
  total(rooms, reasons.map(reason => reason is :in_group))
}

pub fn choose(largest_first: [Room], for_sooner: Room, for_best: Room) -> List<Reason> {
  proved require every room in largest_first { 0 <= room.at_once <= room.in_all }
  claim result.size == largest_first.size
  claim if total_of_all(largest_first).covers(for_best) {
    total_of_group(largest_first, result).covers(for_best)
  }

  claim every rank, room in largest_first {
    match result[rank] {
      :in_group => not total_of_group(largest_first, result).without(room).covers(for_best)
      :alone => room.covers(for_sooner)
      :not_named => not room.covers(for_sooner)
    }
  }

  group = needed_group(largest_first, for_best)
  List.filled_by(largest_first.size, rank => {
    if group[rank] { return Reason.in_group }
    if largest_first[rank].covers(for_sooner) { Reason.alone } else { Reason.not_named }
  })
}

// Starts with all of them, and leaves out each that the rest can do without, smallest first.
fn needed_group(largest_first: [Room], need: Room) -> List<Bool> {
  proved require every room in largest_first { 0 <= room.at_once <= room.in_all }
  claim result.size == largest_first.size
  claim if total_of_all(largest_first).covers(need) { total(largest_first, result).covers(need) }
  claim every rank, room in largest_first {
    if result[rank] { not total(largest_first, result).without(room).covers(need) }
  }

  var group = List.filled(largest_first.size, true)
  var freed = Room {
    at_once: largest_first.sum(room => room.at_once),
    in_all: largest_first.sum(room => room.in_all),
  }

  for rank, room in reverse largest_first {
    invariant group.size == largest_first.size and every i in 0..rank { group[i] }
    invariant freed.at_once == total(largest_first, group).at_once
    invariant freed.in_all == total(largest_first, group).in_all
    invariant if total_of_all(largest_first).covers(need) { freed.covers(need) }
    invariant every i in rank..group.size {
      if group[i] {
        freed.at_once - largest_first[i].at_once < need.at_once
          or freed.in_all - largest_first[i].in_all < need.in_all
      }
    }

    without = Room { at_once: freed.at_once - room.at_once, in_all: freed.in_all - room.in_all }
    if without.covers(need) {
      group[rank] = false
      freed = without
    }
  }

  group
}
