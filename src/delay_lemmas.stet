// Why the hoped-for forecast is the real one less the room of all the uncollected datasets.
part of delays

spec fn Outlook.is_of(self, state: State) -> Bool {
  @expiry == @now + state.retention
    and (every room in @rooms { 0 <= room.at_once <= room.in_all })
    and (any hold in @real.holds { hold.expires == @expiry })
    and (every time: Int { used(@real.holds, time) == state.used_at(time) })
    and (every time: Int { used(@hoped.holds, time) <= state.used_at(time) })
    and every time: Int {
      if time >= @now {
        used(@hoped.holds, time) == state.used_at(time) - total_of_all(@rooms).at(time, @expiry)
      }
    }
}

spec fn has_all_the_room(state: State, now: Int, rooms: [Room]) -> Bool {
  total_of_all(rooms).at_once == state.scans.entries().sum(row => room_of(row.1, now).at_once)
    and total_of_all(rooms).in_all == state.scans.entries().sum(row => room_of(row.1, now).in_all)
    and every room in rooms { 0 <= room.at_once <= room.in_all }
}

spec fn room_of(scan: Scan, now: Int) -> Total {
  if not is_uncollected(scan, now) { return Total { at_once: 0, in_all: 0 } }
  Total {
    at_once: size_of(scan) - scan.stored - scan.incoming - scan.mending,
    in_all: size_of(scan),
  }
}

spec fn is_hoped_use(rows: [(Text, Scan)], now: Int, expiry: Int, time: Int, bytes: Int) -> Bool {
  real = rows.sum(row => held(row.1.hold(), time))
  freed = Total {
    at_once: rows.sum(row => room_of(row.1, now).at_once),
    in_all: rows.sum(row => room_of(row.1, now).in_all),
  }

  if time < now { bytes <= real } else { bytes == real - freed.at(time, expiry) }
}

proof fn hoped_holds_add_up(rows: [(Text, Scan)], holds: [Hold], now: Int, expiry: Int, time: Int) {
  require holds.size == rows.size
  require every i in 0..rows.size { held(holds[i], time) <= held(rows[i].1.hold(), time) }
  require every i in 0..rows.size {
    if time >= now {
      held(holds[i], time)
        == held(rows[i].1.hold(), time) - room_of(rows[i].1, now).at(time, expiry)
    }
  }

  claim is_hoped_use(rows, now, expiry, time, used(holds, time))

  if rows.size > 0 {
    hoped_holds_add_up(rows[..rows.size - 1], holds[..rows.size - 1], now, expiry, time)
  }
}
