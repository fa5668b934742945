// Divides the capacity into stored, reserved and free bytes.
import json { Json }
import ./forecast { Forecast, used }
import ./scan { Scan }
import ./units { Bytes }

// `promised` is what admitted scans have still to upload. It's more than `reserved` when some of it
// will go where collected data is stored today.
pub data Ledger is Json { capacity: Int, stored: Int, reserved: Int, free: Int, promised: Int }

pub fn of(scans: [Scan], capacity: Bytes) -> Ledger {
  claim result.capacity == capacity
  claim result.stored + result.reserved + result.free == capacity

  peak = Forecast(scans.map(scan => scan.hold())).peak()
  stored = scans.sum(scan => scan.stored)
  promised = scans.sum(scan => scan.hold().most() - scan.stored)
  Ledger { capacity, stored, reserved: peak - stored, free: capacity - peak, promised }
}
