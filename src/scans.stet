// The routes by which scientists declare their scans.
import json { Json }
import time { Timestamp }
import server/http { Request, Response, SignedIn }
import server/verbs { Verbs }
import ./access { Scientist }
import ./state { Label, Scan, database }
import ./units { Rate, Seconds }

pub fn add_routes(edit router: http.Router<Text>) { router.write("POST /scans", declare) }

data ScanView is Json { id: Text, label: Text, bytes: Int, start: Timestamp }

fn view(id: Str, scan: Scan) -> ScanView {
  ScanView {
    id,
    label: scan.label,
    bytes: scan.rate * scan.duration,
    start: units.timestamp(scan.start),
  }
}

data NewScan is Json { label: Label, bytes_per_second: Rate, seconds: Seconds, start: Timestamp? }

fn declare(scientist: Scientist, request: Request, new: NewScan) -> Response {
  database.write(request, scientist.caller, (state, tx) => {
    id = tx.new_id()
    scan = Scan {
      owner: tx.user_id,
      label: new.label,
      rate: new.bytes_per_second,
      duration: new.seconds,
      start: units.start_from(new.start, tx.now),
    }

    state.scans.insert(id, scan)
    http.json_of(202, view(id, scan))
  })
}
