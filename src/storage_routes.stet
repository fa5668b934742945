// The routes that report on the storage as a whole.
import json { Json }
import time { Timestamp }
import server/http { Request }
import server/verbs { Verbs }
import ./access { Scientist }
import ./forecast { Plan }
import ./state { database }
import ./units { Rate, Seconds }
import ./ledger
import ./admission

pub fn add_routes(edit router: http.Router<Text>) {
  router.read("GET /storage", storage)
  router.read("GET /forecast", try_plan)
}

fn storage(_: Scientist, request: Request) -> ledger.Ledger {
  database.read(request, state => ledger.of(state.scans.all().values(), state.capacity))
}

data Question is http.Query { bytes_per_second: Rate, seconds: Seconds, start: Timestamp? }

data Answer { bytes: Int, fits: Bool, earliest_start: Timestamp? }
Answer is Json { writes_null = true }

// Says what declaring this scan would, and reserves nothing.
fn try_plan(_: Scientist, request: Request, asked: Question) -> Answer {
  start = units.start_from(asked.start, Clock.now())
  plan = Plan { rate: asked.bytes_per_second, duration: asked.seconds, start }
  database.read(request, state => {
    admission.check_size(state, plan)
    earliest = state.forecast().earliest_start(state.capacity, plan)
    Answer {
      bytes: plan.bytes(),
      fits: earliest == start,
      earliest_start: earliest.map(units.timestamp),
    }
  })
}
