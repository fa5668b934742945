// The claims take the time and the request as given, so these check that the handlers pass them on.
import server/scenarios { wait }
import ./scenes {
  admit, admitted, collect, declare, finished, moment, path_of, scientist, time_at, with_server,
}

with scenarios

test "an offered start is never in the past, nor before the one that was asked for" {
  with_server(() => {
    (ann, tomorrow) = (scientist("ann"), "2027-03-02T08:00:00Z")
    in_the_way = admitted(ann, 60)
    (overdue, later) =
      (path_of(declare(ann, 50, 1)), path_of(declare(ann, 50, 1, moment(tomorrow))))
    wait(2h)
    expect ann.delete(in_the_way).status() == 204

    listed = ann.get("/scans")
    for i, (scan, start) in [(overdue, "2027-03-01T11:00:"), (later, tomorrow)] {
      expect ann.get(scan).text_at("earliest_start").starts_with(start)
      expect listed.text_at("scans.{i}.earliest_start").starts_with(start)
    }

    stale = admit(ann, overdue, time_at(ann.get(overdue), "start"))
    expect stale.status() == 200 and stale.text_at("start").starts_with("2027-03-01T11:00:")
  })
}

test "a forecast says what declaring the same scan does" {
  with_server(() => {
    ann = scientist("ann")
    expect collect(ann, finished(ann, 60)).status() == 200
    (start, fits) = each(("2027-03-01T09:30:00Z", false), ("2027-03-01T10:30:00Z", true))
    answer = ann.get("/forecast?bytes_per_second=2&seconds=45&start={start}")
    declared = declare(ann, 2, 45, moment(start))
    expect answer.json_at("fits") == "{fits}" and declared.status() == if fits { 201 } else { 202 }
    expect answer.text_at("earliest_start")
      == declared.text_at(if fits { "start" } else { "earliest_start" })
  })
}
