// Which uploads a scan has room for.
import tasks
import server/scenarios { wait }
import ./scenes {
  admin, admitted, declare, download, ledger, path_of, scientist, set_role, upload, with_server,
}

with scenarios

test "an upload turns reserved bytes into stored ones" {
  with_server(() => {
    (ann, bob) = (scientist("ann"), scientist("bob"))
    scan = admitted(ann, 60)
    expect upload(ann, scan, "a.h5", 25).int_at("bytes") == 25
    expect upload(ann, scan, "empty", 0).status() == 201
    expect ledger(ann) == (25, 35, 40) and ann.get(scan).int_at("files") == 2

    expect upload(bob, scan, "b.h5", 1).status() == 404
    expect upload(bob, scan, "a.h5", 25).status() == 404
    expect upload(ann, scan, each(".hidden", "-rf", "a%20b"), 1).status() == 400
    expect upload(bob, path_of(declare(bob, 41, 1)), "a.h5", 1).text_at("error") == "not_admitted"
    expect ann.delete(scan).text_at("error") == "has_files"
  })
}

test "a scan that overruns gets only space that nobody was promised" {
  with_server(() => {
    (ann, bob) = (scientist("ann"), scientist("bob"))
    (small, large) = (admitted(ann, 10), admitted(bob, 60))
    expect upload(ann, small, "a", 41).text_at("error") == "no_room"
    expect upload(ann, small, "a", 40).status() == 201
    expect upload(bob, large, "a", 60).status() == 201
  })
}

fn make_ann(role: Str) { expect set_role(admin(), "ann", role) == 204 }

test "a guest can upload their scan's declared size, and no more" {
  with_server(capacity: 1_000, () => {
    ann = scientist("ann")
    scan = admitted(ann, 100)
    make_ann("guest")
    expect upload(ann, scan, "a", 60).status() == 201
    refused = upload(ann, scan, "b", each(41, 1_001))
    expect refused.status() == 403 and refused.text_at("error") == "over_declared_size"
    expect upload(ann, scan, "c", 40).status() == 201
    expect upload(ann, scan, "a", 60).status() == 200

    make_ann("scientist")
    expect upload(ann, scan, "b", 41).status() == 201
    make_ann("guest")
    expect upload(ann, scan, "b", 41).status() == 200
  })
}

test "a guest's uploads can't exceed the declared size together" {
  with_server(() => {
    ann = scientist("ann")
    scan = admitted(ann, 10)
    make_ann("guest")
    statuses = tasks.map_index(3, i => upload(ann.with_slow_body(10s), scan, "f{i}", 4).status())
    expect statuses.sorted() == [201, 201, 403]
  })
}

test "an upload whose sender is made a guest halfway has to be sent again" {
  with_server(() => {
    ann = scientist("ann")
    scan = admitted(ann, 10)
    _ = tasks.all(
      () => {
        expect upload(ann.with_slow_body(10s), scan, "a", 10).text_at("error") == "right_ended"
      },
      () => {
        wait(5s)
        make_ann("guest")
      },
    )

    expect upload(ann, scan, "a", 10).status() == 201
  })
}

test "uploads that are under way count against the space" {
  with_server(() => {
    ann = scientist("ann")
    scan = admitted(ann, 100)
    _ = tasks.all(
      () => {
        expect upload(ann.with_slow_body(10s), scan, "a", 70).status() == 201
      },
      () => {
        wait(5s)
        expect upload(ann, scan, "a", 1).text_at("error") == "upload_in_progress"
        expect upload(ann, scan, "b", 31).text_at("error") == "no_room"
        expect upload(ann, scan, "b", 30).status() == 201
        expect ledger(ann) == (30, 70, 0)
      },
    )
  })
}

test "a scan may have the files that it declared, counting those that are arriving" {
  with_server(() => {
    ann = scientist("ann")
    expect declare(ann, 1, 1).int_at("max_files") == 10_000
    scan = path_of(declare(ann, 10, 1, max_files: 2))
    expect ann.get(scan).int_at("max_files") == 2

    statuses = tasks.map_index(3, i => upload(ann.with_slow_body(10s), scan, "f{i}", 2).status())
    expect statuses.sorted() == [201, 201, 409]
    expect upload(ann, scan, "extra", 0).text_at("error") == "too_many_files"
  })
}

test "of two uploads with one name, one is saved" {
  with_server(() => {
    ann = scientist("ann")
    scan = admitted(ann, 100)
    sizes = [10, 20]
    statuses = simulate(only: [], () => tasks.map(sizes, n => upload(ann, scan, "a", n).status()))
    expect statuses.sorted() == [201, 409]
    saved = if statuses[0] == 201 { 10 } else { 20 }
    expect download(ann, scan, "a").body.size == saved and ledger(ann) == (saved, 100 - saved, 0)
  })
}
