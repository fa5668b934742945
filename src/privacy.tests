// Each scene is played twice, with different files of Ann's, and nobody else may see a difference.
// Both have the same total size and number, since everyone shares the storage and sees its totals.
import server/scenarios { Reply, TestClient, anonymous }
import server/two_worlds
import ./scenes {
  admin, admitted, confirm, declare, download, scientist, send, take_back, with_server,
}

with scenarios

fn land(owner: TestClient, scan: Str, files: [(Text, Text)]) -> Reply {
  for (name, body) in files { expect send(owner, scan, body, name).status() == 201 }

  owner.post("{scan}/finish", "")
}

test "nobody else can tell what a scan's files hold, what they're called or which scan has them" {
  set_time_limit(5m)
  two_worlds.run(with_server, worlds => {
    (ann, bob, operator) = (scientist("ann"), scientist("bob"), admin())
    (hers, spare, his) = (admitted(ann, 6), admitted(ann, 1), admitted(bob, 12))
    _ = worlds.secretly_either(
      owner: ann,
      outsiders: [bob, operator, anonymous()],
      () => {
        _ = land(ann, spare, [("empty.h5", "")])
        land(ann, hers, [("fossil.h5", "secret")])
      },
      () => {
        _ = land(ann, spare, [])
        land(ann, hers, [("dark.h5", "abc"), ("flat.h5", "def")])
      },
    )

    // Bob's guess is right in the first world. He tries it on her scan, and then on his own, where
    // the store may notice that it has those bytes already.
    guess: List<(Text, Text)> = [("fossil.h5", "secret")]
    for (scan, status) in [(hers, 404), (his, 200)] {
      _ = send(bob, scan, "secret", "fossil.h5")
      expect download(bob, scan, "fossil.h5").status() == status
      expect bob.post("{scan}/finish", "").status() == status
      expect confirm(bob, scan, guess).status() == status
      expect take_back(bob, scan).status() == status
    }

    // Her dataset is in the operator's report.
    expect declare(bob, 100, 1).status() == 202
    expect operator.get("/delays").text_at("datasets.0.owner") == "ann"
    worlds.also_get(["/forecast?bytes_per_second=95&seconds=1", "{hers}/files/fossil.h5"])
  })
}
