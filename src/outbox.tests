import system { FakeDisk, FakeLog }
import ./samples { demo_workspace }

with Fs, Disk, FileInfo, FileControl = FakeDisk.new(), Log = FakeLog.new()

test "a delivery that failed is made at the next start, and its reader may remove it" {
  workspace = demo_workspace()
  first = Notice { id: "a", revision: 2, recipe: none }
  var outbox = Outbox.open(workspace)
  io.remove("site/outbox")
  expect outbox.send(workspace, [first]) fails io.Error { reason: :missing, .. }

  recover(demo_workspace())
  outbox = Outbox.open(workspace)
  expect io.read_text("site/outbox/00000001.jsonl")
    == `{"id":"a","revision":2,"recipe":null}` + "\n"
  io.remove("site/outbox/00000001.jsonl")

  second = Notice { ..first, id: "b" }
  outbox.send(workspace, [second])
  expect io.list_names("site/outbox") == ["00000002.jsonl"]
  expect issued_notices(workspace).values() == [first, second]
}

// One correction, or a new dictionary, can reissue every recipe at once.
test "a batch for all of 200,000 recipes is delivered whole" {
  set_time_limit(120s)
  workspace = demo_workspace()
  notices = List.filled_by(200_000, id => Notice { id: "{id}", revision: 2, recipe: none })
  var outbox = Outbox.open(workspace)
  outbox.send(workspace, notices)
  expect io.read_text("site/outbox/00000001.jsonl").lines().size == notices.size
  expect issued_notices(workspace).values() == notices
}
