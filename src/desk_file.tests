import system { FakeDisk }
import ./samples { demo_workspace }

with Fs, Disk, FileInfo, FileControl = FakeDisk.new()

test "a desk that's put back in the middle of a round shows as a change" {
  workspace = demo_workspace()
  expect update(workspace, (edit desk) => desk.sign_on("aki")).contents == contents(workspace)
  seen = update(workspace, (edit _desk) => io.save(path(workspace), json.encode(Desk())))
  expect seen.contents != contents(workspace)
}
