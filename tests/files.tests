import fdpass { Fd, Kernel, Pid, Quota, Refusal, RefusedOpen }
import ./helpers { Upload, Uploads }

test "closing a file hands it back, once" {
  var kernel = Kernel<Text>.new()
  viewer = kernel.spawn()
  deed = kernel.open(viewer, "deed")
  expect kernel.file(viewer, deed) == "deed" and kernel.status(viewer, deed).references == 1
  expect kernel.close(viewer, deed).files == ["deed"]
  expect kernel.close(viewer, deed) fails :bad_descriptor
  expect kernel.object_count() == 0
}

test "a number is reused, and an id isn't" {
  var kernel = Kernel<Text>.new()
  viewer = kernel.spawn()
  fd = kernel.open(viewer, "deed")
  first_id = kernel.status(viewer, fd).id
  _ = kernel.close(viewer, fd)
  expect kernel.open(viewer, "will") == fd
  expect kernel.status(viewer, fd).id != first_id
}

test "a number means nothing in another process" {
  var kernel = Kernel<Text>.new()
  viewer = kernel.spawn()
  helper = kernel.spawn()
  deed = kernel.open(viewer, "deed")
  expect kernel.status(helper, deed) fails :bad_descriptor
  expect kernel.close(helper, deed) fails :bad_descriptor
}

test "a full table refuses another file" {
  var kernel = Kernel<Text>.new()
  table_size = each(0, 1, 3)
  viewer = kernel.spawn(Quota { table_size })
  for number in 0..table_size { expect kernel.open(viewer, "deed") == Fd(number) }
  expect kernel.open(viewer, "will") fails RefusedOpen { reason: :table_full, file: "will" }
  expect kernel.object_count() == table_size
}

test "an exit closes everything, and the Pid never names another process" {
  var kernel = Kernel<Text>.new()
  viewer = kernel.spawn()
  for name in ["deed", "will"] { _ = kernel.open(viewer, name) }
  expect kernel.exit(viewer).files == ["deed", "will"]
  expect kernel.spawn() != viewer
  expect kernel.open(viewer, "lease") fails RefusedOpen { reason: :no_such_process, file: "lease" }
  expect kernel.exit(viewer) fails :no_such_process
}

unique type Handle { offset: Int }

test "a file needn't be copyable, and can be changed in place" {
  var kernel = Kernel<Handle>.new()
  viewer = kernel.spawn()
  fd = kernel.open(viewer, Handle { offset: 0 })
  kernel.file(viewer, fd).offset += 512
  expect kernel.close(viewer, fd).files[0].offset == 512
}

test "a view reads a file that can't be copied, and drops nothing" {
  var kernel = Kernel<Upload>.new()
  viewer = kernel.spawn()
  fd = kernel.open(viewer, Upload.new("deed"))
  expect kernel.view(viewer, fd).name == "deed"
  expect Uploads.discard never called
}

test "only an open file can be viewed" {
  var kernel = Kernel<Text>.new()
  viewer = kernel.spawn()
  (near, _) = kernel.connect(viewer, viewer)
  expect kernel.view(viewer, near) fails :not_a_file
  expect kernel.view(viewer, Fd(2)) fails :bad_descriptor
  _ = kernel.exit(viewer)
  expect kernel.view(viewer, near) fails :no_such_process
}

// Makes an open that has to be refused.
fn refused_open<F: Owned>(edit kernel: Kernel<F>, pid: Pid, take file: F) -> RefusedOpen<F> {
  _ = kernel.open(pid, file) catch refused { return refused }
  panic("expected a refusal")
}

test "a refused file comes back, and can be opened once there's room" {
  var kernel = Kernel<Text>.new()
  viewer = kernel.spawn(Quota { table_size: 1 })
  deed = kernel.open(viewer, "deed")
  refused = refused_open(edit kernel, viewer, "will")
  expect refused.reason is :table_full and refused.file == "will"
  expect kernel.object_count() == 1
  expect kernel.close(viewer, deed).files == ["deed"]
  expect kernel.open(viewer, refused.file) == Fd(0)
  expect kernel.exit(viewer).files == ["will"]
}

test "a refused open doesn't run the file's cleanup" {
  var kernel = Kernel<Upload>.new()
  exited = kernel.spawn()
  _ = kernel.exit(exited)
  full = kernel.spawn(Quota { table_size: 0 })

  first = refused_open(edit kernel, exited, Upload.new("will"))
  expect first.reason is :no_such_process and first.file.name == "will"
  second = refused_open(edit kernel, full, take first.file)
  expect second.reason is :table_full and second.file.name == "will"
  expect Uploads.discard never called

  _ = take second.file
  expect Uploads.discard.calls.map(call => call.args.name) == ["will"]
}

test "a refused open prints its reason, and not the file" {
  var kernel = Kernel<Text>.new()
  refused = refused_open(edit kernel, kernel.spawn(Quota { table_size: 0 }), "will")
  expect "{refused}" == "{Refusal.table_full}"
}
