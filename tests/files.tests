import fdpass { Fd, Kernel, Quota }
import ./helpers { Upload, Uploads }

test "closing a file hands it back, once" {
  var kernel = Kernel<Text>.new()
  viewer = kernel.spawn()
  deed = kernel.open(viewer, "deed")
  expect kernel.file(viewer, deed) == "deed" and kernel.status(viewer, deed).references == 1
  expect kernel.close(viewer, deed).files == ["deed"]
  expect kernel.close(viewer, deed) fails :bad_descriptor
  expect kernel.object_count() == 0
}

test "a number is reused, and an id isn't" {
  var kernel = Kernel<Text>.new()
  viewer = kernel.spawn()
  fd = kernel.open(viewer, "deed")
  first_id = kernel.status(viewer, fd).id
  _ = kernel.close(viewer, fd)
  expect kernel.open(viewer, "will") == fd
  expect kernel.status(viewer, fd).id != first_id
}

test "a number means nothing in another process" {
  var kernel = Kernel<Text>.new()
  viewer = kernel.spawn()
  helper = kernel.spawn()
  deed = kernel.open(viewer, "deed")
  expect kernel.status(helper, deed) fails :bad_descriptor
  expect kernel.close(helper, deed) fails :bad_descriptor
}

test "a full table refuses another file" {
  var kernel = Kernel<Text>.new()
  table_size = each(0, 1, 3)
  viewer = kernel.spawn(Quota { table_size })
  for number in 0..table_size { expect kernel.open(viewer, "deed") == Fd(number) }
  expect kernel.open(viewer, "will") fails :table_full
  expect kernel.object_count() == table_size
}

test "an exit closes everything, and the Pid never names another process" {
  var kernel = Kernel<Text>.new()
  viewer = kernel.spawn()
  for name in ["deed", "will"] { _ = kernel.open(viewer, name) }
  expect kernel.exit(viewer).files == ["deed", "will"]
  expect kernel.spawn() != viewer
  expect kernel.open(viewer, "lease") fails :no_such_process
  expect kernel.exit(viewer) fails :no_such_process
}

unique type Handle { offset: Int }

test "a file needn't be copyable, and can be changed in place" {
  var kernel = Kernel<Handle>.new()
  viewer = kernel.spawn()
  fd = kernel.open(viewer, Handle { offset: 0 })
  kernel.file(viewer, fd).offset += 512
  expect kernel.close(viewer, fd).files[0].offset == 512
}

test "a refused open doesn't run the file's cleanup" {
  var kernel = Kernel<Upload>.new()
  viewer = kernel.spawn(Quota { table_size: 0 })
  if each(false, true) { _ = kernel.exit(viewer) }
  _ = kernel.open(viewer, Upload.new("will")) catch _refusal { expect Uploads.discard never called }

  expect Uploads.discard.calls.size == 1
}
