const model = Model { idle_seconds: 60, wake_joules: 100, running_watts: 5 }

fn at(seconds: Int) -> Moment { Moment.from_seconds(seconds) }

test "a drive wakes when it's used, and sleeps when it's been idle" {
  var drive = Drive { model }
  expect not drive.is_running(at(0))

  drive.wake(:upload, at(0))
  expect drive.millijoules == 400_000
  drive.wake(:download, at(59))
  expect drive.wakeups == Wakeups { upload: 1 } and drive.millijoules == 695_000
  expect drive.is_running(at(118)) and not drive.is_running(at(119))

  drive.wake(:download, at(119))
  drive.wake(:cleanup, at(500))
  expect drive.wakeups == Wakeups { download: 1, upload: 1, cleanup: 1 }
  expect drive.millijoules == 1_495_000
}

test "a long transfer costs its running time, and no second wake-up" {
  var drive = Drive { model }
  drive.wake(:download, at(0))
  for second in [50, 100] { drive.keep_running(at(second)) }
  expect drive.wakeups.total() == 1 and drive.millijoules == 900_000 and drive.is_running(at(159))
}

test "keeping a drive running doesn't start one that's asleep" {
  var drive = Drive { model }
  if each(true, false) { drive.wake(:download, at(0)) }
  asleep = copy drive
  drive.keep_running(at(each(-1, 60, 4_000_000_000)))
  expect drive == asleep
}

test "a clock that was far ahead doesn't leave a drive running" {
  var drive = Drive { model }
  drive.wake(:download, at(4_000_000_000))
  expect not drive.is_running(at(0))
  drive.wake(:download, at(0))
  expect drive.millijoules == 800_000 and not drive.is_running(at(60))
}
