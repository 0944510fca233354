const origin = Point { x: 0, y: 0 }

expect drive_time(origin, Point { x: 300, y: -200 }, 18) == 100
expect drive_time(origin, Point { x: 1, y: 0 }, 18) == 1
expect drive_time(origin, origin, 18) == 0

test "a drive takes as long each way" (a: Point, b: Point, speed: Speed) {
  expect drive_time(a, b, speed) == drive_time(b, a, speed)
}
