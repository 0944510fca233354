import ./samples { truck }
import ./scenario { Outage }

fn downtimes(seed: u64, name: Str, count: Size) -> List<Downtime> {
  var calendar = Calendar.new(seed, Machine { ..truck(name), breakdowns: :random(5000, 300) })
  List.filled_by(count, _ => calendar.next() else panic("random breakdowns never run out"))
}

test "luck follows the seed and the name" {
  expect downtimes(1, "a", 5) == downtimes(1, "a", 5)
  expect downtimes(1, "a", 5) != downtimes(2, "a", 5)
  expect downtimes(1, "a", 5) != downtimes(1, "b", 5)
}

test "breakdowns come in order, and have the means that were asked for" {
  all = downtimes(7, "a", 10_000)
  for at in 1..all.size { expect all[at - 1].to < all[at].from < all[at].to }
  down = all.sum(each => each.to - each.from)
  expect 290 <= down / all.size <= 310
  expect 4850 <= (all[all.size - 1].to - down) / all.size <= 5150
}

test "scheduled outages are given out as they are" {
  breakdowns: Breakdowns = :scheduled([Outage { starts: 10, lasts: 5 }])
  var calendar = Calendar.new(0, Machine { ..truck("a"), breakdowns })
  expect calendar.next() == Downtime { from: 10, to: 15 }
  expect calendar.next() is none
}
