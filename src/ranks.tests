import ./lives { Outcome }
import ./samples { life }

type Age = Int where 0 <= it <= 6
type FewLives = List<(Age, Outcome)> where it.size <= 7

fn ranks_of(lives: [Life]) -> List<F64> { rank(lives).map(point => point.rank) }

test "the handbook's example" {
  points = rank(samples.handbook())
  expect points.map(point => point.life.days) == [30, 49, 82, 90, 96]
  expect points.map(point => point.rank) == [1.125, 2.4375, 3.75, 5.0625, 6.375]
  expect points.map(point => (point.share * 100.0).to_fixed(1))
    == ["9.8", "25.4", "41.1", "56.7", "72.3"]
}

test "a bearing that outlives a failure lowers the share that has failed" {
  failure = life(10, :failed)
  expect rank([failure])[0].share.is_near(0.5, 1e-12)
  survivor = life(each(10, 500), each(:running, :removed_healthy))
  expect rank([survivor, failure]).map(point => (point.rank, point.share)) == [(1.0, 0.7 / 2.4)]
}

test "a bearing that never ran changes nothing" {
  expect rank(samples.handbook() + [life(0, each(Outcome.all))]) == rank(samples.handbook())
}

test "failures of the same age take one rank each" {
  expect ranks_of([life(5, :failed), life(5, :running), life(5, :failed)]) == [1.0, 2.0]
}

// Lists every order in which these bearings, given oldest first, could fail in the end. One that
// hasn't failed may take any place after those that failed before it was last seen. An order says,
// for each place, whether a recorded failure has it.
fn possible_orders(has_failed: [Bool]) -> List<List<Bool>> {
  var orders: List<List<Bool>> = [[]]
  for failed in has_failed {
    var longer = List<List<Bool>>()
    for order in orders {
      for place in 0..=(if failed { 0 } else { order.size }) {
        longer.push(order[..place] + [failed] + order[place..])
      }
    }

    orders = longer
  }

  orders
}

test "a rank is the mean place over every order that the records allow" (drawn: FewLives) {
  var has_failed = List<Bool>()
  for age in reverse 1..7 {
    for outcome in [Outcome.running, Outcome.removed_healthy, Outcome.failed] {
      has_failed.grow_by(drawn.count(each => each == (age, outcome)), outcome is :failed)
    }
  }

  orders = possible_orders(has_failed)
  var sums = List.filled(has_failed.count(failed => failed), 0)
  for order in orders {
    var seen = 0
    for place, failed in order {
      if failed {
        sums[seen] += place + 1
        seen += 1
      }
    }
  }

  found = ranks_of(drawn.map(((days, outcome)) => life(days, outcome)))
  expect found.size == sums.size
  for at, sum in sums { expect found[at].is_near(F64(sum) / F64(orders.size), 1e-9) }
}
