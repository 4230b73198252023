// A stored value's cleanup runs just once, and never while the map holds it.
import slivers { Options, SliverMap }
import ./helpers { Divisor }

port Seats {
  release(seat: Int)
}

type Hall { released: List<Int> = [] }

Hall is Seats {
  fn release(edit self, seat: Int) { @released.push(seat) }
}

with Seats = Hall {}

unique type Hold { seat: Int } cleanup Seats.release(seat)

// This is README.md's way.
test "a hold in a List releases its own seat once, and no blank releases any" {
  var holds = SliverMap<Text, List<Hold>>.new()
  _ = holds.put("Ann", [Hold { seat: 7 }])
  expect Seats.released == []
  _ = take holds
  expect Seats.released == [7]
}

test "holds are only released as they leave the map, however they're renamed" {
  var holds = SliverMap<Int, List<Hold>>.new()
  for seat in 1..=10_000 { expect holds.put(seat, [Hold { seat }]) is :added }
  for seat in 1..=10_000 { expect holds.rename(seat, seat + 10_000) is :renamed }
  expect Seats.released == []
  _ = holds.rename(10_001, 10_002)
  expect Seats.released == [2]
  _ = holds.remove(10_003)
  expect Seats.released == [2, 3]
  holds.retain((key, edit _value) => key > 19_000)
  expect Seats.released.size == 9000
  _ = take holds
  expect Seats.released.sorted() == List.filled_by(10_000, n => n + 1)
}

test "a hold that isn't stored is released, unless it's handed back" {
  var holds = SliverMap<Text, List<Hold>>.new()
  holds.set_ceiling(125_184)
  _ = holds.put("Ann", [Hold { seat: 1 }])
  _ = holds.get_or_insert("Ann", [Hold { seat: 2 }])
  expect Seats.released == [2]

  key = "k".repeat(70)
  expect holds.put(key, [Hold { seat: 3 }]) fails :ceiling_reached
  expect Seats.released == [2, 3]
  expect holds.rename("Ann", key) fails :ceiling_reached
  expect Seats.released == [2, 3]
  _ = holds.put_or_hand_back(key, [Hold { seat: 4 }]) catch refused {
    expect Seats.released == [2, 3]
    expect refused.reason is :ceiling_reached and refused.value[0].seat == 4
  }

  expect Seats.released == [2, 3, 4] and holds.size == 1
  _ = take holds
  expect Seats.released == [2, 3, 4, 1]
}

// A step acts on 1,500 keys from this one on, so a few are enough to make the map grow and shrink.
type Start = Int where 0 <= it <= 3000

type Step =
  | put(Start)
  | put_or_hand_back(Start)
  | get_or_insert(Start)
  | remove(Start)
  | rename(Start, Start)
  | drop_multiples_of(Divisor)
  | stop_growing
  | lift_ceiling

type Steps = List<Step> where it.size <= 8

// Each hold is on a seat of its own, and they count up from 0.
type Venue { holds: SliverMap<Int, List<Hold>>, seats: Int = 0 }

fn Venue.new_hold(edit self) -> List<Hold> {
  @seats += 1
  [Hold { seat: @seats - 1 }]
}

// Whatever a call hands back is dropped.
fn Venue.take_step(edit self, step: Step) {
  match step {
    :put(start) => for key in start..start + 1500 {
      hold = @new_hold()
      _ = @holds.put(key, hold) catch :ceiling_reached { return }
    }
    :put_or_hand_back(start) => for key in start..start + 1500 {
      hold = @new_hold()
      _ = @holds.put_or_hand_back(key, hold) catch _ { return }
    }
    :get_or_insert(start) => for key in start..start + 1500 {
      hold = @new_hold()
      _ = @holds.get_or_insert(key, hold) catch :ceiling_reached { return }
    }
    :remove(start) => for key in start..start + 1500 { _ = @holds.remove(key) }
    :rename(start, new_start) => for offset in 0..1500 {
      _ = @holds.rename(start + offset, new_start + offset) catch :ceiling_reached { return }
    }
    :drop_multiples_of(divisor) => @holds.retain((key, edit _value) => key % divisor != 0)
    :stop_growing => @holds.set_ceiling(0) catch too_low { @holds.set_ceiling(too_low.least) }
    :lift_ceiling => @holds.lift_ceiling()
  }
}

test "after any steps, each seat is either held by the map or has been released once" (
  steps: Steps,
  spare_percent: slivers.Percent,
  seed: u64,
) {
  set_time_limit(120s)
  var venue = Venue { holds: SliverMap.new(Options { spare_percent, seed }) }
  for step in [Step.put(0)].list() + steps {
    venue.take_step(step)
    var seats = copy Seats.released
    venue.holds.each((_, holds) => seats.extend(holds.map(hold => hold.seat)))
    expect seats.sorted() == List.filled_by(venue.seats, seat => seat)
  }

  every_seat = List.filled_by(venue.seats, seat => seat)
  _ = take venue
  expect Seats.released.sorted() == every_seat
}
