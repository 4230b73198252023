// Makes every call with values that have each kind of cleanup. So the package has to compile for
// those types, and `stet prove` has to prove its claims for them, as a caller's release does.
import io
import slivers { Hashable, SliverMap, Storable }

unique type Job { id: Int } cleanup Log.line("job {id} is over")

shared port Seats = Hall { release, count }
type Hall { released: Int = 0 }
fn Hall.release(edit self, _seat: Int) { @released += 1 }
fn Hall.count(self) -> Int { @released }
unique type Hold { seat: Int } cleanup Seats.release(seat)

fn main() {
  use_text_keys<List<io.File>>(_ => [])
  use_any_keys<(Text, Int), List<Job>>(n => ("job", n), id => [Job { id }])
  with Seats = Hall {} {
    use_any_keys<Int, List<Hold>>(n => n, seat => [Hold { seat }])
    use_text_keys<List<Hold>>(seat => [Hold { seat }])
    if Seats.count() != 7 { panic("the wrong number of seats was released") }
  }
}

fn use_any_keys<K: Hashable, V: Storable>(key: fn(Int) -> K, value: fn(Int) -> V) {
  var map = SliverMap<K, V>.new()
  map.set_ceiling(1_000_000)
  _ = map.put(key(1), value(1))
  _ = map.put_or_hand_back(key(2), value(2)) catch refused { fail refused.reason }
  _ = map.get_or_insert(key(3), value(3))
  _ = map.rename(key(1), key(4))
  _ = map.remove(key(2))
  map.retain((kept, edit _value) => kept != key(3))
  map.lift_ceiling()

  var visits = 0
  map.each((_, _) => { visits += 1 })
  is_right = visits == 1 and map.has(key(4)) and map.get(key(1)) is none
  if not is_right or map.ceiling() is not none or map.memory().slots != 2048 {
    panic("the map gave a wrong answer")
  }
}

fn use_text_keys<V: Storable>(value: fn(Int) -> V) {
  use_any_keys<Text, V>(n => "{n}", value)
  var map = SliverMap<Text, V>.new()
  _ = slivers.get_or_insert_by_str(edit map, "5", value(5))
  if slivers.get_by_str(map, "5") is none { panic("a key was lost") }
}
