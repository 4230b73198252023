// A poor hash gets keys refused, for one of the two reasons that aren't the ceiling.
import slivers { CeilingTooLow, NoRoom, Options, Refused, SliverMap }
import ./helpers { Member }

test "the 25th key with one hash is refused, and costs no memory" (seed: u64) {
  var map = SliverMap<Member, Int>.new(Options { seed })
  for number in 0..24 { map.put(Member { family: 1, number }, number) }
  before = map.memory()
  expect map.put(Member { family: 1, number: 24 }, 24) fails :too_many_with_same_hash
  expect map.memory() == before and map.size == 24
  for number in 0..24 { expect map.get(Member { family: 1, number }) == number }

  expect map.put(Member { family: 1, number: 5 }, 50) is :replaced(5)
  map.remove(Member { family: 1, number: 0 })
  expect map.put(Member { family: 1, number: 24 }, 24) is :added
}

test "a poor hash can't make the map grow past its overshoot, or lose an entry" {
  overshoot_percent = each(0, 25)
  var map = SliverMap<Member, Int>.new(Options { overshoot_percent }), kept = List<Member>()
  for n in 0..1600 {
    member = Member { family: n / 20, number: n % 20 }
    map.put(member, n) catch :overshoot_reached {
      expect not map.has(member)
      continue
    }

    kept.push(member)
  }

  expect kept.size < 1600 and map.size == kept.size
  expect map.early_growths == (map.memory().slots - 2048) / 8
  limit = 2048 * (105 + overshoot_percent) / 100
  expect limit - 8 < map.memory().slots <= limit
  expect kept.all(member => map.get(member) == 20 * member.family + member.number)
}

test "an entry is handed back for the other two reasons too" {
  (sharing, reason) = each((30, NoRoom.too_many_with_same_hash), (20, NoRoom.overshoot_reached))
  var map = SliverMap<Member, Text>.new()
  loop {
    member = Member { family: map.size / sharing, number: map.size }
    map.put_or_hand_back(member, "{member.number}") catch refused {
      expect refused == Refused { reason, key: member, value: "{member.number}" }
      expect "{refused}" == "{reason}" and not map.has(member)
      return
    }
  }
}

test "each refusal says what's wrong" {
  expect "{NoRoom.too_many_with_same_hash}" == "the map already has 24 keys with this key's hash"
  expect "{NoRoom.overshoot_reached}".contains("overshoot_percent")
  expect "{NoRoom.ceiling_reached}".contains("ceiling")
  expect "{CeilingTooLow { least: 60 }}" == "the map needs a ceiling of at least 60 bytes"
}
