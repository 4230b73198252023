// Laws about several calls, each written as a function that makes them. This file is only here for
// its proofs, and the package's users can't import it.
import ./slivers { Hashable, Options, SliverMap }
import ./src/hashes { Hash }
import ./src/key_forms { WantedKey, Whole }
import ./src/searches { Search }
import ./src/stores { Store }
import ./src/subtables { Subtable }
import ./src/texts { PackedText, WantedStr }

// A Text key of any size comes back as it was given. These are the calls that `put` and `each`
// make.
pub fn text_comes_back(key: Text, seed: u64, edit scratch: Text) -> Bool {
  claim result

  (_, probe) = PackedText.probe(key, seed)
  stored = PackedText.pack(key, probe)
  stored.unpack(edit scratch)
  stored.lend(scratch) == key
}

// A call that lends a value can't have claims, so these three make such a call and write to it.
fn set_by_get<K: Hashable>(edit map: SliverMap<K, Int>, key: K, value: Int) {
  proved require map.is_valid()
  claim if (old map).value_of(key) is none {
    identical(map, old map)
  } else {
    map.is_update_of(old map, key, some(value))
  }

  if edit map.get(key) is some(lent) {
    lent = value
    proof slivers.writing_changes_one_key(old map, map, key, value)
  }
}

fn add_one<K: Hashable + Copy>(edit map: SliverMap<K, Int>, key: K, start: Int)
    fails slivers.NoRoom {
  spec count = ((old map).value_of(key) else start) + 1

  proved require map.is_valid()
  claim if succeeds {
    map.value_of(key) is some(now) and now == count and map.is_update_of(old map, key, some(now))
  } else {
    map.has_entries_of(old map)
  }

  edit lent = map.get_or_insert(key, start)
  spec inserted = map
  lent += 1
  proof slivers.writing_changes_one_key(inserted, map, key, lent)
}

pub fn add_one_by_str(edit map: SliverMap<Text, Int>, key: Str, start: Int) fails slivers.NoRoom {
  spec count = ((old map).value_of(key) else start) + 1

  proved require map.is_valid()
  claim if succeeds {
    map.value_of(key) is some(now) and now == count and map.is_update_of(old map, key, some(now))
  } else {
    map.has_entries_of(old map)
  }

  edit lent = slivers.get_or_insert_by_str(edit map, key, start)
  spec inserted = map
  lent += 1
  proof slivers.writing_changes_one_key(inserted, map, key, lent)
}

pub type Step<K> =
  | put(K, Int)
  | set(K, Int)
  | add_one(K, Int)
  | remove(K)
  | rename(K, K)
  | get(K)
  | set_ceiling(Int)
  | lift_ceiling

// Takes any steps on a new map and on the prelude's Map, and returns whether they gave the same
// answers.
fn agrees_with_a_plain_map<K: Hashable + Key + Copy>(options: Options, steps: [Step<K>]) -> Bool {
  proved require key_forms.is_lawful<K>(options.seed)
  claim result

  var map = SliverMap<K, Int>.new(options), plain = Map<K, Int>()
  for step in steps {
    invariant map.is_valid() and map.size == plain.size
    invariant every key: K { map.value_of(key) == plain.get(key) }

    match step {
      :put(key, value) => {
        outcome = map.put(key, value) catch _ { continue }
        replaced = if outcome is :replaced(earlier) { some(earlier) } else { none }
        if replaced != plain.put(key, value) { return false }
      }
      :set(key, value) => {
        set_by_get(edit map, key, value)
        if plain.has(key) { plain[key] = value }
      }
      :add_one(key, start) => {
        add_one(edit map, key, start) catch _ { continue }
        plain[key] = (plain.get(key) else start) + 1
      }
      :remove(key) => if map.remove(key) != plain.swap_remove(key) { return false }
      :rename(old_key, new_key) => {
        outcome = map.rename(old_key, new_key) catch _ { continue }
        if plain.swap_remove(old_key) is some(value) {
          displaced = if outcome is :displaced(earlier) { some(earlier) } else { none }
          if outcome is :absent or displaced != plain.put(new_key, value) { return false }
        } else if outcome is not :absent {
          return false
        }
      }
      :get(key) => if map.get(key) != plain.get(key) or map.has(key) != plain.has(key) {
        return false
      }
      :set_ceiling(bytes) => map.set_ceiling(bytes) catch _ { continue }
      :lift_ceiling => map.lift_ceiling()
    }

    if map.size != plain.size { return false }
  }

  true
}

pub fn int_keys_agree(options: Options, steps: [Step<Int>]) -> Bool {
  claim result

  agrees_with_a_plain_map(options, steps)
}

pub fn text_keys_agree(options: Options, steps: [Step<Text>]) -> Bool {
  claim result

  proof texts.text_keys_are_lawful(options.seed)
  agrees_with_a_plain_map(options, steps)
}

// Each early doubling follows a failed search of its own. A claim about calls can't be proved for
// every type of key at once, since a key's own hash could call anything.
pub fn grows_early_only_after_a_failed_search(
  edit numbers: SliverMap<Int, Int>,
  edit words: SliverMap<Text, Int>,
  number: Int,
  word: Text,
) fails slivers.NoRoom {
  claim before SliverMap.grow_early {
    last Search.make_room returned none
      and SliverMap.grow_early.calls.size < Search.make_room.calls.size
  }

  numbers.put(number, 0)
  _ = numbers.get_or_insert(number +% 1, 0)
  words.put(word, 0)
  _ = slivers.get_or_insert_by_str(edit words, word + "s", 0)
}

pub fn rename_grows_early_only_after_a_failed_search(
  edit numbers: SliverMap<Int, Int>,
  edit words: SliverMap<Text, Int>,
  number_keys: (Int, Int),
  word_keys: (Text, Text),
) fails slivers.NoRoom {
  claim before SliverMap.grow_early {
    last Search.make_room returned none
      and SliverMap.grow_early.calls.size < Search.make_room.calls.size
  }

  numbers.rename(number_keys.0, number_keys.1)
  words.rename(word_keys.0, word_keys.1)
}

// `Store.find` reads nothing outside the candidates, whatever it's after. A tag or a key is only
// reached through `row_of`.
pub fn search_stays_in_the_candidates(
  numbers: Store<Whole<Int>, Int>,
  words: Store<PackedText, Int>,
  hash: Hash,
  number: WantedKey<Int, Whole<Int>>,
  word: WantedKey<Text, PackedText>,
  str: WantedStr,
) -> [stores.Position?; 3] {
  claim before Store.row_of(_, bucket) { hash.has_candidate(bucket) }

  [numbers.find(hash, number), words.find(hash, word), words.find(hash, str)]
}

// A lookup is one call of `Store.find`, which stays in the candidates, and it visits no other
// bucket but to read the value that it found.
pub fn lookup_searches_once(map: SliverMap<Int, Int>, key: Int) -> Int? {
  claim Store.find.calls.size == 1
  claim before Store.row_of(_, bucket) {
    if last Store.find returned found { found is some(at) and bucket == at.bucket }
  }

  claim never allocates

  map.get(key)
}

// Each doubling or halving makes just one new subtable.
pub fn grows_by_one_copy(edit store: Store<Whole<Int>, Int>) {
  claim Subtable.new.calls.size == 1

  store.grow()
}

pub fn shrinks_by_one_copy(edit store: Store<Whole<Int>, Int>) {
  claim Subtable.new.calls.size == 1

  store.shrink()
}
