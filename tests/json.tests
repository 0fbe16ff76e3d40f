// Writes snapshots as JSON and reads them back, as an importer would.

import json { Json }
import partmap { Page, PartialMap, Piece, Range, Snapshot }
import ./helpers { Chat, Event, Slot, complete, first_page, saved_chat, snapshot }

// People have files like this one. Later versions have to read it, so never change it.
const first_form = `{"pieces":[`
  + `{"range":{"low":{"before":10},"high":{"before":15}},"revision":7,"is_complete":true,`
  + `"entries":[[12,"hi"]]},`
  + `{"range":{"low":{"before":15},"high":{"after":15}},"revision":8,"is_complete":true,`
  + `"entries":[]},`
  + `{"range":{"low":{"after":15},"high":{"before":24}},"revision":7,"is_complete":true,`
  + `"entries":[]},`
  + `{"range":{"low":{"before":24},"high":{"before":40}},"revision":9,"is_complete":false,`
  + `"entries":[[25,"old"]]}]}`

// Nor this, which has the other two edges.
const first_form_of_everything = `{"pieces":[`
  + `{"range":{"low":"start","high":"end"},"revision":1,"is_complete":true,"entries":[]}]}`

fn read(text: [u8]) -> Snapshot<Int, Text> { json.decode_saved<Snapshot<Int, Text>>(text) }

fn one_piece<K: Ordered + Copy + Owned, V: Owned>(
  range: Range<K>,
  revision: Int,
  take entries: List<(K, V)>,
) -> Snapshot<K, V> {
  var pieces = List<Piece<K, V>>()
  pieces.push(Piece { range, revision, is_complete: true, entries })
  Snapshot { pieces }
}

fn expect_round_trip<K: Ordered + Copy + Owned + Json, V: Owned + Equal + Json>(
  saved: Snapshot<K, V>,
) {
  expect json.decode_saved<Snapshot<K, V>>(json.encode(saved)) == saved
}

// Whichever reader the caller chooses.
fn expect_unreadable(text: [u8]) {
  expect read(text) fails json.Error { .. }
  expect json.decode<Snapshot<Int, Text>>(text) fails json.Error { .. }
  expect json.decode_strict<Snapshot<Int, Text>>(text) fails json.Error { .. }
}

test "what the first version saved can be read" {
  expect read(first_form) == saved_chat().save()
  expect read(first_form_of_everything) == one_piece<Int, Text>(Range.everything(), 1, [])
}

test "a snapshot is written in the form that README.md gives" {
  expect json.encode(saved_chat().save()) == first_form
  expect json.encode(one_piece<Int, Text>(Range.everything(), 1, [])) == first_form_of_everything
}

test "a deletion still holds after a restart" {
  var chat = Chat.new()
  chat.restore(read(json.encode(saved_chat().save())))
  expect chat.get(12) == :present("hi") and chat.get(15) == :absent
  expect chat.get(25) == :stale("old")
  expect chat.get(35) == :unknown and chat.revision_of(35) == 9

  expect "{chat.load(first_page())}" == "[[15, 15] at 8]"
  expect chat.get(15) == :absent
}

test "any snapshot reads back" (numbers: Snapshot<Int, Text>, texts: Snapshot<Text, Int?>) {
  expect_round_trip(numbers)
  expect_round_trip(texts)
}

test "the least and greatest keys and revisions read back" {
  least = Int.min_value()
  greatest = Int.max_value()
  range = Range<Int>.between(:before(least), :after(greatest))
  expect_round_trip(one_piece<Int, Text>(range, each(least, greatest), [
    (least, "a"),
    (greatest, "z"),
  ]))
}

test "a range with no key, and one with no ends, read back" {
  expect_round_trip(one_piece<Int, Text>(Range.between(:after(5), :before(6)), 1, []))
  expect_round_trip(one_piece<Int, Text>(Range.everything(), 1, [(1, "a")]))
}

test "text keys read back, whatever they hold" {
  key: Text = each("say \"hi\"\n🙂", "", "start", "end", "a\0")
  expect_round_trip(one_piece<Text, Text>(Range.only(key), 1, [(key, "a")]))
}

test "records and tuples read back" {
  slot = Slot { starts: Moment.epoch() + 1us, id: 1 }
  saved = one_piece<Slot, Event>(Range.only(slot), 1, [(slot, Event { title: "Fair" })])
  expect json.decode_saved<Snapshot<Slot, Event>>(json.encode(saved)) == saved
  expect_round_trip(one_piece<(Int, Text), F64>(Range.only((1, "a")), 1, [((1, "a"), 0.1)]))
}

test "a map whose values have no JSON can still be saved and restored" {
  var waits = PartialMap<Int, Duration>.new(), restored = PartialMap<Int, Duration>.new()
  _ = waits.load(Page { range: Range.only(1), revision: 1, entries: [(1, 5s)] })
  restored.restore(waits.save())
  expect restored.get(1) == :present(5s)
}

test "a known limit: a value that's too deep to read back by itself makes its snapshot unreadable" {
  depth = each(100, 101)
  var tree = json.Tree.null
  for _ in 0..depth { tree = :list([tree]) }

  saved = one_piece<Int, json.Tree>(Range.only(1), 1, [(1, tree)])
  if depth <= 100 {
    expect json.decode_saved<json.Tree>(json.encode(tree)) == tree
    expect json.decode_saved<Snapshot<Int, json.Tree>>(json.encode(saved)) == saved
  } else {
    expect json.decode_saved<json.Tree>(json.encode(tree)) fails json.Error { .. }
    expect json.decode_saved<Snapshot<Int, json.Tree>>(json.encode(saved)) fails json.Error { .. }
  }
}

// Reads back a snapshot whose second piece is bad, and says why it can't be restored.
fn refusal_of(take second: Piece<Int, Text>) -> Text {
  var chat = Chat.new()
  saved = read(json.encode(snapshot([complete(0, 10, 1, [(3, "a")]), second])))
  chat.restore(saved) catch bad {
    expect "{chat.save()}" == "snapshot([])"
    return "{bad}"
  }

  "it wasn't refused"
}

test "a piece with several faults reads back, and restoring names its first" {
  expect refusal_of(complete(9, 20, 1, [(25, "x")]))
    == "piece 1 of the snapshot starts before the previous one ends"

  expect refusal_of(complete(10, 20, 1, [(12, "x"), (12, "y"), (25, "z")]))
    == "entry 1 of piece 1 of the snapshot has the key of an earlier one"
}

test "text that's cut short fails to read" {
  for size in 0..first_form.size { expect_unreadable(first_form.bytes[..size]) }
}

test "a backward range fails to read" {
  ends = `"low":{"before":10},"high":{"before":15}`
  expect_unreadable(first_form.replace(ends, `"low":{"before":15},"high":{"before":10}`))
  expect_unreadable(first_form.replace(ends, `"low":{"after":10},"high":{"before":10}`))
  expect_unreadable(first_form.replace(ends, `"low":"end","high":"start"`))
}

test "malformed text fails to read" {
  for text in [`{}`, "[]", "null", `{"pieces":null}`] { expect_unreadable(text) }
  expect_unreadable(first_form + "}")
  expect_unreadable(first_form.bytes.replace("hi\"", [0xff, '"']))
  expect_unreadable(first_form.replace(`"is_complete":false,`, ""))
  expect_unreadable(first_form.replace(`"revision":9,`, ""))
  expect_unreadable(first_form.replace(`,"entries":[]`, ""))
  expect_unreadable(first_form.replace(`"entries":[]`, `"entries":null`))
  expect_unreadable(first_form.replace(`"revision":9`, `"revision":9,"revision":1`))
  expect_unreadable(first_form.replace(`"revision":9`, `"revision":9223372036854775808`))
  expect_unreadable(first_form.replace(`"revision":9`, `"revision":9.5`))
  expect_unreadable(first_form.replace(`[12,"hi"]`, `[12]`))
  expect_unreadable(first_form.replace(`{"after":15}`, `{"beside":15}`))
}
