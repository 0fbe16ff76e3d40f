// A snapshot's JSON reads back exactly. These functions also give `stet accept proved.stet` the
// types whose saved form it records.
part of proved

pub fn numbers_read_back(snapshot: Snapshot<Int, Text>) -> Snapshot<Int, Text> {
  claim succeeds and result == snapshot

  json.decode_saved<Snapshot<Int, Text>>(json.encode(snapshot))
}

pub fn texts_read_back(snapshot: Snapshot<Text, Text>) -> Snapshot<Text, Text> {
  claim succeeds and result == snapshot

  json.decode_saved<Snapshot<Text, Text>>(json.encode(snapshot))
}

pub fn records_read_back(snapshot: Snapshot<Slot, Event>) -> Snapshot<Slot, Event> {
  claim succeeds and result == snapshot

  json.decode_saved<Snapshot<Slot, Event>>(json.encode(snapshot))
}
