// The package has no format of its own, so its messages have to fit into its users'.

import bytes { Bytes }
import json { Json }
import listening { Query, Report, Timing }

type Packet = report(Report<Text, u32>) | query(Query<Text, u32>)
Packet is Bytes
Packet is Json

test "a message reads back the same from bytes and from JSON" (packet: Packet) {
  expect bytes.try_decode<Packet>(bytes.encode(packet)) == packet
  expect json.try_decode<Packet>(json.encode(packet)) == packet
}

test "a query that would have gateways ask without a pause is refused as it's read" {
  text = json.encode(Packet.query(Query { from: 1, timing: Timing {}, check: none }))
  expect json.try_decode<Packet>(text.replace("125000000", "0")) is none
}
