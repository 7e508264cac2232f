import ./pack { pack }
import ./parse { parse_truck }
import ./plan { Plan }
import ./samples { Sample }

// Says which identifier each frame has.
fn chosen(statements: Str) -> List<Text> {
  truck = parse_truck("bitrate 250000\nlimit 100%\n{statements}")
  layout = choose_ids(truck, pack(truck))
  expect Plan.checked(truck, layout) is not none
  layout.frames.map(frame => "{frame.name} {(frame.id else panic("it has one")).hex(1)}")
}

test "a sender's frames take its own identifiers, in rising order" {
  values = "value a struts 64 1s\nvalue b hoist 8 1s\nvalue c struts 64 10ms"
  expect chosen("{values}\nmessage M engine 1s 0x5\nfree struts 0x9 0x1\nfree hoist 0x3")
    == ["M 5", "struts.1 1", "struts.2 9", "hoist.1 3"]
}

test "a sender whose values fit in spare bits needs no identifier" {
  expect chosen("value a engine 8 1s\nmessage M engine 1s 0x5") == ["M 5"]
}

test "each sender that has too few is found" {
  values = "value a struts 64 1s\nvalue b hoist 8 1s\nvalue c struts 64 1s\nvalue d cab 8 1s"
  expect chosen("{values}\nfree struts 0x1\nfree hoist 0x2 0x3") fails TooFewIds {
    shortages: [
      Shortage { sender: "struts", needed: 2, free: 1 },
      Shortage { sender: "cab", needed: 1, free: 0 },
    ],
  }
}

test "identifiers change nothing else in a layout" (sample: Sample) {
  truck = parse_truck(sample.text(has_ids: true))
  layout = choose_ids(truck, pack(truck))
  expect Plan.checked(truck, layout) is not none
  expect Layout { ..layout, frames: layout.frames.map(frame => Frame { ..frame, id: none }) }
    == pack(parse_truck(sample.text()))
}
