// Splits a truck into one packing problem for each sender, and solves it.
import ./bins { Bin, Gap, Item, is_packing }
import ./bound { least_traffic }
import ./bus { Frame }
import ./first_fill { first_fill }
import ./gaps {
  are_spare, fields_fit, gaps_by_sender, is_inside_one, is_spare, is_usable, usable_gaps,
}
import ./improve { improve }
import ./needless { are_in_order, drop_needless_frames, has_no_needless_frame }
import ./tally { tally }
import ./truck { Value, places_in_service }

// Senders never share a frame, so each is a problem of its own.
pub type Sender {
  pub readonly name: Text,
  pub readonly items: List<Item>,
  pub readonly gaps: List<Gap>,
}
  // Any gap that the search sees changes its course, so it mustn't see one that's of no use.
  claim every gap in @gaps { is_usable(gap, @items) }

pub spec fn is_new_value(item: Item, sender: Text, values: [Value]) -> Bool {
  values.get(item.value) is some(value)
    and value.in_service is none
    and value.sender == sender
    and value.width == item.width
    and value.period == item.period
}

pub spec fn Sender.is_part_of(self, values: [Value], frames: [Frame]) -> Bool {
  are_spare(@gaps, @name, values, frames)
    and every item in @items { is_new_value(item, @name, values) }
}

// Each run of the sender's spare bits that one of its items could use is inside one of its gaps.
spec fn Sender.has_all_usable_runs(self, values: [Value], frames: [Frame]) -> Bool {
  every run: Gap {
    if is_spare(run, @name, values, places_in_service(values), frames) and is_usable(run, @items) {
      is_inside_one(run, @gaps)
    }
  }
}

spec fn has_value(items: [Item], value: Int) -> Bool {
  any item in items { item.value == value }
}

// Returns the senders that have a new value, in the order of their first.
pub fn group_by_sender(values: [Value], frames: [Frame]) -> List<Sender> {
  proved require fields_fit(values, frames)
  claim never panics
  claim terminates
  claim every i, sender in result {
    sender.is_part_of(values, frames) and every j in 0..i { result[j].name != sender.name }
  }

  claim every i, value in values {
    if value.in_service is none {
      any sender in result { has_value(sender.items, i) }
    }
  }

  // Sealing one message leaves the others open: the search gets all the spare bits that it can use.
  claim every sender in result { sender.has_all_usable_runs(values, frames) }

  items = items_by_sender(values)
  gaps = gaps_by_sender(items.keys(), values, frames)
  var senders = List<Sender>()
  for name, own in items {
    senders.push(Sender { name, items: own, gaps: usable_gaps(gaps[name], own) })
  }

  senders
}

fn items_by_sender(values: [Value]) -> Map<Text, List<Item>> {
  claim every sender, own in result {
    every item in own { is_new_value(item, sender, values) }
  }

  claim has_new_values(result, values, values.size)

  var items = Map<Text, List<Item>>()
  for index, value in values {
    invariant has_new_values(items, values, index)

    if value.in_service is none {
      items.get_or_insert(value.sender, []).push(Item(index, value.width, value.period))
    }
  }

  items
}

spec fn has_new_values(items: Map<Text, List<Item>>, values: [Value], count: Int) -> Bool {
  every i, value in values {
    if i < count and value.in_service is none {
      items.get(value.sender) is some(own) and has_value(own, i)
    }
  }
}

// The fastest bins come first, since new frames are numbered in that order.
pub fn Sender.packing(self) -> List<Bin> {
  claim is_packing(result, @items, @gaps)
  claim has_no_needless_frame(result) and are_in_order(result)
  claim never panics except [tally]
  claim terminates

  drop_needless_frames(improve(first_fill(@items, @gaps), least_traffic(@items, @gaps)))
}
