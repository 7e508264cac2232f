// Every count in the packer that grows with the input goes through here, which is the only place
// where it can panic. The largest is the traffic, which has room for 15 million frames at 1us.
pub fn tally(edit count: Int, more: Int) {
  count = count.checked_add(more) else panic("a sender has too many values")
}
