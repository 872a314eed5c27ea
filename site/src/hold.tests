test "a hold lasts until its last holder has gone, however often a key repeats" {
  var hold = Hold.free
  for holder in [Holder.key_on_slider, :pointer(1), :key_on_slider, :pointer(2)] {
    hold.add(holder)
  }

  hold.remove(:key_on_slider)
  hold.remove(:pointer(2))
  expect hold == :held([:pointer(1)])
  hold.remove(:pointer(1))
  expect hold is :letting_go
}

test "letting go of nothing neither begins a hold nor ends one" {
  before = each(Hold.free, Hold.letting_go)
  var hold = copy before
  hold.remove(:pointer(1))
  hold.remove_all()
  expect hold == before
}
