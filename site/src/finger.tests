const landing = Landing { at: Point {}, is_braking: false }

test "a mouse sets a slider at once, and leaves nothing behind" {
  var finger = Finger.away
  finger.pointer_down()
  expect finger.allows(3)
  if each(true, false) { finger.pointer_up() } else { finger.cancel() }
  expect finger is :away
}

test "a touch is a tap only if its pointer came first" {
  has_pointer = each(true, false)
  var finger = Finger.away
  if has_pointer { finger.pointer_down() }
  finger.land(landing)
  expect not finger.allows(3)
  if has_pointer { finger.pointer_up() }
  expect finger.lift() == (if has_pointer { some(3) } else { none })
  expect finger is :away
}
