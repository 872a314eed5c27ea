// Whether the visitor has hold of something that mustn't be scrolled out from under them.

pub type Holder = pointer(Int) | key_on_slider

// A hold lasts a moment after its last holder has gone, and input.stet times that moment.
pub type Hold = free | held(List<Holder>) | letting_go

pub fn Hold.add(edit self, holder: Holder) { self = :held(@holders_but(holder) + [holder]) }

pub fn Hold.remove(edit self, holder: Holder) {
  others = @holders_but(holder)
  if others.is_empty() { @remove_all() } else { self = :held(others) }
}

pub fn Hold.remove_all(edit self) {
  if self is :held(_) { self = :letting_go }
}

fn Hold.holders_but(self, holder: Holder) -> List<Holder> {
  if self is :held(holders) { holders.filter(other => other != holder) } else { [] }
}
