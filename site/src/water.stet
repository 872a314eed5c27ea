// Where the water is. It's poured in whole millilitres and counted in whole microlitres, so no
// rounding in the physics can make or lose any.

pub const microlitres_per_ml = 1000

pub type Place = spout | tube | bird | spill

// `poured` is in millilitres, and the four places are in microlitres. Other files can't write these
// fields, so the methods here are the only ways that water moves.
pub type Water {
  pub readonly poured: Int = 0,
  pub readonly spout: Int = 0,
  pub readonly tube: Int = 0,
  pub readonly bird: Int = 0,
  pub readonly spill: Int = 0,
}
  claim @spout + @tube + @bird + @spill == @poured * 1000
  claim @spout >= 0 and @tube >= 0 and @bird >= 0 and @spill >= 0

pub fn Water.new() -> Water { Water {} }

pub fn Water.at(self, place: Place) -> Int {
  match place {
    :spout => @spout
    :tube => @tube
    :bird => @bird
    :spill => @spill
  }
}

// Pours whole millilitres in at the spout.
pub fn Water.pour(edit self, ml: Int) {
  require ml >= 0
  claim @poured == old @poured + ml
  claim @tube == old @tube and @bird == old @bird and @spill == old @spill

  @poured += ml
  @spout += ml * microlitres_per_ml
}

// Takes whole millilitres back out. The spill goes first, and then whatever is easiest to reach.
pub fn Water.take_back(edit self, ml: Int) {
  require 0 <= ml <= @poured
  claim @poured == old @poured - ml
  claim every place: Place { @at(place) <= old @at(place) }
  claim if @spill > 0 {
    @spout == old @spout and @tube == old @tube and @bird == old @bird
  }

  wanted = ml * microlitres_per_ml
  from_spill = min(wanted, @spill)
  from_spout = min(wanted - from_spill, @spout)
  from_bird = min(wanted - from_spill - from_spout, @bird)
  @poured -= ml
  @spill -= from_spill
  @spout -= from_spout
  @bird -= from_bird
  @tube -= wanted - from_spill - from_spout - from_bird
}

// Moves up to `wanted` microlitres, and returns how many there were to move.
pub fn Water.move(edit self, from: Place, to: Place, wanted: Int) -> Int {
  require from != to
  claim result == min(max(wanted, 0), old @at(from))
  claim @poured == old @poured
  claim @at(from) == old @at(from) - result and @at(to) == old @at(to) + result
  claim every other: Place { other == from or other == to or @at(other) == old @at(other) }

  amount = min(max(wanted, 0), @at(from))
  @spout += gain(:spout, from, to, amount)
  @tube += gain(:tube, from, to, amount)
  @bird += gain(:bird, from, to, amount)
  @spill += gain(:spill, from, to, amount)
  amount
}

fn gain(place: Place, from: Place, to: Place, amount: Int) -> Int {
  if place == to { amount } else if place == from { -amount } else { 0 }
}

// Whether water has come in at the spout since `before`, from the jug or back from the spill.
pub fn Water.has_gained_on(self, before: Water) -> Bool {
  @poured > before.poured or (@poured == before.poured and @spill < before.spill)
}

// The four places in whole millilitres, for a person to read.
pub data Tally { spout: Int, tube: Int, bird: Int, spill: Int }

// Rounding each place by itself could show a total that's a millilitre out, so this rounds the
// running totals. The steadiest places come first, so that their figures don't flicker.
pub fn Water.tally(self) -> Tally {
  claim result.spout + result.tube + result.bird + result.spill == @poured
  claim is_within_a_ml(result.spout, @spout) and is_within_a_ml(result.tube, @tube)
  claim is_within_a_ml(result.bird, @bird) and is_within_a_ml(result.spill, @spill)

  up_to_spill = nearest_ml(@spill)
  up_to_tube = nearest_ml(@spill + @tube)
  up_to_bird = nearest_ml(@spill + @tube + @bird)
  Tally {
    spill: up_to_spill,
    tube: up_to_tube - up_to_spill,
    bird: up_to_bird - up_to_tube,
    spout: @poured - up_to_bird,
  }
}

spec fn is_within_a_ml(ml: Int, microlitres: Int) -> Bool { -1000 < ml * 1000 - microlitres < 1000 }

fn nearest_ml(microlitres: Int) -> Int {
  (microlitres + microlitres_per_ml / 2) / microlitres_per_ml
}
