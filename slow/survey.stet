// Follows the advice for each call from every setting of Water and Tube, with whistles and a past
// that are picked at random. The bubbles are also sought by hand. It takes some minutes:
//
//     stet build slow/survey.stet && tmp/survey
import parallel
import random
import /site/src/design { Design }
import /site/src/listener { Call }
import /test/visitor { Way }

const tries = 20
const searches = Call.all.map(call => (call, Way.button)) + [(Call.bubbles, Way.by_hand)]

fn failures_from(fill: Int, bore: Int) -> List<Text> {
  var rng = random.new(fill * 100 + bore), failures = List<Text>()
  for (call, way) in searches {
    for _ in 0..tries {
      design = Design { ..visitor.any_design(edit rng), fill, bore }
      seed = rng.below(1_000_000_000)
      outcome = visitor.follow_advice(call, design, seed, way: way)
      if outcome != :found {
        whistles = "{design.cavity} and {design.second_cavity else 0} ml"
        failures.push(
          "{call.name}, {way.name}: {outcome.name} from {fill} ml, {bore} mm, {whistles}, seed {seed}"
        )
      }
    }
  }

  failures
}

fn main() -> u8 {
  jars = parallel.filled_by(121 * 19, i => failures_from(10 * (i % 121), 6 + i / 121))
  for failure in jars.flat_map(failures => failures) { Console.print(failure) }
  failed = jars.sum(failures => failures.size)
  Console.print("{failed} of {jars.size * searches.size * tries} searches failed")
  if failed == 0 { 0 } else { 1 }
}
