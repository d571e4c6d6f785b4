import ./job { Celsius, Minutes }
import ./laminate { to_kelvin }

type HoldCount = Int where 1 <= it < 64
type Place = Int where 0 <= it < 1 << place_bits
data Sample { minutes: Minutes, celsius: Celsius, hold_count: HoldCount, place: Place }

fn Sample.pass(self) -> Pass { Pass { minutes: @minutes, peak_k: to_kelvin(F32(@celsius)) } }
fn Sample.entry(self) -> Entry { pack(@pass(), @hold_count, @place) }
fn Sample.order(self) -> (Int, Int, Int, Int) { (@minutes, @celsius, @hold_count, @place) }

test "an entry keeps what it's given, and sorts by it" (a: Sample, b: Sample) {
  expect pass_of(a.entry()) == a.pass() and place_of(a.entry()) == a.place
  expect (a.entry() < b.entry()) == (a.order() < b.order())
}
