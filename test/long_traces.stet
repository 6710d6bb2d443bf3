// Runs traces of tens of thousands of retests on small nets. Choosing a pair has to take time in
// proportion to the net's size, however many retests have run.
import random
import retest { Pair, Reading, Suspect }
import ./bench { scripted }
import ./checks { check }
import ./samples { swept_as }

// Pads 1 to 300 were swept as a chain, and are all cut off from each other.
fn a_missing_plane_is_traced() -> Bool {
  suspect = swept_as(:chain, 300, 89_700, _ => true)
  start = Clock.monotonic()
  finding = scripted(suspect, :traced, _ => :failed)
  time = Clock.monotonic() - start
  Console.print("a missing plane: {finding.retests.size} retests in {time}")

  time < 10s
    and finding.verdict == :confirmed_open
    and finding.retests.size == 44_551
    and finding.trace is some(found)
    and found.is_finished
    and found.groups.size == 300
}

// A net of 200 pads, which breaks have cut into pieces, on a head that sometimes gives no reading.
data Shape {
  plane_pads: Int,  // The first piece has this many pads.
  piece_pads: Int,  // The others have this many.
  lists_passes: Bool,
  unread_percent: Int,
}

const shapes: List<Shape> = [
  Shape { plane_pads: 1, piece_pads: 1, lists_passes: true, unread_percent: 0 },
  Shape { plane_pads: 50, piece_pads: 1, lists_passes: true, unread_percent: 5 },
  Shape { plane_pads: 2, piece_pads: 2, lists_passes: false, unread_percent: 0 },
  Shape { plane_pads: 1, piece_pads: 1, lists_passes: true, unread_percent: 50 },
  Shape { plane_pads: 2, piece_pads: 2, lists_passes: true, unread_percent: 50 },
  Shape { plane_pads: 30, piece_pads: 3, lists_passes: false, unread_percent: 70 },
]

fn Shape.connects(self, pair: Pair) -> Bool {
  piece_of = [pair.low, pair.high].map(pad => max((pad - @plane_pads).floor_div(@piece_pads), -1))
  piece_of[0] == piece_of[1]
}

fn Shape.measure(self, pair: Pair) -> Reading {
  if Dice.percent() < @unread_percent { return :no_reading }
  if @connects(pair) { :passed } else { :failed }
}

// Traces the net with a second look, and returns the mean time of a retest.
fn Shape.time_per_retest(self, limit: Size) -> Duration {
  links = List.filled_by(199, i => Pair(i, i + 1))
  suspect = Suspect {
    net: "GND",
    pads: List.filled_by(200, i => i),
    failed: links.filter(link => not @connects(link)),
    passed: links.filter(link => @lists_passes and @connects(link)),
    limit,
  }

  start = Clock.monotonic()
  findings = with Dice = (SeededDice { rng: random.new(1) }) {
    retest.run(
      (edit queue) => queue.defer(suspect, pair => @measure(pair), :traced, second_look: true)
    )
  }

  (Clock.monotonic() - start) / findings[0].retests.size
}

// The factor leaves room for a busy machine.
fn keeps_its_pace(shape: Shape) -> Bool {
  (early, overall) = (shape.time_per_retest(limit: 100), shape.time_per_retest(limit: 1_000_000))
  Console.print("{shape}: {early} a retest at first, and {overall} overall")
  overall < early * 10
}

port Dice {
  percent() -> Int
}

shared type SeededDice { rng: random.Rng }

SeededDice is Dice {
  fn percent(edit self) -> Int { @rng.below(100) }
}

fn main() {
  for shape in shapes { check("{shape} keeps its pace", keeps_its_pace(shape)) }
  check("a missing plane is traced", a_missing_plane_is_traced())
}
