// Claims about the package as an importer calls it. Nothing imports this file.
import ./retest { Finding, Pair, Queue, Reading, Suspect }
import ./retesting { is_sound }

// Nothing provides this, so the proofs cover any readings, and not just those of the demo.
pub port Meter {
  read(net: Str, pair: Pair) -> Reading
}

// Stands for any test program, since all that a sweep can do with the queue is to add nets to it.
pub fn test_board(suspects: [Suspect]) -> List<Finding> {
  claim succeeds == are_acceptable(suspects)
  claim if succeeds {
    result.size == suspects.size and every at, suspect in suspects { is_sound(result[at], suspect) }
  }

  retest.run((edit queue) => defer_all(edit queue, suspects))
}

fn defer_all(edit queue: Queue, suspects: [Suspect]) {
  claim if succeeds { queue.suspects() == (old queue).suspects() + suspects }
  claim if (old queue).suspects().is_empty() { succeeds == are_acceptable(suspects) }

  for at, suspect in suspects {
    invariant queue.suspects() == (old queue).suspects() + suspects[..at]

    queue.defer(suspect, pair => Meter.read(suspect.net, pair))
  }
}

spec fn are_acceptable(suspects: [Suspect]) -> Bool {
  every at, suspect in suspects {
    not suspect.failed.is_empty()
      and suspect.has_no_stray_pad()
      and every earlier in 0..at { suspects[earlier].net != suspect.net }
  }
}
