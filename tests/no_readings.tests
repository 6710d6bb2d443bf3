// Retests that give no reading, because the head is broken, blocked or out of time.
import retest { Mode, Pair, Reading, Verdict }
import /test/bench { scripted }
import /test/samples { chain, named, swept }

test "a net that gives no reading has 50 retests, whatever its limit" {
  finding = scripted(chain(4, [2], limit: 40_000), each(Mode.all), _ => :no_reading)
  expect finding.retests.size == 50 and finding.verdict == :unresolved(:no_readings)
}

test "a limit of 50 is reached first" {
  finding = scripted(chain(4, [2], limit: 50), each(Mode.all), _ => :no_reading)
  expect finding.retests.size == 50 and finding.verdict == :unresolved(:limit_reached)
}

test "second looks stop too, and the net still has no untried pair" {
  finding = scripted(chain(2, [1], limit: 99), each(Mode.all), _ => :no_reading, second_look: true)
  expect finding.retests.size == 50 and finding.verdict == :unresolved(:no_untried_pair)
}

test "a reading resets the count" {
  suspect = swept(4, [Pair(1, 2), Pair(1, 3), Pair(1, 4)], limit: 200)
  finding = scripted(
    suspect,
    :traced,
    at => if at % 50 == 49 { :passed } else { :no_reading },
    second_look: true,
  )
  expect finding.verdict == :clean and finding.retests.size == 150
}

test "groups that were shown apart before the readings stopped still confirm the open" {
  suspect = chain(4, [2], limit: 99)
  finding = scripted(suspect, :traced, at => if at == 0 { :failed } else { :no_reading })
  expect finding.verdict == :confirmed_open and finding.retests.size == 51
  expect finding.trace?.is_finished == false
}

test "each net has its own count" {
  (suspect, mode) = (chain(4, [2], limit: 99), each(Mode.all))
  findings = retest.run((edit queue) => {
    queue.defer(named("A", suspect), _ => :no_reading, mode)
    queue.defer(named("B", suspect), _ => :no_reading, mode)
    queue.defer(named("C", suspect), _ => :passed, mode)
  })

  expect findings.map(finding => finding.retests.size) == [50, 50, 1]
}

test "a reading on the 50th retest still settles an ordinary net" {
  (last, verdict) = each((Reading.passed, Verdict.clean), (Reading.failed, Verdict.confirmed_open))
  suspect = chain(4, [2], limit: 60)
  finding = scripted(suspect, :ordinary, at => if at < 49 { :no_reading } else { last })
  expect finding.verdict == verdict and finding.retests.size == 50
  expect finding.retests[49].pair == Pair(2, 4)
}
