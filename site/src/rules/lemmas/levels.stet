// What the proofs about the charge between known points need along the way.
part of levels

spec fn is_anchor(
  log: Logbook,
  marks: [Mark],
  counts: [Int],
  index: Int,
  spill: Int,
  it: Anchor,
) -> Bool {
  0 <= index < log.readings.size
    and marks.size == log.readings.size
    and counts.size == marks.size
    and it.at == log.readings[index].at
    and it.count == counts[index] - spill
    and it.level == if marks[index] == :full { 10_000 } else { 0 }
}

// What has been spilled by this reading, if a known point comes just before `first`.
spec fn spilled_on_leg(
  log: Logbook,
  battery: Battery,
  marks: [Mark],
  first: Int,
  scale: Scale,
  index: Int,
) -> Int {
  spilled(
    log,
    battery,
    marks,
    first - 1,
    if scale.from.level == 10_000 { 0 } else { scale.capacity },
    index,
  )
}

// The scale has the known points at the ends of the leg that begins at `first`, and its capacity.
spec fn is_scale_from(
  log: Logbook,
  battery: Battery,
  marks: [Mark],
  counts: [Int],
  runs: [Run],
  first: Int,
  scale: Scale,
) -> Bool {
  require every run in runs { run.empty < log.readings.size }

  (if is_unbroken(log, battery, first - 1, first) {
    is_anchor(log, marks, counts, first - 1, 0, scale.from)
  })
    and every last in first..log.readings.size {
      if is_leg(log, battery, marks, first, last) {
        has_before = is_unbroken(log, battery, first - 1, first)
        has_after = is_unbroken(log, battery, last, last + 1)
        scale.capacity == capacity_near(
          log,
          battery,
          runs,
          log.readings[if has_after { last + 1 } else { last }].at,
        )
          and (if has_after and not has_before {
            is_anchor(log, marks, counts, last + 1, 0, scale.from)
          })
          and if scale.to is some(to) {
            has_before
              and has_after
              and is_anchor(
                log,
                marks,
                counts,
                last + 1,
                spilled_on_leg(log, battery, marks, first, scale, last + 1),
                to,
              )
          } else {
            not (has_before and has_after)
          }
      }
    }
}

// The arithmetic on a leg that runs from full to empty, where only rounding makes the count miss.
pub proof fn a_run_has_no_drift(
  charge: Int,
  left: Int,
  elapsed: Int,
  length: Int,
  estimate: Estimate,
) {
  require 0 <= left <= charge and 0 < charge <= 9_000_000_000_000_000
  require 0 < elapsed < length <= 5_000_000_000

  spec counted = 10_000.0 + F64(left - charge) * 10_000.0 / F64(charge)
  spec missed = 0.0 - (10_000.0 + F64(-charge) * 10_000.0 / F64(charge))
  spec share = F64(left) / F64(charge) * 10_000.0

  require is_rounded(estimate, counted, missed * F64(elapsed) / F64(length))

  claim (F64(estimate.level) - share).abs() <= 1.0

  counts_down_to_its_share(charge, left)
  counts_down_to_its_share(charge, 0)
  rounds_near(counted, missed * F64(elapsed) / F64(length), share)
}

proof fn counts_down_to_its_share(charge: Int, left: Int) {
  require 0 <= left <= charge and 0 < charge <= 9_000_000_000_000_000

  spec counted = 10_000.0 + F64(left - charge) * 10_000.0 / F64(charge)
  spec share = F64(left) / F64(charge) * 10_000.0
  claim 0.0 <= share <= 10_000.001 and (counted - share).abs() <= 1e-6
  claim if left == 0 { (0.0 - counted).abs() <= 1e-6 }
}

proof fn rounds_near(counted: F64, correction: F64, share: F64) {
  require correction.abs() <= 1e-5, (counted - share).abs() <= 1e-6, 0.0 <= share <= 10_000.001
  claim (F64((counted + correction).round().to_int_clamped(0, 10_000)) - share).abs() <= 1.0
}
