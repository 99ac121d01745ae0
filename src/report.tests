import crc
import random
import ./approach
import ./fields { Damaged }
import ./geometry { max_length }
import ./samples

// No checksum can stop a forger, so the report may be wrong, but the program has to stay up.
test "a changed file with a matching checksum is reported on or refused, with no panic" {
  var rng = random.new(1)
  file = packed.encode(samples.crooked_wells(edit rng, 100_000, 5))
  plan = Plan(samples.crooked_bore(edit rng, 100_000, 3))
  byte: u8 = each(0x00, 0x7f, 0xff)
  var refused = 0
  for at in 8..file.size - 4 {
    var forged = copy file[..file.size - 4]
    forged[at] = byte
    forged.put_le32(crc.crc32c(0, forged))
    _ = on(packed.open(forged), plan, max_length) catch Damaged(_) {
      refused += 1
      ""
    }
  }

  expect refused > 0
}

test "a name can't move the cursor or start a line of its own" {
  expect unsurveyed_section([Unchecked { name: "A\u{1b}[2J\nB", map_distance: 0 }])
    .ends_with("\nA\u{fffd}[2J\u{fffd}B         0.000\n")
}

test "paths whose uncertainties just touch may collide" {
  clearance = each(-1, 0, 1)
  at = approach.Approach { micrometres: 5_000_000, plan_depth: 0, well_depth: 0 }
  text = nearby_section([Nearby { name: "A", radius: 0, clearance, approach: at }], 1, 10)
  expect text.contains("MAY COLLIDE") == (clearance != 1)
}
