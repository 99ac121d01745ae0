import crc
import random
import ./fields { Damaged }
import ./geometry { max_length }
import ./samples

// No checksum can stop a forger, so the report may be wrong, but the program has to stay up.
test "a changed file with a matching checksum is reported on or refused, with no panic" {
  var rng = random.new(1)
  file = packed.encode(samples.crooked_wells(edit rng, 100_000, 5))
  plan = Plan(samples.crooked_bore(edit rng, 100_000, 3))
  byte: u8 = each(0x00, 0x7f, 0xff)
  for at in 8..file.size - 4 {
    var forged = copy file[..file.size - 4]
    forged[at] = byte
    forged.put_le32(crc.crc32c(0, forged))
    _ = on(packed.open(forged), plan, max_length) catch Damaged(_) { "" }
  }
}

test "a name can't move the cursor or start a line of its own" {
  expect unsurveyed_section([Unsurveyed { name: "A\u{1b}[2J\nB" }])
    .ends_with("\nA\u{fffd}[2J\u{fffd}B\n")
}
