import crc
import random
import ./geometry { max_length }
import ./old_writer
import ./samples

fn sample_file(version: Int, count: Size) -> List<u8> {
  wells = samples.field(count)
  if version == 1 { old_writer.encode(wells) } else { samples.encode(wells) }
}

fn sample_plan() -> Plan {
  var rng = random.new(1)
  Plan(samples.crooked_bore(edit rng, 100_000, 3))
}

fn report_on(file: [u8], within: Length) -> Text {
  (nearby, unsurveyed) = answer(:loaded(file.list()), sample_plan(), within, :metres)
  (nearby + unsurveyed).into_text() else panic("a report is text")
}

test "a changed bit, a lost end or an added byte is refused, even where the search doesn't look" {
  file = sample_file(each(1, 2), 2)
  within = each(0, max_length)
  for at in 8..file.size {
    var changed = copy file
    changed[at] ^= u8(1) << (at % 8)
    expect report_on(changed, within) fails Damaged {}
    expect report_on(file[..at], within) fails Damaged {}
  }

  expect report_on(file + [0], within) fails Damaged {}
}

test "another kind of file or another version isn't recognized" {
  expect report_on(
    each("", "well,radius,depth\n", "OLDBORE\u{3}...."),
    0,
  ) fails packed.Unrecognized {}
}

// No checksum can stop a forger, so the report may be wrong, but the program has to stay up.
test "a changed file with a matching checksum is reported on or refused, with no panic" {
  file = sample_file(each(1, 2), 5)
  byte: u8 = each(0x00, 0x7f, 0xff)
  var refused = 0
  for at in 8..file.size - 4 {
    var forged = copy file[..file.size - 4]
    forged[at] = byte
    forged.put_le32(crc.crc32c(0, forged))
    _ = report_on(forged, max_length) catch Damaged(_) {
      refused += 1
      ""
    }
  }

  expect refused > 0
}

test "a search that's shared among cores lists every well" {
  count = min_jobs_for_cores * leaves_per_job
  expect report_on(sample_file(2, count), max_length).contains("or less: {count} of {count}\n")
}

test "a file of version 1 gives the same report" {
  (count, within) = (each(0, 1, 40), each(0, 20_000, max_length))
  expect report_on(sample_file(1, count), within) == report_on(sample_file(2, count), within)
}
