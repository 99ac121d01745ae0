// Packing a file of many blocks, and packing angles.

import server/scenarios { run_command, write_file }
import ./samples { angles_header, header }
import ./scenes { check_refusal, large_csv, open_quote, pack_angles, refused, wells_csv, with_tool }

// ## Large files

test "a large file is read on several cores, and its lines are still counted" with scenarios {
  with_tool(() => {
    text = large_csv()
    write_file("large.csv", text)
    expect run_command("pack large.csv -o field").stdout.starts_with("Packed 4 surveyed and 0 un")
    expect run_command("near field plan.csv --within 0").stdout.contains("or less: 3 of 4")

    write_file("large.csv", text + "W0,1,99,0,0,0,\n")
    line = text.count("\n") + 1
    expect run_command("pack large.csv -o field")
      == refused("large.csv: line {line}: depth isn't greater than on this well's last row")
  })
}

// The next block may start with the note's second line, which is a bad row too.
test "a note of two lines is refused at its first, wherever a block starts" with scenarios {
  text = large_csv()
  at = each(1, 2) * block_size + each(-2, -1, 0)
  line = text[..at].count("\n") + 1
  check_refusal(text[..at] + "\n" + text[at + 1..], "line {line}: {open_quote}")
}

// One long empty row takes up the room, before the header or after it.
test "a large file is read to its last byte, wherever its last row starts" with scenarios {
  (first, second) = each(("", header), (header, ""))
  start = min_size_for_cores + each(-1, 0, 1)
  before = first.pad_end(start - second.size - 1) + "\n" + second
  with_tool(() => {
    write_file("large.csv", before + "U,,,,,")
    expect run_command("pack large.csv -o field").stdout.starts_with("Packed 0 surveyed and 1 un")

    write_file("large.csv", before + "U")
    expect run_command("pack large.csv -o field")
      == refused("large.csv: line 3: a row has a different number of cells than the header")
  })
}

test "no row is read twice if the header is in a later block" with scenarios {
  with_tool(() => {
    write_file("large.csv", " ".repeat(block_size) + "\n" + wells_csv + " ".repeat(block_size))
    expect run_command("pack large.csv -o field").stdout.starts_with("Packed 3 surveyed and 2 un")
  })
}

// ## Angles

// The sizes are those at which a track is packed or cut into runs.
test "a well that never bends packs to the same bytes as its positions" with scenarios {
  count = each(1, 2, 31, 32, 256, 257, 258, 300, 513)
  rows = List.filled_by(count, n => "A,2,{10 * n},7,{5 * n},{-8.660254038 * F64(n)}\n")
  with_tool(() => {
    write_file("positions.csv", header + rows.join(""))
    write_file("wells.csv", header + rows[0])
    write_file(
      "angles.csv",
      angles_header + List.filled_by(count, n => "A,{10 * n},30,0\n").join(""),
    )
    expect run_command(pack_angles) == run_command("pack positions.csv -o same")
    expect scenarios.read_file_bytes("field") == scenarios.read_file_bytes("same")
  })
}
