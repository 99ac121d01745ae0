// Which files `pack` replaces, and how. test/outputs.py and test/streams.py try real links, pipes
// and descriptors.

import server/scenarios { CommandResult, check_all_or_nothing, read_file, run_command, write_file }
import ./samples { header }
import ./scenes {
  mixed_angles, older_file, pack_angles, refused, wells_csv, with_mixed_field, with_tool,
}

// ## Outputs that are refused

test "the surveys are refused as the output, under any name" with scenarios {
  with_tool(() => {
    expect run_command("pack wells.csv -o ./wells.csv")
      == refused("./wells.csv: the packed file would replace the surveys")
    expect read_file("wells.csv") == wells_csv
  })
}

test "the file of angles is refused as the output, under any name" with scenarios {
  with_mixed_field(() => {
    expect run_command("pack wells.csv -o ./angles.csv --angles angles.csv")
      == refused("./angles.csv: the packed file would replace the surveys")
    expect read_file("angles.csv") == mixed_angles
  })
}

fn not_replaced(file: Str) -> CommandResult {
  refused("{file}: it isn't a packed file, so pack won't replace it")
}

test "-o typed for --angles doesn't destroy the angles" with scenarios {
  with_mixed_field(() => {
    expect run_command("pack wells.csv -o angles.csv") == not_replaced("angles.csv")
    expect read_file("angles.csv") == mixed_angles
  })
}

table Opening | text: Str {
  nothing     | ""
  cut         | "OLDBOR"
  lower       | "oldbore"
  late        | " OLDBORE"
  survey      | header
  bare        | "OLDBORE"
  first       | "OLDBORE\u{1}"
  current     | "OLDBORE\u{2}"
}

test "whatever the output holds, it's replaced only if it's empty or a packed file" (
  opening: Opening,
  rest: List<u8>,
) with scenarios {
  contents = concat([opening.text, rest])
  with_tool(() => {
    accepted = run_command("pack wells.csv -o field")
    write_file("out", contents)
    printed = run_command("pack wells.csv -o out")
    if contents.is_empty() or contents.starts_with("OLDBORE") {
      expect printed == accepted
      expect scenarios.read_file_bytes("out") == scenarios.read_file_bytes("field")
    } else {
      expect printed == not_replaced("out") and scenarios.read_file_bytes("out") == contents
    }
  })
}

// ## Failures while saving

test "whatever fails while positions are packed, the file is the old one or the new"
    with scenarios {
  with_tool(() => {
    write_file("field", older_file)
    check_all_or_nothing("pack wells.csv -o field")
  })
}

test "whatever fails while angles are packed, the file is the old one or the new" with scenarios {
  with_mixed_field(() => {
    write_file("field", older_file)
    check_all_or_nothing(pack_angles)
  })
}
