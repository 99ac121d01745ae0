// What happens if another program changes a file while it's being read.

import sim
import tasks
import server/scenarios { CommandResult, read_file, run_command, write_file }
import ./inputs { block_size }
import ./pack { min_size_for_cores }
import ./samples { angles_header, header }
import ./scenes { first_line, near_command, older_file, plan_csv, with_packed_field, with_tool }

// Runs a command once for each of its file operations, just before which another program rewrites
// the file. Returns what `outcome_of` makes of the runs, leaving out any that's like the one
// before.
fn outcomes_of_rewriting(
  file: Str,
  before: [u8],
  after: [u8],
  command: Str,
  outcome_of: fn(CommandResult) -> Text,
) -> List<Text> {
  var outcomes = List<Text>()
  for operation in 1..1000 {
    write_file(file, before)
    (printed, rewrite) = sim.pause_at_file_operation(
      operation,
      1m,
      () => run_command(command),
      _ => {
        _ = tasks.sleep(1s)
        write_file(file, after)
      },
    )

    if rewrite is none { break }
    outcomes.push(outcome_of(printed))
  }

  outcomes.dedup()
  outcomes
}

fn has_changed(file: Str) -> Text { "1 oldbores: {file}: it has changed since it was read" }

fn listed(count: Int) -> Text {
  "0 Surveyed wells with a clearance of 17.500 m or less: {count} of 3"
}

// The checksum can't see either change, since the bytes that it covers stay the same.
test "a packed file that's rewritten or grows while it's searched gives no report" with scenarios {
  with_packed_field(() => {
    file = scenarios.read_file_bytes("field") else panic("pack wrote no file")
    expect outcomes_of_rewriting("field", file, file, near_command, first_line)
      == [listed(2), has_changed("field")]
    expect outcomes_of_rewriting("field", file, file + [0], near_command, first_line)
      == ["1 oldbores: field: it's damaged, so pack the surveys again", has_changed("field")]
  })
}

test "a plan that changes while it's read gives no report" with scenarios {
  with_packed_field(() => {
    moved = plan_csv.replace("260,0,0,-250", "026,0,0,-016")
    expect outcomes_of_rewriting("plan.csv", plan_csv, moved, near_command, first_line)
      == [listed(1), has_changed("plan.csv"), listed(2)]
  })
}

test "angles that change while they're read give no report" with scenarios {
  with_packed_field(() => {
    write_file("plan.csv", header + "Plan,1.5,0,0,0,10\n")
    (before, after) = (angles_header + "Plan,260,0,", angles_header + "Plan,026,0,")
    command = near_command + " --angles angles.csv"
    expect outcomes_of_rewriting("angles.csv", before, after, command, first_line)
      == [listed(1), has_changed("angles.csv"), listed(2)]
  })
}

// A small file is read in order, and a large one on all cores. Each row has 4,096 bytes, so a
// block ends with a row, and a file that's cut short there still looks whole.
test "surveys that change while they're read aren't packed" with scenarios {
  set_time_limit(120s)
  count = each(block_size, min_size_for_cores) / 4096 + 9
  rows = List.filled_by(count, n => "W{n},,,,,".pad_end(4095) + "\n")
  before = header.trim().pad_end(4095) + "\n" + rows.join("")
  (after, left) = each((copy before[..2 * 4096], 1), (before.replace("W", "V"), count))
  with_tool(() => {
    write_file("field", older_file)
    outcomes = outcomes_of_rewriting("in.csv", before, after, "pack in.csv -o field", printed => {
      expect (read_file("field") == older_file) == (printed.exit_code != 0)
      write_file("field", older_file)
      first_line(printed).cut_text(" unsurveyed").0
    })

    // Reading in order notices by itself that a file has shrunk.
    refusals: List<Text> = if before.size < min_size_for_cores and after.size < before.size {
      [has_changed("in.csv"), "1 oldbores: in.csv: it's busy", has_changed("in.csv")]
    } else {
      [has_changed("in.csv")]
    }

    expect outcomes[1..outcomes.size - 1] == refusals
    expect outcomes.first() == "0 Packed 0 surveyed and {left}"
    expect outcomes.last() == "0 Packed 0 surveyed and {count}"
  })
}
