// What `age` does to its --out folder, which may hold earlier results and a tester's own files.
import file_details
import io
import sim
import server/scenarios {
  CommandResult, check_concurrent, read_file, read_file_bytes, run_command, write_file,
}
import ../main {
  age_briefly, age_small, refused, result_names, saved_results, small_volume, with_tool,
}

fn refused_to_replace(path: Str) -> CommandResult {
  refused("{path} isn't an earlier result, so it won't be replaced")
}

fn files_in(folder: Path) -> List<(Text, List<u8>?)> {
  io.list_names(folder).map(name => (name, read_file_bytes("{folder.display()}/{name}")))
}

// Whether these files all come from one run, and none is missing if the report is there.
fn is_part_of(found: [List<u8>?], whole: [List<u8>?]) -> Bool {
  for at, file in found {
    if file != whole[at] and (file is not none or found[0] is not none) { return false }
  }

  true
}

// What a tester may have done to a result. A place counts from the end of the result's beginning.
type Tampering =
  | left_alone
  | removed
  | cut(place: i8)
  | changed(place: i8)
  | swapped
  | made_folder
  | linked(is_to_result: Bool)
  | linked_to_nothing

// Returns whether `age` may still take the name.
fn tamper(earlier: [List<u8>], which: Int, tampering: Tampering) -> Bool {
  name = result_names[which]
  var contents = earlier[which]
  beginning = if name == "report.txt" { 14 } else { contents.find_or_end('\n') + 1 }
  io.remove("aged/{name}")
  match tampering {
    :left_alone => write_file("aged/{name}", contents)
    :removed => {}
    :cut(place) => write_file("aged/{name}", contents.first_items(max(beginning + place, 0)))
    :changed(place) => {
      contents[(beginning + place).clamp(0, contents.size - 1)] ^= 1
      write_file("aged/{name}", contents)
    }
    :swapped => write_file("aged/{name}", earlier[(which + 1) % 4])
    :made_folder => io.make_folders("aged/{name}")
    :linked(is_to_result) => {
      write_file("aged/kept/{name}", if is_to_result { contents } else { contents[1..] })
      file_details.make_symlink_below(io.Folder.open_to_edit("aged"), name, "kept/{name}")
    }
    :linked_to_nothing => file_details.make_symlink("lost", "aged/{name}")
  }

  match tampering {
    :cut(place) | :changed(place) => place >= 0
    else => tampering is :left_alone | :removed | :linked(true)
  }
}

fn expect_only_results_replaced(tamperings: [Tampering]) {
  with_tool(() => {
    _ = run_command("{age_briefly} --seed 2")
    newer = saved_results()
    _ = run_command(age_briefly)
    earlier = saved_results().filter_map(file => file)
    io.make_folders("aged/kept")

    var refusals = List<CommandResult>()
    for which, tampering in tamperings {
      if not tamper(earlier, which, tampering) {
        refusals.push(refused_to_replace("aged/{result_names[which]}"))
      }
    }

    (before, linked) = (files_in("aged"), files_in("aged/kept"))
    result = run_command("{age_briefly} --seed 2")
    expect files_in("aged/kept") == linked
    if refusals.is_empty() {
      expect result.exit_code == 0 and saved_results() == newer
    } else {
      expect refusals.has(result) and files_in("aged") == before
    }
  })
}

test "the results never overwrite the mix" with scenarios {
  with_tool(() => {
    write_file("history", "1 4K 1d")
    expect run_command("{age_small} --score 1 --mix history --out .")
      == refused("the results would overwrite the mix")
    expect read_file("history") == "1 4K 1d"
  })
}

test "a report that age didn't write is kept" with scenarios {
  with_tool(() => {
    write_file("aged/report.txt", "volume tests, week 2\n")
    expect run_command("{age_small} --score 0.7") == refused_to_replace("aged/report.txt")
    expect saved_results() == [copy "volume tests, week 2\n".bytes, none, none, none]
  })
}

test "a folder with a result's name stops the run before anything is removed" with scenarios {
  with_tool(() => {
    saved = small_volume()
    write_file("aged/volume", saved)
    write_file("aged/history/notes.txt", "mine\n")
    result = run_command("{age_small} --score 0.7")
    expect read_file_bytes("aged/volume") == saved
    expect result == refused_to_replace("aged/history")
  })
}

test "any folder is left as it was, unless each name is free or begins as its result does" (
  tamperings: [Tampering; 4],
) with scenarios {
  expect_only_results_replaced(tamperings)
}

test "a result is known by all of its beginning, and by nothing after that" with scenarios {
  var tamperings = [Tampering.left_alone; 4]
  tamperings[each(0..4)] =
    each(Tampering.cut(-1), :cut(0), :changed(-1), :changed(0), :removed, :linked(true))
  expect_only_results_replaced(tamperings)
}

test "a file that takes a result's name while the volume ages is kept" with scenarios {
  (name, operation) = (each(result_names), each(1..=40))
  with_tool(() => {
    io.make_folders("aged")
    (result, was_written) = sim.pause_at_file_operation(
      operation,
      1m,
      () => run_command(age_briefly),
      _ => {
        is_unsaved = files_in("aged").all(((_, contents)) => contents?.size == 0)
        if is_unsaved { write_file("aged/{name}", "mine") }
        is_unsaved
      },
    )

    if was_written == true {
      expect operation < 40  // So no operation was left out.
      expect result == refused_to_replace("aged/{name}") and read_file("aged/{name}") == "mine"
    }
  })
}

test "two runs into one folder act as if one came after the other" with scenarios {
  with_tool(() => check_concurrent("{age_small} --score 1", "{age_small} --score 1 --seed 2"))
}

test "whatever fails, the folder never mixes the results of two runs" with scenarios {
  with_tool(() => {
    _ = run_command("{age_briefly} --seed 2")
    newer = saved_results()
    _ = run_command(age_briefly)
    older = saved_results()

    var exit_code = 0
    simulate(() => exit_code = run_command("{age_briefly} --seed 2").exit_code)
    found = saved_results()
    expect is_part_of(found, older) or is_part_of(found, newer)
    if exit_code == 0 { expect found == newer }
  })
}
