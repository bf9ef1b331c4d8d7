// A watch whose recording fails or is shortened, or whose process can no longer be read.
import server/scenarios {
  CommandResult, main_host, read_file, read_file_bytes, remove_file, run_command, start_command,
  wait, write_file,
}
import ../fixtures { Few }
import ./tool {
  Ending, converter, pass_samples, refusal, start_watch, tile_line, to_seconds, watch_report,
  with_tool,
}

fn failed_write_warning(reason: Str, last_saved: Int) -> Text {
  "room: \"session\": {reason}, so the recording is incomplete, "
    + "and the last sample saved is {last_saved}\n"
}

test "a watch goes on to its report when the disk fills, and says where the recording stops"
    with scenarios {
  with_tool(() => {
    write_file("/proc/42/maps", converter.replace(tile_line, ""))
    watcher = start_command("watch 42 1.5G --every 1m --samples 4 -o session")
    wait(90s)
    write_file("/proc/42/maps", converter)
    scenarios.set_disk_fault(:full)

    expect watcher.wait_for_exit(5m) == 2
    expect to_seconds(watcher.stdout()) == watch_report
    expect watcher.stderr() == failed_write_warning("the disk is full", last_saved: 2)
    expect run_command("blockers session").stdout.starts_with("Sample:       2,")
  })
}

test "a watch fails at once if its first sample can't be saved" with scenarios {
  with_tool(() => {
    expect run_command("watch 42 -o lost/session")
      == refusal(`"lost/session": no such file or folder`)

    scenarios.set_disk_fault(:full)
    expect run_command("watch 42 -o session") == refusal(`"session": the disk is full`)
  })
}

table DiskTrouble | reason: Str {
  no_space        | "the disk is full"
  size_limit      | "it's too large"
  bad_sync        | "the system reported an error"
}

// Lets a write get this far, which is less than a line of a recording.
fn start_trouble(trouble: DiskTrouble, bytes_left: Int) {
  main_host().edit_disk(disk => match trouble {
    :no_space => disk.free_bytes = bytes_left
    :size_limit => disk.max_file_size = disk.files["session"].size + bytes_left
    :bad_sync => disk.failing_syncs = 1
  })
}

fn end_trouble() {
  main_host().edit_disk(disk => {
    disk.free_bytes = 1 << 20
    disk.max_file_size = 1 << 20
  })
}

test "however and whenever a recording fails, the watch is like one that makes none" (
  earlier: List<Few>,
  unsaved: Few,
  later: List<Few>,
  trouble: DiskTrouble,
  tens_of_bytes_left: Few,
  does_recover: Bool,
) with scenarios {
  saved = 1 + earlier.first_items(3).size
  with_tool(() => {
    plain = start_command("watch 42 1.5G --every 1m")
    recorded = start_command("watch 42 1.5G --every 1m -o session")
    wait(30s)
    pass_samples(earlier.first_items(3))
    history = run_command("history session 1.5G")

    start_trouble(trouble, 10 * tens_of_bytes_left)
    pass_samples([unsaved])
    warning = failed_write_warning(trouble.reason, last_saved: saved)
    expect recorded.stderr() == warning
    contents = read_file_bytes("session")

    if does_recover { end_trouble() }
    pass_samples(later.first_items(3))
    for watcher in [plain, recorded] { watcher.signal(:int) }
    expect plain.wait_for_exit(1m) == 0 and recorded.wait_for_exit(1m) == 2
    expect to_seconds(recorded.stdout()) == to_seconds(plain.stdout())
    expect recorded.stderr() == warning and read_file_bytes("session") == contents
    expect run_command("history session 1.5G --sample {saved}").stdout == history.stdout
  })
}

const shortened_warning =
  "room: session: it was cut short during the watch, so the recording is incomplete\n"

test "a watch whose recording is emptied says so, goes on to its report, and exits with 2"
    with scenarios {
  with_tool(() => {
    write_file("/proc/42/maps", converter.replace(tile_line, ""))
    watcher = start_command("watch 42 1.5G --every 1m --samples 4 -o session")
    wait(90s)
    write_file("/proc/42/maps", converter)
    main_host().edit_disk(disk => disk.files["session"].clear())

    expect watcher.wait_for_exit(5m) == 2
    expect to_seconds(watcher.stdout()) == watch_report and watcher.stderr() == shortened_warning
    expect read_file("session") == ""
  })
}

// A file that's cut may be as long as it was, or longer, by the time that the watch looks.
type Refill = nothing | zeros | other_lines

fn shorten_recording(bytes_lost: Int, refill: Refill) {
  main_host().edit_disk(disk => {
    edit contents = disk.files["session"]
    size = contents.size
    contents.truncate(max(size - bytes_lost, 0))
    match refill {
      :nothing => {}
      :zeros => contents.grow_to(size, 0)
      :other_lines => contents.extend("-\n".repeat(size))
    }
  })
}

test "however and whenever a recording is cut short, the watch says so once, and exits with 2" (
  earlier: List<Few>,
  later: List<Few>,
  extra_bytes_lost: u8,
  refill: Refill,
) with scenarios {
  is_emptied = each(false, true)
  ending = each(Ending.interrupted, Ending.process_ends)
  with_tool(() => {
    plain = start_command("watch 42 1.5G --every 1m")
    recorded = start_command("watch 42 1.5G --every 1m -o session")
    wait(30s)
    pass_samples(earlier.first_items(3))
    shorten_recording(if is_emptied { 1 << 20 } else { 1 + Int(extra_bytes_lost) }, refill)
    contents = read_file_bytes("session")

    for tile in later.first_items(2) {
      pass_samples([tile])
      expect recorded.stderr() == shortened_warning
    }

    if ending is :interrupted {
      for watcher in [plain, recorded] { watcher.signal(:int) }
    } else {
      remove_file("/proc/42/maps")
    }

    expect plain.wait_for_exit(1m) == 0 and recorded.wait_for_exit(1m) == 2
    expect to_seconds(recorded.stdout()) == to_seconds(plain.stdout())
    expect recorded.stderr() == shortened_warning and read_file_bytes("session") == contents
  })
}

const denial = "room: \"/proc/42/maps\": access is denied\n"

fn deny(path: Str) { main_host().edit_disk(disk => disk.denied = [path]) }

test "a watch that may no longer read its process gives its report, and then the error"
    with scenarios {
  with_tool(() => {
    watcher = start_watch("1.5G")
    deny("/proc/42/maps")
    expect watcher.wait_for_exit(1m) == 2
    expect to_seconds(watcher.stdout()) == watch_report and watcher.stderr() == denial

    // With no sample, there's nothing to report.
    expect run_command("watch 42") == CommandResult { exit_code: 2, stderr: denial }
  })
}

type ReadTrouble = map_denied | stat_denied | map_garbled | stat_garbled

test "however and whenever reading fails, the report is that of a watch that was stopped then" (
  tiles: List<Few>,
  trouble: ReadTrouble,
  is_disk_full: Bool,
) with scenarios {
  with_tool(() => {
    stopped = start_command("watch 42 1.5G --every 1m")
    watcher = start_command("watch 42 1.5G --every 1m -o session")
    wait(30s)
    if is_disk_full { start_trouble(:no_space, bytes_left: 0) }
    pass_samples(tiles.first_items(3))
    warnings = watcher.stderr()
    stopped.signal(:int)
    expect stopped.wait_for_exit(1s) == 0

    match trouble {
      :map_denied => deny("/proc/42/maps")
      :stat_denied => deny("/proc/42/stat")
      :map_garbled => write_file("/proc/42/maps", "Dear Ann,\n")
      :stat_garbled => write_file("/proc/42/stat", "Dear Ann,\n")
    }

    expect watcher.wait_for_exit(1m) == 2
    expect to_seconds(watcher.stdout()) == to_seconds(stopped.stdout())
    expect watcher.stderr() == warnings + run_command("map 42").stderr
  })
}
