// `room watch`, when nothing goes wrong with the disk or with access to the process.
import server/scenarios { read_file, remove_file, run_command, wait, write_file }
import ../fixtures { stat_text }
import ./tool {
  Ending, converter, refusal, start_watch, tile_line, to_seconds, watch_report, with_tool,
}

test "watch shows each change, and at its end says when the blockers appeared" with scenarios {
  ending = each(Ending.all)
  with_tool(() => {
    watcher = start_watch(if ending is :enough_samples { "1.5G --samples 4" } else { "1.5G" })
    match ending {
      :enough_samples => {}
      :interrupted => watcher.signal(:int)
      :process_ends => remove_file("/proc/42/maps")
      :id_is_reused => write_file("/proc/42/stat", stat_text(start_time: 900))
    }

    expect watcher.wait_for_exit(1m) == 0
    expect to_seconds(watcher.stdout()) == watch_report and watcher.stderr() == ""
  })
}

test "watch gives an address for each buffer that it says would fit" with scenarios {
  with_tool(() => {
    expect run_command("watch 42 1000M 1.25G --align 1M --samples 1").stdout
      .lines()[1]
      .ends_with("  fit at a0100000-de900000, 10000000-60000000")
  })
}

test "watch skips a sample whose map stays torn, and dates a growing mapping" with scenarios {
  with_tool(() => {
    watcher = start_watch("--samples 5")
    write_file("/proc/42/maps", converter + tile_line)
    wait(1m)
    write_file("/proc/42/maps", converter.replace("-60010000", "-60020000"))

    expect watcher.wait_for_exit(1m) == 0
    expect watcher.stdout().contains("(sample 3), last grew in sample 5\n")
    expect watcher.stderr()
      == "room: skipped a sample, since process 42 changed its map every time that it was read\n"
  })
}

test "watch doesn't run forever when --sample is typed for --samples" with scenarios {
  with_tool(() => {
    run = run_command("watch 42 --sample 2")
    expect run.exit_code == 2 and run.stderr.contains("watch takes --samples, and not --sample")
  })
}

test "watch refuses a process that's not there" with scenarios {
  with_tool(() => {
    write_file("/proc/42/maps", "")
    expect run_command("watch 42")
      == refusal("process 42 isn't running, or has no memory of its own")
  })
}

test "watch records each sample, but never over another file" with scenarios {
  with_tool(() => {
    expect start_watch("--samples 4 -o session").wait_for_exit(1m) == 0
    expect read_file("session")?.lines().size == 4

    expect run_command("watch 42 -o saved") == refusal(`"saved": it already exists`)
    expect read_file("saved") == converter
  })
}
