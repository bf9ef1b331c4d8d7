// Processes and map files as sources.
import server/scenarios { run_command, write_file }
import ./tool { converter, high_warning, no_stack_warning, refusal, with_tool }

test "a number is a running process" with scenarios {
  with_tool(() => {
    expect run_command("map 42") == run_command("map saved")
    expect run_command("map 43") == refusal("process 43 isn't running, or has no memory of its own")
  })
}

test "a source or a range that can't be used is refused" with scenarios {
  with_tool(() => {
    write_file("empty", "")
    write_file("letter", "Dear Ann,\n")
    expect run_command("map lost") == refusal(`"lost": no such file or folder`)
    expect run_command("map letter") == refusal("letter: line 1: expected a line of /proc/PID/maps")
    write_file("low", "1000-2000 rw-p 0 00:00 0 [stack]\n")
    expect run_command("fit empty 1G --range 0-ffffffff") == refusal("empty: it has no mappings")
    expect run_command("map low") == refusal("nothing is mapped above 00010000, so give --range")
    expect run_command("map saved --range 9-1").exit_code == 2
  })
}

test "a copy that lacks its last lines gets a warning" with scenarios {
  with_tool(() => {
    write_file("cut", converter.lines()[..3].join("\n") + "\n")
    expect run_command("fit cut 3G --range 10000-ffffe000").stderr
      == no_stack_warning("cut") + high_warning(0x10000000)
  })
}

test "wherever a copy is cut, it's refused, warned of, or read as the whole one is" with scenarios {
  with_tool(() => {
    whole = run_command("map saved")
    for size in 0..converter.size {
      write_file("cut", converter[..size])
      run = run_command("map cut")
      expect run == whole
        or run.stderr == no_stack_warning("cut")
        or (run.exit_code == 2 and run.stdout == "")
    }
  })
}
