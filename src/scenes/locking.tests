// Commands that overlap, on one machine or two, and the lock that makes them wait.
import file_details
import io
import system
import unix { FileControl, FileInfo }
import server/scenarios {
  check_concurrent, main_host, read_file, remove_file, run_command, start_command, write_file,
}
import ../main
import ./harness { run_file, sweep, with_gas, with_tool, write_list, write_with_defaults }

with scenarios

// As between two machines on NFS or SMB, a lock on a folder keeps nobody out.
type NetworkDisk { folder_lock: FileControl.flock = :done, sharing_error: system.FsError? = none }

NetworkDisk is FileControl {
  fn flock(self, f: system.OpenFile, mode: system.Lock) -> FileControl.flock {
    if FileInfo.stat_of(f) is :ok(found) and found.kind is :folder { return @folder_lock }
    FileControl.flock(f, mode)
  }

  fn chmod_in(self, at: system.OpenFile, name: [u8], mode: Int) -> FileControl.chmod_in {
    if mode == 0o666 and @sharing_error is some(reason) { return :failed(reason) }
    FileControl.chmod_in(at, name, mode)
  }

  forward reopen, check_write_access_in, open_append, append, set_crash_log, set_crash_file
  forward make_pipe_in, remove_in, remove_folder_in, rename_new_in, swap_in, link_in, symlink_in
  forward any_link_in, chown_in, set_times_in, sync_filesystem, send_to_drive
  forward set_attribute, clone_file
}

// Each command runs as if on a machine of its own.
fn with_cluster(disk: NetworkDisk = NetworkDisk {}, scene: fn()) {
  scenarios.run(() => with FileControl = disk { main.main() }, autostart: false, () => {
    for value in 0..=2 { write_file("a{value}", "\{\"a\": {value}}") }
    scene()
  })
}

fn lock_mode() -> Int? { file_details.metadata("out/runs.lock", follow: false)?.mode }

test "two commands at once act as if one ran after the other" {
  with_tool(
    () => check_concurrent(each("grown out", "-n grown out"), each("other out", "-n other out"))
  )
}

test "two commands at once can't record different defaults, or lose one" {
  with_tool(() => {
    sweep("small out")
    write_with_defaults(`"gas": 0`, with_gas)
    write_file("rival", `{"$defaults": {"gas": 1}, ` + with_gas + `}`)
    check_concurrent("in out", each("rival out", "grown out"))
  })
}

test "two machines don't give two runs one number" {
  with_cluster(() => {
    sweep("a0 out")
    check_concurrent("a1 out", "a2 out")
  })
}

type FolderAge = missing | from_older_sweep | current

test "commands on two machines act as if one ran after the other, whatever the folder's age" {
  set_time_limit(120s)
  with_cluster(() => {
    match each(FolderAge.all) {
      :missing => {}
      :from_older_sweep => write_list([`{"a": 0}`])
      :current => sweep("a0 out")
    }

    check_concurrent(each("a1 out", "-n a1 out"), each("a2 out", "-n a2 out", "-n a1 out"))
  })
}

test "commands wait for each other on a disk that can't lock a folder at all" {
  with_cluster(NetworkDisk { folder_lock: :failed(:unsupported) }, () => {
    sweep("a0 out")
    check_concurrent("a1 out", "a2 out")
  })
}

test "a command that can't lock a file writes no run" {
  with_tool(() => {
    main_host().edit_disk(disk => { disk.has_flock = false })
    outcome = run_command("small out")
    expect outcome.exit_code == 3 and outcome.stderr.starts_with("sweep: out/runs.lock: ")
    expect io.list_names("out") == ["runs.lock"]
  })
}

test "a command waits for an older sweep, which locks only the folder" {
  with_tool(() => {
    sweep("small out")
    older = io.lock("out/")
    command = start_command(each("grown out", "-n grown out"))
    scenarios.wait(2s)
    expect command.stdout() == "" and run_file(3) is none
    _ = take older
    expect command.wait_for_exit(10s) == 0
  })
}

test "a dry run makes no lock file, and needs no permission to write" {
  with_tool(() => {
    sweep("small out")
    if each(true, false) { remove_file("out/runs.lock") }
    names = io.list_names("out")
    if each(true, false) {
      for name in names { file_details.chmod("out/{name}", 0o444) }
      file_details.chmod("out", 0o555)
    }

    sweep("-n grown out")
    expect io.list_names("out") == names
  })
}

test "any user of the folder can take the lock, whatever its maker's umask" {
  with_tool(() => {
    umask = each(0o002, 0o022, 0o077)
    main_host().edit_disk(disk => { disk.default_umask = umask })
    sweep("small out")
    expect lock_mode() == 0o666
    expect file_details.metadata("out/runs.json", follow: false)?.mode == (0o666 & ~umask)
    expect io.list_names("out")
      == ["run-0001.json", "run-0002.json", "runs.csv", "runs.json", "runs.lock"]
  })
}

test "a lock file whose mode can't be changed, as if it's another user's, is used as it is" {
  with_cluster(NetworkDisk { sharing_error: each(system.FsError.denied, :unsupported) }, () => {
    sweep("a1 out")
    expect lock_mode() == 0o644
  })
}

test "a lock file that was left private is opened up, unless it has contents" {
  with_tool(() => {
    (contents, mode) = each(("", 0o666), ("notes", 0o600))
    write_file("out/runs.lock", contents)
    file_details.chmod("out/runs.lock", 0o600)
    sweep("small out")
    expect lock_mode() == mode and read_file("out/runs.lock") == contents
  })
}
