// An empty folder keeps its group and permissions when pages are saved in it (rule 9 in NOTES.md).
import file_details
import io
import server/scenarios { CommandResult, main_host, run_command, write_file }
import ./machine { all_paths, make_folder, on_machine, one_page, small, with_tool }

// A folder's group, and its mode with the setuid, setgid and sticky bits.
data Rights { group: Int, mode: Int }

const shared_folder = Rights { group: 100, mode: 0o2770 }

type Group = Int where 0 <= it <= 2
type Mode = Int where 0 <= it <= 0o7777
type Umask = Int where 0 <= it <= 0o077

fn rights_of(path: Path) -> Rights {
  on_machine(() => {
    found = file_details.metadata(path, true) else panic("it's there")
    Rights { group: found.group, mode: found.mode }
  })
}

fn set_rights(path: Path, rights: Rights, user: Int = 0) {
  on_machine(() => {
    file_details.chown(path, user, rights.group)
    file_details.chmod(path, rights.mode)
  })
}

fn expect_sent_inside(refused: CommandResult) {
  expect refused.exit_code == 3 and refused.stdout == ""
  expect refused.stderr.ends_with("Name a new folder inside it\n")
}

test "a shared folder stays its group's, and so are the sheets in it" with scenarios {
  with_tool(() => {
    main_host().edit_disk(disk => { disk.default_umask = 0o002 })
    make_folder("out")
    set_rights("out", shared_folder)
    expect run_command("plan --pages out") == one_page
    expect rights_of("out") == shared_folder
    expect rights_of("out/cover.svg") == Rights { group: 100, mode: 0o664 }
  })
}

test "an empty folder keeps its group and permissions, or is refused and left as it was" (
  group: Group,
  mode: Mode,
  umask: Umask,
  parent_group: Group,
  parent_passes_group_on: Bool,
  is_root: Bool,
  is_writable: Bool,
) with scenarios {
  with_tool(() => {
    user = if is_root { 0 } else { 1000 }
    before = Rights { group, mode: (mode & 0o7077) | (if is_writable { 0o700 } else { 0o500 }) }
    make_folder("top")
    make_folder("top/out")
    set_rights("top/out", before, user)
    set_rights(
      "top",
      Rights { group: parent_group, mode: if parent_passes_group_on { 0o2777 } else { 0o777 } },
      user,
    )
    main_host().edit_disk(disk => {
      disk.default_umask = umask
      disk.user = user
      disk.group = 1
    })

    ended = run_command("--pages top/out", input: small)
    if ended.exit_code == 0 {
      expect rights_of("top/out") == Rights { group, mode: before.mode & ~umask }
      expect ended == one_page
      expect all_paths() == "data old.svg plan top top/out top/out/cover.svg top/out/page-001.svg"
    } else {
      // Root may give a folder to any group, and anyone may give one to their own.
      expect not (is_writable and (is_root or group == 1))
      expect_sent_inside(ended)
      expect rights_of("top/out") == before and all_paths() == "data old.svg plan top top/out"
    }
  })
}

test "an empty folder that can't be replaced is left alone, with advice" with scenarios {
  with_tool(() => {
    (kind, longest) = (each("foreign", "mounted", "walled in", "long"), "a".repeat(255))
    folder = if kind == "long" { "top/{longest}" } else { "top/out" }
    make_folder("top")
    make_folder(folder)
    match kind {
      "foreign" => set_rights("top/out", shared_folder, user: 1000)
      "mounted" => main_host().edit_disk(disk => disk.mount("top/out"))
      "walled in" => set_rights("top", Rights { group: 0, mode: 0o555 })
      else => {}
    }

    expect_sent_inside(run_command("plan --pages {folder}"))
    expect all_paths() == "data old.svg plan top {folder}"
    expect run_command("plan --pages {folder}/new") == one_page
  })
}

test "my own folders that are named like a save's keep their permissions too" with scenarios {
  with_tool(() => {
    mine = Rights { group: 7, mode: 0o755 }
    write_file(".partial-tree-of-out/.partial-tree-1/cover.svg", "old")
    make_folder(".partial-tree-of-out/mine")
    make_folder("out")
    set_rights(".partial-tree-of-out", mine)
    set_rights(".partial-tree-of-out/.partial-tree-1", mine)
    set_rights(".partial-tree-of-out/mine", mine)
    set_rights("out", Rights { group: 100, mode: 0o2750 })
    expect run_command("plan --pages out") == one_page
    expect rights_of("out") == Rights { group: 100, mode: 0o2750 }
    expect rights_of(".partial-tree-of-out") == mine
    expect rights_of(".partial-tree-of-out/.partial-tree-1") == mine
    expect rights_of(".partial-tree-of-out/mine") == mine
  })
}

test "whatever fails, a shared folder is never another group's" with scenarios {
  with_tool(() => {
    make_folder("out")
    set_rights("out", Rights { ..shared_folder, mode: 0o3750 })
    on_machine(() => io.sync_all([".", "out"]))
    (step, is_power_cut) = (each(0..25), each(false, true))
    main_host().edit_disk(disk => {
      if is_power_cut { disk.power_loss_after = step } else { disk.failing_changes = [step] }
    })

    _ = run_command("plan --pages out")
    if is_power_cut { main_host().edit_disk(disk => disk.restart(step)) }
    expect rights_of("out") == Rights { ..shared_folder, mode: 0o3750 }
  })
}
