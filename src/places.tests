// The places that `make` won't write to. The scripts in test/ try real links, pipes and terminals.
import system { FakeDisk }
import server/scenarios { CommandResult, read_file, run_command, write_file }
import ./refusals { refusal }
import ./samples

const seed_3_report: [u8] = embed "../test/seed_3.out"

test "make won't send its file to standard output, where the report goes" with scenarios {
  with_tool(() => {
    expect run_command("make /dev/stdout --seed 1")
      == refusal(2, "the file can't go to standard output, since the report is printed there")
  })
}

test "make won't send its file to standard error, and says so before it searches" with scenarios {
  with_tool(() => {
    arguments = each("/dev/stderr --seed 1", "/dev/fd/2 --seed 1 --budget 0")
    expect run_command("make {arguments}")
      == refusal(2, "the file can't go to standard error, since complaints are printed there")
  })
}

test "make /dev/null shows a seed just as a make that keeps it does" with scenarios {
  with_tool(() => {
    shown = seed_3_report.utf8_lossy()
    for place in ["/dev/null", "prize"] {
      expect run_command("make {place} --width 7 --height 7 --seed 3")
        == CommandResult { stdout: "{shown}Seed 3 took 68 choices, and met 0 contradictions.\n" }
    }

    expect run_command("show prize") == CommandResult { stdout: shown }
  })
}

test "make won't write its file over the sketch" with scenarios {
  with_tool(() => {
    write_file("plan", samples.monogram)
    expect run_command("make {each("plan", "./plan")} --sketch plan --seed 3")
      == refusal(2, "the file can't be the sketch, since it would replace it")
    expect read_file("plan") == samples.monogram
  })
}

test "make stops if a comparison breaks" with Fs, Disk, FileInfo, FileControl = FakeDisk.new() {
  reason = each<system.FsError>(:other, :too_many)
  FileInfo.stat.answer_next(:failed(reason))
  var out = ""
  expect make("prize", Make { seed: 1 }, edit out) fails io.Error { .. }
  expect not Fs.files.has("prize")
}
