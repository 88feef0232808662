// What a command says when it can't do as it was asked. A complaint is one line on standard error.
part of main

import system

fn complain(exit_code: u8, message: Str) -> u8 {
  io.report(exit_code, "forge: {system.unquoted_line(message)}")
}

data TooLarge { path: Text }

TooLarge is Shown {
  fn text(self) -> Text {
    limit = max_file_bytes.with_commas()
    "\"{@path}\": it has more than {limit} bytes, which is the most that's read"
  }
}

// The options give another size than the sketch's grid, which has this one.
data SizeMisfit { width: Side, height: Side }

SizeMisfit is Shown {
  fn text(self) -> Text {
    "the sketch's grid sets the size, which is {@width} by {@height}"
  }
}

data TempoMisfit { tempo: Tempo, height: Side }

TempoMisfit is Shown {
  fn text(self) -> Text {
    allowed = tempos.allowed_by(@height)
    "a maze of {@height} rows can't have a tempo of {@tempo}, since one byte holds both: "
      + "choose from {allowed[0]} to {allowed[allowed.size - 1]}, in steps of 4"
  }
}

data GaveUp { seed: u64, budget: Size, is_sketched: Bool }

GaveUp is Shown {
  fn text(self) -> Text {
    // The budget is shown as it's typed, without the commas that `with_noun` would add.
    noun = if @budget == 1 { "choice" } else { "choices" }
    spent = "seed {@seed} used up its budget of {@budget} {noun}, so nothing was written"
    if not @is_sketched { return spent }
    "{spent}: the sketch may have no file, or may be too hard for the search"
  }
}
