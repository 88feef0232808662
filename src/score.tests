import ./plain/score as plain

// Returns a note's pitch in semitones above C0, for a name such as "F#5".
fn semitones(name: Str) -> Int {
  letter = "C D EF G A B".find(name[0]) else panic("{name} isn't a note")
  12 * Int(name[name.size - 1] - '0') + letter + Int(name[1] == '#') - Int(name[1] == 'b')
}

test "in every key, the names of the degrees spell a rising major scale" {
  key = each(MajorKey.all)
  tonic = 60 + [0, 2, 3, 5, 7, 9, 10][Int(key)]
  for degree, interval in [0, 2, 4, 5, 7, 9, 11, 12] {
    expect semitones(note_name(key, 5, degree)) == tonic + interval
  }
}

test "its score is the plain one, whatever the notes" (tune: Jingle) {
  var out = ""
  write(tune, edit out)
  expect out == plain.write(tune)
}
