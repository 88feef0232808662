#!/bin/sh
# Tries every tempo at every height on the widest maze, with the built program, $PROGRAM.
set -eu

for height in $(seq 7 16); do
  "$PROGRAM" make usual --width 16 --height "$height" --seed 1 > usual_report
  case $height in
    7 | 8) slowest=121 ;;
    9 | 10 | 11 | 12) slowest=122 ;;
    *) slowest=123 ;;
  esac

  for tempo in $(seq 120 183); do
    rm -f prize
    code=0
    "$PROGRAM" make prize --width 16 --height "$height" --seed 1 --tempo "$tempo" > report 2> err \
      || code=$?
    if [ $(((tempo - slowest) % 4)) = 0 ]; then
      [ "$code" = 0 ] \
        && sed "s/, [0-9]* beats/, $tempo beats/" usual_report | cmp - report \
        && "$PROGRAM" jingle prize | grep -q ", $tempo beats a minute"
    else
      [ "$code" = 2 ] && [ ! -e prize ] && [ ! -s report ] \
        && grep -q "tempo of $tempo,.* from $slowest to $((slowest + 60))," err
    fi || { echo "height $height, tempo $tempo: exit code $code: $(cat err)" >&2; exit 1; }
  done
done
