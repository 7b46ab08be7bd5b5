# Makes the album of each wedding in a folder that invent_season.py wrote.
# usage: PROGRAM=tmp/album sh bench/season.sh FOLDER
for wedding in "$1"/*/; do
  "$PROGRAM" "$wedding/frames.csv" "$wedding/plan.json" || [ $? = 1 ] || exit
done
