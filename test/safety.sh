#!/bin/sh
# Slips that could cost a file, made with the shell's redirections, which a simulated run lacks.
set -e

options="--rate 3200 --scale 0.02 --error 2 --force"
mkdir files
cd files
"$PROGRAM" demo --out raw --minutes 1
"$PROGRAM" encode - coded $options < raw > /dev/null
echo old | "$PROGRAM" encode - old $options > /dev/null
ln raw hard_link
ln -s raw soft_link
cp -R . ../before

# Runs a command, which has to be refused with this message and to leave every file as it was.
refused() {
  message=$1
  shift
  code=0
  "$PROGRAM" "$@" 2> ../message || code=$?
  echo "threephase: $message" | diff - ../message >&2
  test "$code" -eq 1
  diff -r ../before . >&2
}

same="the output is the same file as the input"
refused "$same" encode - raw $options < raw
refused "$same" encode - raw $options <> raw
refused "$same" encode - hard_link $options < raw
refused "$same" encode raw soft_link $options
refused "$same" encode raw old $options >> raw
refused "$same" encode coded raw $options >> coded
refused "$same" decode - coded --force < coded
refused "$same" decode coded - >> coded
refused "$same" decode - - < coded 1<> coded
refused "$same" moments coded >> coded
refused "$same" events coded --volts 230 --hz 50 >> coded

kept="a coded file, so it won't be replaced"
cat raw | refused "the output isn't $kept" encode - raw $options
cat raw | refused "the output isn't $kept" encode - soft_link $options
cat coded | refused "the output is $kept" decode - coded --force --to 1

empty="the recording is empty"
cat misspelled 2> /dev/null | refused "$empty" encode - coded $options
refused "$empty" encode - new $options < /dev/null

wav="the recording is a WAV file, but raw samples are needed"
{ printf RIFF; sleep 0.2; printf sizeWAVE; } | refused "$wav" encode - coded $options

# Outputs that aren't ordinary files are written to without being read.
"$PROGRAM" encode raw /dev/null $options > /dev/null
"$PROGRAM" decode coded ../restored
"$PROGRAM" decode coded /dev/stdout | cmp - ../restored
mkfifo ../pipe
"$PROGRAM" decode coded ../pipe &
timeout 60 cmp ../pipe ../restored
wait $!

# Here the last look finds the run's own output.
"$PROGRAM" decode coded /dev/stdout --force > ../printed
cmp ../printed ../restored

if test -c /dev/full; then
  refused '"standard output": the disk is full' encode raw old $options > /dev/full
  refused '"standard output": the disk is full' encode raw new $options > /dev/full
fi

# This report has nearly twice the 1 MiB that the pipe holds, so the run waits for its reader, as it
# would for a pager.
"$PROGRAM" demo --out long --minutes 20
{
  "$PROGRAM" encode long taken --rate 1 --scale 1 --error 0 --top 30000 2> ../message \
    || echo $? > ../code
} | {
  read -r _
  echo "saved meanwhile" > taken
  cat > /dev/null
}

echo "saved meanwhile" | cmp - taken
echo "threephase: the output already exists; use --force to replace it" | diff - ../message
test "$(cat ../code)" -eq 1
