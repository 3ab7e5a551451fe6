#!/bin/sh
# Runs the built program, $PROGRAM, on long logs. It starts in an empty folder.
set -eu

# Saves what the program prints in the file out, and checks its exit code. The first argument is a
# time limit in seconds, or 0 for none. A run that takes longer exits with 124.
expect_exit_within() {
  seconds=$1
  expected_code=$2
  shift 2
  code=0
  timeout "$seconds" "$PROGRAM" "$@" > out || code=$?
  [ "$code" = "$expected_code" ] || { echo "$*: exited with $code, not $expected_code"; exit 1; }
}

expect_exit() { expect_exit_within 0 "$@"; }

expect_lines() {
  count=$(grep -c -- "$2" out || true)
  [ "$count" = "$1" ] || { echo "expected $1 lines with '$2', but got $count"; exit 1; }
}

# Each of the next five writes part of a script.
commands() { printf '%s\n' "$@"; }

tremors() { seq "$1" | sed 's/.*/tremor 2.0/'; }

# A is elected, and records this many tremors.
long_log() {
  commands 'elect A'
  tremors "$1"
}

# Damages a machine's records or labels, at the positions that seq prints for the other arguments.
damage() {
  target="$1 $2"
  shift 2
  seq "$@" | sed "s/^/damage $target /"
}

# A machine restarts with the records and labels of its first so many entries damaged.
halt() {
  commands "off $1"
  for area in record label; do damage "$1" $area "$2"; done
  commands "on $1"
}

# --- Repairs

# C has the only intact copy of every entry.
{
  long_log 10000
  for machine in A B; do damage $machine record 10000; done
} > script
expect_exit 0 play --quiet script
expect_lines 20000 'REPAIRS entry'  # Mostly from C, but a repaired copy can be a source too.
expect_lines 3 '10,000 entries, 0 damaged'

# --- Discards

# The power fails in a discard of a long log, and again in the first restart.
{
  commands 'elect A' 'off B' 'off C'
  tremors 10000
  commands 'off A' 'damage A record 1' 'tear A label 100' 'on A' 'on B' 'on C' 'elect A' 'wait'
  commands 'tear A record 50' 'on A' 'on A'
} > script
expect_exit 0 play script
expect_lines 2 'A loses power .* through'
expect_lines 1 'A DISCARDS entry 1 of term 1 and the 9999 after it'
expect_lines 1 '^Entries: 0 repaired, 10000 discarded, 0 interrupted writes dropped'
expect_lines 3 ' 0 entries, 0 damaged'

# --- Polls that wait for a machine

# B has the only intact copy of a committed entry, and is silent for a million ticks.
commands 'elect A' 'off C' 'tremor 4.7' 'off B' 'damage A record 1' 'on C' 'wait 1000000' > script
expect_exit 1 play --quiet script
expect_lines 1 "^WAITING: entry 1 of term 1 .*B hasn't answered"
commands 'on B' >> script
expect_exit 0 play --quiet script
expect_lines 0 'DISCARDS'
expect_lines 3 '1 entry, 0 damaged'

# Every entry waits for B, and all are repaired in time for the tremor after it's back.
{
  long_log 10000
  for machine in A C; do damage $machine record 10000; done
  commands 'off B' 'wait 300000' 'on B' 'tremor 6.8'
} > script
expect_exit_within 10 0 play --quiet script
expect_lines 20000 'REPAIRS entry'
expect_lines 1 '^Tremors: 10001 felt, 10001 committed'

# A leader with a sound log is stuck on a follower's damaged entries, while it's offered tremors.
{
  commands 'elect A' 'off B' 'off C'
  tremors 10000
  commands 'off A'
  damage A record 10000
  commands 'on B' 'on C' 'elect B' 'tremor 1.0' 'off B' 'off C' 'on A' 'on B' 'elect B' 'wait'
  tremors 10000
} > script
expect_exit_within 10 1 play --quiet --keep 20000 script
expect_lines 10000 '^WAITING: entry'

# --- Blocked entries

# Every copy of every entry is damaged, and none is discarded.
{
  long_log 1000
  for machine in A B C; do damage $machine record 1000; done
} > script
expect_exit 1 play --quiet - < script
expect_lines 1000 '^STOPPED: every copy of entry'
expect_lines 0 'DISCARDS'

# That post is then quick to refuse tremors.
{
  commands 'wait'
  tremors 3000
} >> script
expect_exit_within 10 1 play --quiet script
expect_lines 1 '^Tremors: 4000 felt, 1000 committed'
expect_lines 1000 '^STOPPED: every copy of entry'

# A post that has stopped on 10,000 entries is quick to name them.
{
  long_log 10000
  for machine in A B C; do damage $machine record 10000; done
} > script
expect_exit_within 10 1 play --quiet script
expect_lines 10000 'A is BLOCKED'
expect_lines 10000 '^STOPPED: every copy of entry'

# --- Halted machines

# A and B halt, and between them can't identify any entry but the last. C's records are all intact.
{
  long_log 10000
  commands 'off A' 'off B'
  for area in record label; do
    damage A $area 1 2 9999
    damage B $area 2 2 9999
  done
  commands 'isolate C' 'network rough' 'on A' 'on B' 'wait' 'rejoin C'
} > script
expect_exit 0 play --quiet script
expect_lines 2 'HALTS'
expect_lines 5000 'A RECOVERS the label of entry .* from B'
expect_lines 4999 'B RECOVERS the label of entry .* from A'
expect_lines 1 '^Entries: 9999 repaired, 0 discarded'
expect_lines 3 '10,000 entries, 0 damaged'

# A loses the last entry of a long log, and asks in vain for a million ticks.
{
  long_log 10000
  commands 'off A' 'damage A record 10000' 'damage A label 10000' 'on A' 'wait 1000000'
} > script
expect_exit 1 play --quiet script
expect_lines 1 '^A: halted, 10,000 entries'
expect_lines 0 'RECOVERS'

# A machine that has halted on many entries doesn't slow a long wait.
{
  long_log 10000
  halt C 10000
  commands 'wait 1000000'
} > script
expect_exit_within 10 1 play --quiet script
expect_lines 1 '^C: halted, 10,000 entries'

# It doesn't slow the recording of more tremors.
{
  long_log 10000
  halt C 10000
  tremors 10000
} > script
expect_exit_within 10 1 play --quiet script
expect_lines 1 '^Tremors: 20000 felt, 20000 committed'

# Nor is it slow to answer a peer that has halted on just one.
{
  long_log 10000
  halt C 10000
  commands 'off A' 'off B' 'damage A record 1' 'damage A label 1' 'on A' 'wait 1000000'
} > script
expect_exit_within 10 1 play --quiet script
expect_lines 2 '^HALTED'

# --- New disks

# Each disk of a long log is replaced in turn, and then two at once on a rough network.
{
  long_log 10000
  for machine in A B C; do commands "replace $machine" "on $machine" 'wait'; done
  commands 'network rough' 'replace A' 'replace B' 'on A' 'on B' 'wait' 'off C' 'on C'
} > script
expect_exit 0 play --quiet script
expect_lines 1 '^Entries: 0 repaired, 0 discarded'
expect_lines 3 '10,000 entries, 0 damaged'

# All three are then replaced at once.
commands 'replace A' 'replace B' 'replace C' 'on A' 'on B' 'on C' >> script
expect_exit 1 play --quiet script
expect_lines 10000 '^STOPPED: every copy of entry .* replaced'

# A new disk is refilled from a leader whose every record has to be repaired first.
{
  long_log 10000
  damage A record 10000
  commands 'replace C' 'on C'
} > script
expect_exit 0 play --quiet script
expect_lines 10000 'A REPAIRS entry'
expect_lines 3 '10,000 entries, 0 damaged'

# --- Kept tremors

expect_all_committed() {
  expect_exit 0 play --keep 10000 script
  expect_lines 1 '^Tremors: 10000 felt, 10000 committed, 0 kept, 0 lost'
  expect_lines 10000 '  tremor \([0-9]*\) (M2.0) is committed as entry \1$'
  expect_lines 3 '10,000 entries, 0 damaged'
}

# The sensor keeps 10,000 tremors while every machine is off.
{
  commands 'off A' 'off B' 'off C'
  tremors 10000
  commands 'on A' 'on B' 'on C'
} > script
expect_all_committed
expect_lines 10000 'is kept'

# A takes them all while it's cut off. Then B takes them again, and A's entries are discarded.
{
  commands 'elect A' 'isolate A' 'off B' 'off C'
  tremors 10000
  commands 'on B' 'on C' 'elect B' 'rejoin A'
} > script
expect_all_committed
expect_lines 10000 'A takes'
expect_lines 10000 'B takes'

# A takes them all alone, and reports every one of its entries as damaged while B takes them.
{
  commands 'elect A' 'off B' 'off C'
  tremors 10000
  commands 'off A'
  damage A record 10000
  commands 'on A' 'on B' 'on C' 'elect B'
} > script
expect_all_committed

# Of 100,000 tremors in one outage, the strongest tenth are kept.
{
  commands 'off A' 'off B' 'off C'
  seq 0 99999 | sed 's/.*\(.\)/tremor \1.0/'
} > script
expect_exit 1 play --quiet --keep 10000 script
expect_lines 90000 'is LOST'
expect_lines 10000 '^Still kept: tremor .* (M9.0)'

# --- Storms

expect_exit 0 storm --tremors 100000 --faults 100
expect_lines 1 '^Tremors: 100000 felt'
expect_lines 3 'entries, 0 damaged'

expect_exit 0 storm --tremors 100000 --faults 100 --keep 10000
expect_lines 1 '^Tremors: 100000 felt, 100000 committed, 0 kept, 0 lost'
