#!/bin/sh
# Tests the built payroll program. The arguments are that program and a folder to create. Each test
# starts in an empty folder of its own, with no variable from another test.
set -eu

program=$1
mkdir "$2"
top=$(cd "$2" && pwd)
readme=$(cd "$(dirname "$0")/../.." && pwd)/README.md

nodes="coordinator payslip pension tax"

# What a folder holds once run 7 has ended and been released.
posted="./coordinator/7.posted ./coordinator/log/7.released ./payslip/7.posted"
posted="$posted ./payslip/log/7.released ./pension/7.posted ./pension/log/7.released"
posted="$posted ./tax/7.posted ./tax/log/7.released"
abandoned="./coordinator/7.abandoned ./coordinator/log/7.released ./payslip/log/7.released"
abandoned="$abandoned ./pension/log/7.released ./tax/log/7.released"

# ---- Helpers ----

expect() {
  if [ "$2" != "$3" ]; then
    printf '%s: %s\nexpected: %s\nactual:   %s\n' "$test" "$1" "$3" "$2" >&2
    exit 1
  fi
}

files() { (cd "$1" && echo $(find . -type f ! -name lock | LC_ALL=C sort)); }

# Prints the files that a run has once it's posted everywhere. The arguments are a folder and a run.
posted_files() { echo $(for node in $nodes; do echo "$1/$node/$2.posted"; done); }

# The status is 124 if the program never ends.
payroll() { timeout 20 "$program" "$@"; }

# Runs a command, and prints its status and its errors. Its output goes to $top/output.
result_of() {
  status=0
  "$@" >"$top/output" 2>"$top/errors" || status=$?
  if [ -s "$top/errors" ]; then printf '%s ' $status && cat "$top/errors"; else echo $status; fi
}

attempt() { result_of payroll "$@"; }

# Prints what `attempt` should, once the program has ended this run in this folder. The last
# argument is the options that it had.
result_for() {
  if [ -e "$1/payslip/$2.posted" ] && [ -e "$1/tax/$2.posted" ] && [ -e "$1/pension/$2.posted" ]
  then
    echo 0
  else
    echo "4 run $2 was abandoned: $(echo "$3" | cut -d ' ' -f 2) refused"
  fi
}

copy_folder() { rm -rf "$2" && cp -R "$1" "$2"; }

# Crashes the program after each action in turn, until it gets to its end. The arguments are a
# function to call each time, and the program's run and options. That function finds the action's
# number in $step, what `attempt` printed in $ending, and the program's files in the folder
# `current`. That starts as a copy of the folder `earlier`, if there is one.
after_each_action() {
  check=$1
  shift
  step=0
  ending=3
  while [ "$ending" = 3 ]; do
    step=$((step + 1))
    if [ -e earlier ]; then copy_folder earlier current; else rm -rf current; fi
    ending=$(attempt current "$@" --crash-after $step)
    $check
  done
}

# ---- Outcomes and statuses ----

# Replays the commands under "Try it", which have to print just what's shown there.
test_readme_example() {
  shown=$(sed -n '/^## Try it/,/^## What/s/^    //p' "$readme" | sed -n '/^\$ /,$p')
  expect "there's an example" "$(echo "$shown" | head -n 1)" '$ out/payroll out/data 1'

  mkdir out
  printed=$(echo "$shown" | sed -n 's|^\$ out/payroll ||p' | while read -r arguments; do
    echo "\$ out/payroll $arguments"
    attempt $arguments >/dev/null
    cat "$top/output" "$top/errors"
  done)
  expect "it runs as shown" "$printed" "$shown"
}

test_posting() {
  expect "a run is posted everywhere" "$(attempt d 7) $(files d)" "0 $posted"
  expect "a run can't be posted twice" "$(attempt d 7)" \
    "1 coordinator: a new run's number has to be higher than every earlier one"
}

test_refusal() {
  expect "the cause is given" "$(attempt d 7 --refuse tax)" "4 run 7 was abandoned: tax refused"
  expect "one refusal abandons the run everywhere" "$(files d)" "$abandoned"
}

with_closed_output() { payroll "$@" >&-; }
with_full_output() { payroll "$@" >/dev/full; }

test_closed_output() {
  expect "a report that can't be printed is an error" \
    "$(result_of with_closed_output d 7 --refuse tax | cut -d : -f 1)" "1 output"
  expect "the run still ends" "$(files d)" "$abandoned"
}

test_statuses() {
  expect "a posted run is a success" "$(attempt d 1)" 0
  expect "an abandoned run has a status of its own" "$(attempt d 2 --refuse tax)" \
    "4 run 2 was abandoned: tax refused"
  expect "and is reported" "$(cat "$top/output")" \
    "$(printf '%s: abandoned run 2\n' tax coordinator payslip pension)"
  expect "an error comes before that" \
    "$(result_of with_full_output d 3 --refuse tax | cut -d : -f 1)" "1 output"
  expect "a run that's posted without the coordinator is a success" \
    "$(attempt d 4 --lose-coordinator)" 0
}

test_lost_coordinator() {
  expect "the stores finish without the coordinator" \
    "$(attempt d 7 --lose-coordinator) $(echo d/*/7.*)" \
    "0 d/payslip/7.posted d/pension/7.posted d/tax/7.posted"
  expect "their records are kept for it" "$(echo d/tax/log/*)" \
    "d/tax/log/7.committed d/tax/log/7.promised"
  expect "its return releases them" "$(attempt d) $(files d)" "0 $posted"
}

test_patience() {
  expect "a run outlasts as many lost requests as its patience" \
    "$(attempt d 1 --patience 2 --miss pension 2) $(echo d/*/1.*)" "0 $(posted_files d 1)"
  expect "one more abandons it" "$(attempt d 2 --patience 2 --miss pension 3)" \
    "4 run 2 was abandoned: it timed out waiting for pension"
  expect "no patience outlasts a refusal" "$(attempt d 3 --patience 9 --refuse tax)" \
    "4 run 3 was abandoned: tax refused"
  expect "every missing store is named" \
    "$(attempt d 4 --miss pension 1 --miss tax 0 --miss payslip 1)" \
    "4 run 4 was abandoned: it timed out waiting for payslip, pension"
  expect "a store can refuse when it's asked again" \
    "$(attempt d 5 --patience 1 --miss tax 1 --refuse tax)" "4 run 5 was abandoned: tax refused"
  expect "the stores finish without a coordinator that's lost after some timeouts" \
    "$(attempt d 6 --patience 2 --miss tax 2 --lose-coordinator) $(echo d/*/6.*)" \
    "0 d/payslip/6.posted d/pension/6.posted d/tax/6.posted"
}

expect_bad_usage() {
  expect "[$*] is bad usage" "$(attempt "$@" | head -n 1 | cut -d : -f 1)" "2 usage"
  expect "it creates nothing" "$(ls -A)" ""
}

test_bad_usage() {
  for arguments in "" "d 0" "d 1 2" "d 9223372036854775808"; do expect_bad_usage $arguments; done

  for options in "--patience -1" --patience "--patience 1x" "--miss tax" "--miss tax -1" \
    "--miss coordinator 1" "--refuse coordinator" "--crash-after 0"; do
    expect_bad_usage d 1 $options
  done

  expect_bad_usage d 1 --patience ''
}

# ---- Which folders are recovered ----

# The arguments are a path that has no node's folder in it, and any options.
expect_no_recovery() {
  before=$(find . | LC_ALL=C sort)
  expect "a recovery of $* is an error" "$(attempt "$@" | cut -d : -f 1)" "1 $1"
  expect "it creates nothing" "$(find . | LC_ALL=C sort)" "$before"
}

test_wrong_folder() {
  expect "a crash leaves run 1 half posted" \
    "$(attempt data 1 --crash-after 30) $(echo data/*/1.p*)" \
    "3 data/coordinator/1.posted data/payslip/1.posted"

  mkdir empty
  ln -s nowhere dangling
  for path in dta 7 empty . data/.. data/tax data/tax/log data/lock data/data no/data dangling; do
    expect_no_recovery $path
  done

  for options in "--crash-after 1" "--patience 2" "--refuse tax" "--miss tax 1" \
    --lose-coordinator; do
    expect_no_recovery dta $options
  done

  expect "the right folder is recovered" "$(attempt data) $(echo data/*/1.*)" \
    "0 $(posted_files data 1)"
  expect "naming a run creates its folder" "$(attempt fresh 7) $(files fresh)" "0 $posted"
}

# The arguments are the commands that make something with each node's name.
try_drawn_folder() {
  rm -rf drawn empty
  mkdir -p drawn/log empty
  (cd drawn && $1 coordinator && $2 payslip && $3 tax && $4 pension)
  if [ -d drawn/coordinator ] || [ -d drawn/payslip ] || [ -d drawn/tax ] || [ -d drawn/pension ]
  then
    case "$*" in *touch* | *nowhere*) expected=1 ;; *) expected=0 ;; esac
    expect "a recovery of $(echo drawn/*)" "$(attempt drawn | cut -d ' ' -f 1)" $expected
    expect "it goes ahead" "$(echo drawn/lock*)" drawn/lock
  else
    expect_no_recovery drawn
  fi
}

# A recovery goes ahead just when some node's folder is there, whatever else has a node's name.
test_partial_folders() {
  for coordinator in : touch mkdir; do
    for payslip in : "ln -s nowhere" mkdir; do
      for tax in : touch mkdir; do
        for pension in : "ln -s ../empty" mkdir; do
          try_drawn_folder $coordinator "$payslip" $tax "$pension"
        done
      done
    done
  done
}

# ---- Reading records ----

# These are the folders that a crash left before records had a `store_count`.
test_folders_from_before_store_count() {
  mkdir -p begun/coordinator/log
  touch begun/coordinator/log/1.begun
  cp -R begun committed
  touch committed/coordinator/log/1.committed
  for store in payslip tax pension; do
    mkdir -p begun/$store/log committed/$store/log
    touch committed/$store/1.staged committed/$store/log/1.promised
  done

  expect "abandoning an earlier run isn't a failure" "$(attempt begun 2) $(echo begun/*/1.*)" \
    "0 begun/coordinator/1.abandoned"
  expect "the new run is posted" "$(echo begun/*/2.*)" "$(posted_files begun 2)"

  expect "an earlier run that was committed is finished" "$(attempt committed 2)" 0
  for node in $nodes; do
    expect "both runs are posted" "$(files committed/$node)" \
      "./1.posted ./2.posted ./log/2.released"
  done
}

# Before patience, an `aborted` record didn't say whether its store had refused.
test_folder_from_before_patience() {
  mkdir -p d/coordinator/log d/tax/log
  touch d/coordinator/log/7.begun d/tax/log/7.aborted
  expect "its refusal is read" "$(attempt d) $(files d)" "0 $abandoned"
}

# The program never cancels a run, but one that's started from it has to be able to log that.
test_logged_cancel() {
  mkdir -p d/coordinator/log d/tax/log
  touch d/coordinator/log/7.begun d/tax/7.staged d/tax/log/7.promised d/tax/log/7.aborted.canceled
  expect "a cancel is read" "$(attempt d) $(files d)" "0 $abandoned"
}

keep_first_with_file() {
  if [ "$ending" = 3 ] && [ -e "current/$file" ] && [ ! -e stopped ]; then cp -R current stopped; fi
}

# Leaves the folder `stopped` as the first crash that has this file does. The other arguments are
# the program's run and options.
crash_at_file() {
  file=$1
  shift
  after_each_action keep_first_with_file "$@"
  expect "a crash leaves $file" "$(ls "stopped/$file")" "stopped/$file"
}

test_logged_refusal() {
  crash_at_file tax/log/7.aborted.voted_no 7 --refuse tax
  expect "a record's refusal is saved and read back" "$(attempt stopped) $(files stopped)" \
    "0 $abandoned"
}

test_longest_record() {
  most=9223372036854775807
  crash_at_file tax/log/$most.promised.$most $most --patience $most --miss payslip 1 \
    --miss pension 1
  expect "it's read back" "$(attempt stopped) $(files stopped/tax)" "0 ./log/$most.released"
}

# ---- Crashes ----

try_recoveries() {
  if [ "$ending" != 3 ]; then return; fi

  # Whatever the recovery does with run 7, the status is that of the run that's named.
  for next in "" "--refuse tax" --lose-coordinator "--refuse payslip --lose-coordinator"; do
    copy_folder current later
    result=$(attempt later 8 $next)
    expect "run 8 $next, after action $step $options" "$result" "$(result_for later 8 "$next")"
  done

  # The coordinator's commit record is what decides the run.
  if [ -e current/coordinator/log/7.committed ] || [ -e current/coordinator/7.posted ]; then
    outcome=$posted
  else
    outcome=$abandoned
  fi

  result=$(attempt current --crash-after $((step % 11 + 1)))
  [ "$result" = 0 ] || expect "a second crash, after action $step $options" "$result" 3
  expect "a crash after action $step $options" "$(attempt current) $(files current)" "0 $outcome"
}

# Crashes after each action in turn, crashes again during the recovery, and then recovers.
test_crashes() {
  for options in "" "--refuse pension" "--patience 1 --miss tax 1"; do
    after_each_action try_recoveries 7 $options
    expect "the status gives the outcome $options" "$ending" "$(result_for current 7 "$options")"
    expect "a run has more than 30 actions" $((step > 30)) 1
  done
}

# ---- Files that are missing, in the way or old ----

test_taking_a_file() {
  expect "a run is posted, but not released" "$(attempt d 1 --lose-coordinator)" 0
  mv d/tax/1.posted 1.posted
  expect "a file that's taken too soon is named" "$(attempt d 2)" \
    "1 tax: can't post run 1, as it has neither 1.staged nor 1.posted"
  expect "no run is begun without it" "$(find d -name '2.*')" ""
  mv 1.posted d/tax
  expect "it can be put back" "$(attempt d 2)" 0
  rm d/tax/2.posted
  expect "a released run's file can be taken" "$(attempt d 3)" 0
}

try_without_each_file() {
  for file in $(cd current && find . -maxdepth 2 -name '7.*'); do
    node=$(basename "$(dirname "$file")")
    copy_folder current taken
    mv "taken/$file" file
    result=$(attempt taken)
    if [ "$result" = 0 ]; then continue; fi

    scenario="without $file, after action $step"
    expect "$scenario" "$result" \
      "1 $node: can't post run 7, as it has neither 7.staged nor 7.posted"
    expect "$scenario, the log has it" "$(ls current/$node/log | grep -c promised)" 1
    mv file "taken/$file"
    expect "$scenario, once it's back" "$(attempt taken) $(files taken)" "0 $posted"
  done
}

# Takes away each of run 7's files, after each action in turn. That may only stop the program while
# the node's log still has the run, and it then has to say what to put back.
test_taking_each_file() { after_each_action try_without_each_file 7; }

# Any other trouble with a node's files names the node too. Each of these is in the way.
test_obstacles() {
  expect "run 7 is posted" "$(attempt d 7)" 0
  for node in $nodes; do
    if [ $node = coordinator ]; then own=8.posted; else own=8.staged; fi
    for obstacle in $own log/stray log/7.released log; do
      copy_folder d blocked
      rm -rf "blocked/$node/$obstacle"
      if [ $obstacle = log ]; then touch blocked/$node/log; else mkdir blocked/$node/$obstacle; fi
      expect "$node/$obstacle is named" "$(attempt blocked 8 | tr -d : | cut -d ' ' -f 1-3)" \
        "1 $node ${obstacle#log/}"
    done
  done
}

test_lost_log() {
  expect "run 7 is posted" "$(attempt d 7)" 0
  rm -r d/coordinator
  expect "a coordinator that has lost its log is stopped" "$(attempt d 7)" \
    "1 coordinator: its log is missing records, so its folder was lost or is an old copy"
  expect "it records no outcome" "$(files d/coordinator)" ""
}

# The arguments are a node and an old copy of its folder.
try_old_copy() {
  copy_folder current mixed
  copy_folder "$2" "mixed/$1"
  scenario="after action $step $options, with only [$(files "$2")] in $1"

  result=$(attempt mixed)
  if [ -n "$(find mixed -name 7.posted)" ]; then
    expect "$scenario" "$(find mixed -name 7.abandoned -o -name '7.aborted*')" ""
  fi

  if [ "$result" != 0 ]; then
    expect "$scenario" "${result%% *}" 1
    return
  fi

  runs=$(cd mixed/coordinator && echo *.posted)
  for store in payslip tax pension; do
    expect "$scenario" "$(cd mixed/$store && echo *.posted)" "$runs"
  done
}

try_old_copies() {
  if [ "$(files current)" = "$last" ]; then return; fi
  last=$(files current)

  for node in $nodes; do
    mkdir -p copies/$node/empty
    for copy in copies/$node/*; do try_old_copy $node "$copy"; done

    # A copy is named for its contents, so that each state is only kept once.
    copy=copies/$node/$(files current/$node | cksum | tr ' ' -)
    [ -e "$copy" ] || cp -R current/$node "$copy"
  done
}

# Puts back each earlier state of each node's folder, at each point in run 7. The program may stop,
# but it can't hang, abandon a run that's posted somewhere, or succeed while the nodes disagree.
test_old_copies() {
  expect "run 6 is posted" "$(attempt earlier 6)" 0
  for options in "" "--refuse pension"; do
    rm -rf copies
    last=
    after_each_action try_old_copies 7 $options
    expect "run 7 gets to its end" "$ending $(files current/tax/log)" \
      "$(result_for current 7 "$options") ./7.released"
  done
}

# Runs every function above whose name begins with test_.
for test in $(sed -n 's/^\(test_[a-z0-9_]*\)() {.*/\1/p' "$0"); do
  mkdir "$top/$test"
  (cd "$top/$test"; $test)
done
