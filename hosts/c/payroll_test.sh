#!/bin/sh
# Tests the built payroll program. The arguments are that program and a folder to create.
set -eu

payroll=$1
mkdir "$2"
cd "$2"

expect() {
  if [ "$2" != "$3" ]; then
    printf '%s\nexpected: %s\nactual:   %s\n' "$1" "$3" "$2" >&2
    exit 1
  fi
}

files() { (cd "$1" && echo $(find . -type f ! -name lock | LC_ALL=C sort)); }

# What a folder holds once run 7 has ended and been released.
posted="./coordinator/7.posted ./coordinator/log/7.released ./payslip/7.posted"
posted="$posted ./payslip/log/7.released ./pension/7.posted ./pension/log/7.released"
posted="$posted ./tax/7.posted ./tax/log/7.released"
abandoned="./coordinator/7.abandoned ./coordinator/log/7.released ./payslip/log/7.released"
abandoned="$abandoned ./pension/log/7.released ./tax/log/7.released"

"$payroll" plain 7 >output
expect "a run is posted everywhere" "$(files plain)" "$posted"

status=0
"$payroll" plain 7 2>errors || status=$?
expect "a run can't be posted twice" "$status $(cat errors)" \
  "1 coordinator: a new run's number has to be higher than every earlier one"

status=0
"$payroll" unheard 7 --refuse tax >&- 2>errors || status=$?
expect "a report that can't be printed is an error" "$status $(cut -d : -f 1 errors)" "1 output"
expect "the run still ends" "$(files unheard)" "$abandoned"

status=0
"$payroll" refused 7 --refuse tax >output 2>errors || status=$?
expect "the cause is given" "$(cat errors)" "run 7 was abandoned: tax refused"
expect "one refusal abandons the run everywhere" "$status $(files refused)" "4 $abandoned"

"$payroll" lost 7 --lose-coordinator >output
expect "the stores finish without the coordinator" "$(echo lost/*/7.*)" \
  "lost/payslip/7.posted lost/pension/7.posted lost/tax/7.posted"
expect "their records are kept for it" "$(echo lost/tax/log/*)" \
  "lost/tax/log/7.committed lost/tax/log/7.promised"
"$payroll" lost >output
expect "its return releases them" "$(files lost)" "$posted"

# Runs the program, and prints its status and its errors. The status is 124 if it never ends.
attempt() {
  status=0
  timeout 20 "$payroll" "$@" >/dev/null 2>errors || status=$?
  echo $status $(cat errors)
}

"$payroll" unmounted 7 >output
rm -r unmounted/coordinator
expect "a coordinator that has lost its log is stopped" "$(attempt unmounted 7)" \
  "1 coordinator: its log is missing records, so its folder was lost or is an old copy"
expect "it records no outcome" "$(files unmounted/coordinator)" ""

expect "a posted run is a success" "$(attempt statuses 1)" 0

status=0
"$payroll" statuses 2 --refuse tax >output 2>errors || status=$?
expect "an abandoned run is reported" "$(cat output)" \
  "$(printf '%s: abandoned run 2\n' tax coordinator payslip pension)"
expect "and has a status of its own" $status 4

status=0
"$payroll" statuses 3 --refuse tax >/dev/full 2>errors || status=$?
expect "an error comes before that" "$status $(cut -d : -f 1 errors)" "1 output"
expect "a run that's posted without the coordinator is a success" \
  "$(attempt statuses 4 --lose-coordinator)" 0

expect "a run outlasts as many lost requests as its patience" \
  "$(attempt d 1 --patience 2 --miss pension 2) $(echo d/*/1.*)" \
  "0 $(echo $(printf 'd/%s/1.posted ' coordinator payslip pension tax))"
expect "one more abandons it" "$(attempt d 2 --patience 2 --miss pension 3)" \
  "4 run 2 was abandoned: it timed out waiting for pension"
expect "no patience outlasts a refusal" "$(attempt d 3 --patience 9 --refuse tax)" \
  "4 run 3 was abandoned: tax refused"
for options in "--patience -1" --patience "--patience 1x" "--miss tax" "--miss tax -1" \
  "--miss coordinator 1"; do
  expect "$options is bad usage" "$(attempt d 4 $options | cut -d : -f 1)" "2 usage"
done

expect "so is an empty patience" "$(attempt d 4 --patience '' | cut -d : -f 1)" "2 usage"
for arguments in "" "new 0" "new 1 2" "new 1 --refuse coordinator" "new 1 --crash-after 0" \
  "new 9223372036854775808"; do
  before=$(find . | LC_ALL=C sort)
  expect "[$arguments] is bad usage" "$(attempt $arguments | cut -d : -f 1)" "2 usage"
  expect "it creates nothing" "$(find . | LC_ALL=C sort)" "$before"
done

expect "every missing store is named" \
  "$(attempt d 4 --miss pension 1 --miss tax 0 --miss payslip 1)" \
  "4 run 4 was abandoned: it timed out waiting for payslip, pension"
expect "a store can refuse when it's asked again" \
  "$(attempt d 5 --patience 1 --miss tax 1 --refuse tax)" "4 run 5 was abandoned: tax refused"
expect "the stores finish without a coordinator that's lost after some timeouts" \
  "$(attempt d 6 --patience 2 --miss tax 2 --lose-coordinator) $(echo d/*/6.*)" \
  "0 d/payslip/6.posted d/pension/6.posted d/tax/6.posted"

expect "a crash leaves run 1 half posted" "$(attempt data 1 --crash-after 30) $(echo data/*/1.p*)" \
  "3 data/coordinator/1.posted data/payslip/1.posted"

# The arguments are a path that has no node's folder in it, and any options.
expect_no_recovery() {
  before=$(find . | LC_ALL=C sort)
  expect "a recovery of $* is an error" "$(attempt "$@" | cut -d : -f 1)" "1 $1"
  expect "it creates nothing" "$(find . | LC_ALL=C sort)" "$before"
}

mkdir empty
for folder in dta 7 empty; do expect_no_recovery $folder; done

expect "the right folder is recovered" "$(attempt data) $(echo data/*/1.*)" \
  "0 $(echo $(printf 'data/%s/1.posted ' coordinator payslip pension tax))"
expect "naming a run creates its folder" "$(attempt fresh 7) $(files fresh)" "0 $posted"

# A recovery goes ahead just when some node's folder is there, whatever else has a node's name.
for coordinator in : touch mkdir; do
  for payslip in : "ln -s nowhere" mkdir; do
    for tax in : touch mkdir; do
      for pension in : "ln -s ../empty" mkdir; do
        rm -rf drawn empty
        mkdir -p drawn/log empty
        (cd drawn && $coordinator coordinator && $payslip payslip && $tax tax && $pension pension)
        if [ -d drawn/coordinator ] || [ -d drawn/payslip ] || [ -d drawn/tax ] ||
          [ -d drawn/pension ]; then
          case "$coordinator $payslip $tax" in *touch* | *nowhere*) status=1 ;; *) status=0 ;; esac
          expect "a recovery of $(echo drawn/*)" "$(attempt drawn | cut -d ' ' -f 1)" $status
          expect "it goes ahead" "$(echo drawn/lock*)" drawn/lock
        else
          expect_no_recovery drawn
        fi
      done
    done
  done
done

ln -s nowhere dangling
for path in . data/.. data/tax data/tax/log data/lock data/data no/data dangling; do
  expect_no_recovery $path
done

for options in "--crash-after 1" "--patience 2" "--refuse tax" "--miss tax 1" --lose-coordinator; do
  expect_no_recovery dta $options
done

expect "a run is posted, but not released" "$(attempt archived 1 --lose-coordinator)" 0
mv archived/tax/1.posted 1.posted
expect "a file that's taken too soon is named" "$(attempt archived 2)" \
  "1 tax: can't post run 1, as it has neither 1.staged nor 1.posted"
expect "no run is begun without it" "$(find archived -name '2.*')" ""
mv 1.posted archived/tax
expect "it can be put back" "$(attempt archived 2)" 0
rm archived/tax/2.posted
expect "a released run's file can be taken" "$(attempt archived 3)" 0

# These are the folders that a crash left before records had a number of stores.
mkdir -p begun/coordinator/log
touch begun/coordinator/log/1.begun
cp -R begun committed
touch committed/coordinator/log/1.committed
for store in payslip tax pension; do
  mkdir -p begun/$store/log committed/$store/log
  touch committed/$store/1.staged committed/$store/log/1.promised
done

expect "abandoning an earlier run isn't a failure" "$(attempt begun 2) $(echo begun/*/1.*)" \
  "0 begun/coordinator/1.abandoned"
expect "the new run is posted" "$(echo begun/*/2.*)" \
  "$(echo $(printf 'begun/%s/2.posted ' coordinator payslip pension tax))"

expect "an earlier run that was committed is finished" "$(attempt committed 2)" 0
for node in coordinator payslip tax pension; do
  expect "both runs are posted" "$(files committed/$node)" "./1.posted ./2.posted ./log/2.released"
done

# Crashes the program after each action in turn, until it leaves this file in the folder `stopped`.
crash_at_file() {
  file=$1
  shift
  step=0
  rm -rf stopped
  until [ -e "stopped/$file" ]; do
    step=$((step + 1))
    rm -rf stopped
    expect "a crash leaves $file" "$(attempt stopped "$@" --crash-after $step)" 3
  done
}

crash_at_file tax/log/7.aborted.voted_no 7 --refuse tax
expect "a record's refusal is saved and read back" "$(attempt stopped) $(files stopped)" \
  "0 $abandoned"

most=9223372036854775807
crash_at_file tax/log/$most.promised.$most $most --patience $most --miss payslip 1 --miss pension 1
expect "the longest record is read back" "$(attempt stopped) $(files stopped/tax)" \
  "0 ./log/$most.released"

# This is what a crash left before records said who had refused.
mkdir -p aborted/coordinator/log aborted/tax/log
touch aborted/coordinator/log/7.begun aborted/tax/log/7.aborted
expect "an older refusal is read too" "$(attempt aborted) $(files aborted)" "0 $abandoned"

# The program never cancels a run, but one that's started from it has to be able to log that.
mkdir -p canceled/coordinator/log canceled/tax/log
touch canceled/coordinator/log/7.begun canceled/tax/7.staged
touch canceled/tax/log/7.promised canceled/tax/log/7.aborted.canceled
expect "so is a cancel" "$(attempt canceled) $(files canceled)" "0 $abandoned"

# Prints what `attempt` should, once the program has ended this run in this folder. The last
# argument is the options that it had.
result_for() {
  if [ -e "$1/payslip/$2.posted" ] && [ -e "$1/tax/$2.posted" ] && [ -e "$1/pension/$2.posted" ]
  then
    echo 0
  else
    echo "4 run $2 was abandoned: $(echo "$3" | cut -d ' ' -f 2) refused"
  fi
}

# Crashes after each action in turn, crashes again during the recovery, and then recovers.
for options in "" "--refuse pension" "--patience 1 --miss tax 1"; do
  step=1
  while :; do
    rm -rf crashed
    result=$(attempt crashed 7 $options --crash-after $step)
    if [ "$result" != 3 ]; then
      expect "the status gives the outcome $options" "$result" "$(result_for crashed 7 "$options")"
      break
    fi

    # Whatever the recovery does with run 7, the status is that of the run that's named.
    for next in "" "--refuse tax" --lose-coordinator "--refuse payslip --lose-coordinator"; do
      rm -rf later
      cp -R crashed later
      result=$(attempt later 8 $next)
      expect "run 8 $next, after action $step $options" "$result" "$(result_for later 8 "$next")"
    done

    # The coordinator's commit record is what decides the run.
    if [ -e crashed/coordinator/log/7.committed ] || [ -e crashed/coordinator/7.posted ]; then
      outcome=$posted
    else
      outcome=$abandoned
    fi

    "$payroll" crashed --crash-after $((step % 11 + 1)) >output || [ $? = 3 ]
    "$payroll" crashed >output
    expect "a crash after action $step $options" "$(files crashed)" "$outcome"
    step=$((step + 1))
  done

  [ $step -gt 30 ]
done

# Takes away each of run 7's files, after each action in turn. That may only stop the program while
# the node's log still has the run, and it then has to say what to put back.
step=0
ending=3
while [ "$ending" = 3 ]; do
  step=$((step + 1))
  rm -rf current
  ending=$(attempt current 7 --crash-after $step)
  for file in $(cd current && find . -maxdepth 2 -name '7.*'); do
    node=$(basename "$(dirname "$file")")
    rm -rf taken
    cp -R current taken
    mv "taken/$file" file
    result=$(attempt taken)
    if [ "$result" = 0 ]; then continue; fi

    scenario="without $file, after action $step"
    expect "$scenario" "$result" \
      "1 $node: can't post run 7, as it has neither 7.staged nor 7.posted"
    expect "$scenario, the log has it" "$(ls current/$node/log | grep -c promised)" 1
    mv file "taken/$file"
    expect "$scenario, once it's back" "$(attempt taken) $(files taken)" "0 $posted"
  done
done

# Any other trouble with a node's files names the node too. Each of these is in the way.
for node in coordinator payslip tax pension; do
  if [ $node = coordinator ]; then own=8.posted; else own=8.staged; fi
  for obstacle in $own log/stray log/7.released log; do
    rm -rf blocked
    cp -R plain blocked
    rm -rf "blocked/$node/$obstacle"
    if [ $obstacle = log ]; then touch blocked/$node/log; else mkdir blocked/$node/$obstacle; fi
    expect "$node/$obstacle is named" "$(attempt blocked 8 | tr -d : | cut -d ' ' -f 1-3)" \
      "1 $node ${obstacle#log/}"
  done
done

# Puts back each earlier state of each node's folder, at each point in run 7. The program may stop,
# but it can't hang, abandon a run that's posted somewhere, or succeed while the nodes disagree.
try_old_copy() {
  rm -rf mixed
  cp -R current mixed
  rm -r "mixed/$node"
  cp -R "$1" "mixed/$node"
  scenario="after action $step $options, with only [$(files "$1")] in $node"

  result=$(attempt mixed)
  if [ -n "$(find mixed -name 7.posted)" ]; then
    expect "$scenario" "$(find mixed -name 7.abandoned -o -name '7.aborted*')" ""
  fi

  if [ "$result" != 0 ]; then
    expect "$scenario" "${result%% *}" 1
    return
  fi

  runs=$(cd mixed/coordinator && echo *.posted)
  for store in payslip tax pension; do
    expect "$scenario" "$(cd mixed/$store && echo *.posted)" "$runs"
  done
}

"$payroll" after_6 6 >output
for options in "" "--refuse pension"; do
  rm -rf copies
  mkdir copies
  step=0
  ending=3
  last=
  while [ "$ending" = 3 ]; do
    step=$((step + 1))
    rm -rf current
    cp -R after_6 current
    ending=$(attempt current 7 $options --crash-after $step)
    if [ "$(files current)" = "$last" ]; then continue; fi
    last=$(files current)

    for node in coordinator payslip tax pension; do
      mkdir -p copies/$node/empty
      for copy in copies/$node/*; do try_old_copy "$copy"; done

      # A copy is named for its contents, so that each state is only kept once.
      copy=copies/$node/$(files current/$node | cksum | tr ' ' -)
      [ -e "$copy" ] || cp -R current/$node "$copy"
    done
  done

  expect "run 7 gets to its end" "$ending $(files current/tax/log)" \
    "$(result_for current 7 "$options") ./7.released"
done
