#!/bin/sh
# Checks that a caller who holds an enrolment can't build a program that gets at its seed.
set -e
mkdir -p tmp/misuse
trap 'rm -rf tmp/misuse' EXIT

build() {
  cat > tmp/misuse/main.stet <<END
import bytes
import json
import timecode { Enrolment }

port Elsewhere { send(user: Enrolment) }

pub fn misuse(edit user: Enrolment) { $1 }

fn main() {}
END
  stet build tmp/misuse/main.stet --dev -o tmp/misuse/main > tmp/misuse/log 2>&1
}

refused() {
  if build "$2" || ! grep -q "error: $1:" tmp/misuse/log; then
    echo "expected $1 from: $2"
    cat tmp/misuse/log
    exit 1
  fi
}

build 'Console.print("{user.skew}")' || { cat tmp/misuse/log; exit 1; }

refused private-field      '_ = user.seed'
refused not-printable      'Console.print("{user}")'
refused interpolation-type 'Log.line("{user}")'
refused unmet-trait        '_ = json.encode(user)'
refused unmet-trait        '_ = bytes.encode(user)'
refused not-yours          'Elsewhere.send(user)'

# Nor can they bring a used step back, or try codes without the store knowing.
refused private-field      'user.last_step = none'
refused not-public         'user.accept("123456", Clock.now(), 1)'
refused not-public         '_ = user.check("123456", Clock.now(), 1, timecode.Limit {})'

# Nor forget a miss or end a lock.
refused private-field      'user.lockout.misses = 0'
refused not-public         'user.unlock()'
refused not-public         'user.remove()'

# Nor move the window, change what a step means, or take on another enrolment's used steps.
refused private-field      'user.skew = 0'
refused private-field      'user.digits = 6'
refused private-field      'user.step_length = 1s'
refused not-public         'user.take_over_from(copy user)'
