#!/bin/sh
# README.md says that a program with a model of Ints can prove that its checks end and don't panic.
# An importer may assume less than this folder's own proofs do, so `stet prove` here doesn't show it.
set -eu

package=$PWD
scratch=$(mktemp -d)
trap 'rm -rf "$scratch"' EXIT
cd "$scratch"
stet new . tool empty
stet add "$package" me/linearisable
rm src/*

cat > src/main.stet <<'END'
must not panic
must terminate

import me/linearisable { Event, Model, check, check_legality }

fn swap_in(value: Int, next: Int) -> (Int, Int) { (next, value) }
fn is_negative(reply: Int) -> Bool { reply < 0 }

fn main() {
  history: List<Event<Int, Int>> = [:start(1, 7), :finish(1, -1)]
  model = Model { initial: 0, step: swap_in }
  Console.print("{check(history, model, 10)}")
  Console.print("{check(history, Model { ..model, is_rejection: is_negative }, 10)}")
  Console.print("{check_legality(history, Model { ..model, is_rejection: is_negative }, 10)}")
}
END

stet prove --thorough
