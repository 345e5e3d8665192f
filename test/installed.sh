#!/bin/sh
# Builds programs against an installed copy of the package, as a user would. Stet lets them do less
# with its types than it lets code in this folder, such as the demo and the tests.
set -eu

package=$PWD
scratch=$(mktemp -d)
trap 'rm -rf "$scratch"' EXIT
cd "$scratch"
stet new . tool empty
stet add "$package" me/linearisable
rm src/*

# Builds src/main.stet, which should print what's on standard input.
expect_output() {
  cat > expected
  stet build
  tmp/main > printed
  diff expected printed
  rm src/*
}

for file in "$package"/demo/*.stet; do
  sed 's|^import linearisable|import me/linearisable|' "$file" > "src/${file##*/}"
done

expect_output <<'END'
queue: legal, in the order [2, 1, 3]
database: nothing explains finish(4, value(0)), after the calls [2, 1, 3]
END

# README.md's example, as it's written there.
sed -n '/^```stet$/,/^```$/p' "$package/README.md" | grep -v '^```' > src/main.stet
echo 'nothing explains finish(3, value(0))' | expect_output

# Each type that the package gives its users can be printed, even if it holds strings and lists.
cat > src/main.stet <<'END'
import me/linearisable { Event, Model, check }

fn append(lines: List<Text>, line: Text) -> (List<Text>, List<Text>) { (lines + [line], lines) }

fn main() {
  model = Model { initial: List<Text>(), step: append }
  history: List<Event<Text, List<Text>>> =
    [:start(1, "a"), :finish(1, []), :start(2, "b"), :finish(2, ["c"])]
  Console.print("{history[2].text()} {history[3].text()}")
  Console.print("{check(history[..2], model, 10)} {check(history, model, 0)}")

  verdict = check(history, model, 10)
  if verdict is :illegal(prefix) { Console.print("{verdict} {prefix}") }
  _ = check(history[1..], model, 10) catch refusal { Console.print("{refusal} {refusal.reason}") }

  // An optional or () can't be printed by itself, so these events go by their parts.
  plain: List<Event<Int?, ()>> = [:start(1, none), :finish(1, ())]
  Console.print("{plain}")
}
END

expect_output <<'END'
start(2, "b") finish(2, ["c"])
legal([1]) undecided(1)
illegal(Prefix { size: 4, order: [1] }) Prefix { size: 4, order: [1] }
event 0: call 1 finishes, but hasn't started never_started
[start(1, none), finish(1, ())]
END

# A user can release a program whose equal states or calls may differ, as Maps and floats can. The
# package's proofs don't hold for those, so it mustn't ask its importers to prove anything.
cat > src/main.stet <<'END'
import me/linearisable { Event, Model, check, check_by_key }

fn put(values: Map<Text, F64>, call: (Text, F64)) -> (Map<Text, F64>, F64) {
  var next = copy values
  next[call.0] = call.1
  (next, values.get(call.0) else 0.0)
}

fn main() {
  model = Model { initial: Map<Text, F64>(), step: put }
  history: List<Event<(Text, F64), F64>> =
    [:start(1, ("a", 1.5)), :start(2, ("a", 2.5)), :finish(2, 1.5)]
  Console.print("{check(history, model, 100)} {check_by_key(history, model, call => call.0, 100)}")
}
END

stet release
echo 'legal([1, 2]) legal([1, 2])' | expect_output
