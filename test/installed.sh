#!/bin/sh
# Builds programs against an installed copy of the package, as a user would. Stet lets them do less
# with its types than it lets code in this folder, such as the demo and the tests.
set -eu

package=$PWD
scratch=$(mktemp -d)
trap 'rm -rf "$scratch"' EXIT

# README.md's blocks of commands or of code, as they're written there: `block LANGUAGE NUMBER`.
block() {
  awk -v fence="\`\`\`$1" -v wanted="$2" \
    '/^```/ { inside = $0 == fence && ++seen == wanted; next } inside' "$package/README.md"
}

# Its steps from an empty folder to a checked history.
ln -s "$package" "$scratch/linearisable"
mkdir "$scratch/program"
cd "$scratch/program"
block sh 1 | sh -eu
block stet 1 > src/main.stet
block sh 2 | sh -eu > printed
echo 'nothing explains finish(5, value(0)), after [1, 3, 4]' | diff - printed
rm src/*

# Builds src/main.stet, which should print what's on standard input.
expect_output() {
  cat > expected
  stet build
  tmp/main > printed
  diff expected printed
  rm src/*
}

for file in "$package"/demo/*.stet; do
  sed 's|^import linearisable|import me/linearisable|' "$file" > "src/${file##*/}"
done

expect_output <<'END'
queue: legal, in the order [2, 1, 3]
database: nothing explains finish(4, value(0)), after the calls [2, 1, 3]
END

# The change that README.md suggests to its first example, and then its other examples.
block stet 1 | sed 's/:finish(5, :value(0))/:finish(5, :value(7))/' > src/main.stet
echo 'legal, in the order [1, 3, 4, 5]' | expect_output
{
  block stet 1 | sed -e '/match check_by_key/,$d' -e 's/check_by_key/check_legality_by_key/'
  block stet 2
  echo '}'
} > src/main.stet
echo 'not legal: see call 5, on line 9' | expect_output
block stet 3 > src/main.stet
echo 'out_of_order, as calls [1, 2, 4] show' | expect_output

# Each type that the package gives its users can be printed, even if it holds strings and lists.
cat > src/main.stet <<'END'
import me/linearisable { Event, Model, check, check_legality }

fn append(lines: List<Text>, line: Text) -> (List<Text>, List<Text>) { (lines + [line], lines) }

fn main() {
  model = Model { initial: List<Text>(), step: append }
  history: List<Event<Text, List<Text>>> =
    [:start(1, "a"), :finish(1, []), :start(2, "b"), :finish(2, ["c"])]
  Console.print("{history[2].text()} {history[3].text()}")
  Console.print("{check(history[..2], model, 10)} {check(history, model, 0)}")

  verdict = check(history, model, 10)
  if verdict is :illegal(prefix) { Console.print("{verdict} {prefix}") }
  _ = check(history[1..], model, 10) catch refusal { Console.print("{refusal} {refusal.reason}") }

  Console.print("{check_legality(history[..2], model, 10)} {check_legality(history, model, 0)}")
  answer = check_legality(history, model, 10)
  if answer is :not_legal(place) { Console.print("{answer} {place}") }

  // An optional or () can't be printed by itself, so these events go by their parts.
  plain: List<Event<Int?, ()>> = [:start(1, none), :finish(1, ())]
  Console.print("{plain}")
}
END

expect_output <<'END'
start(2, "b") finish(2, ["c"])
legal([1]) undecided(1)
illegal(Prefix { size: 4, order: [1] }) Prefix { size: 4, order: [1] }
event 0: call 1 finishes, but hasn't started never_started
legal([1]) undecided(Place { at: 1, id: 1 })
not_legal(Place { at: 3, id: 2 }) Place { at: 3, id: 2 }
[start(1, none), finish(1, ())]
END

# The same goes for the queue check, whose types can all be matched on. A program that uses it can be
# released, with any keys as its queues and items.
cat > src/main.stet <<'END'
import me/linearisable/fifo { Event, Failure, Fault, Reason, Refusal, Verdict }

data Packet { bytes: List<u8>, tag: Int? }

fn describe(verdict: Verdict) -> Text {
  :illegal(Failure { size, order, fault, evidence }) = verdict else return "legal"
  words = match fault {
    :never_pushed => "invented"
    :popped_twice => "repeated"
    :out_of_order => "early"
    :wrongly_empty => "lost"
  }

  "{words} at {size}, after {order}: {evidence}"
}

fn main() {
  tagged: List<Event<Text, (Text, Int)>> =
    [:start(1, :push("rx", ("a", 1))), :start(2, :pop("rx")), :finish(2, :item(("a", 2)))]
  Console.print(tagged.map(event => event.text()).join(" "))
  Console.print("{fifo.check(tagged[..2])} {fifo.check(tagged)}")
  if fifo.check(tagged) is :illegal(failure) { Console.print("{failure}") }
  Console.print("{Fault.all} {Reason.all}")

  packet = Packet { bytes: [0], tag: none }
  packets: List<Event<(), Packet>> =
    [:start(1, :push((), packet)), :finish(1, :done), :start(2, :pop(())), :finish(2, :empty)]
  Console.print(describe(fifo.check(packets)))

  borrowed: List<Event<Str, Str>> = [:start(1, :push("rx", "a")), :start(2, :push("rx", "a"))]
  _ = fifo.check(borrowed) catch refusal {
    Console.print("{refusal} {refusal is Refusal { at: 1, id: 2, reason: :pushed_twice }}")
  }
}
END

stet release
expect_output <<'END'
start(1, push(rx, ("a", 1))) start(2, pop(rx)) finish(2, item(("a", 2)))
legal([]) illegal(Failure { size: 3, order: [], fault: never_pushed, evidence: [2] })
Failure { size: 3, order: [], fault: never_pushed, evidence: [2] }
[never_pushed, popped_twice, out_of_order, wrongly_empty] [started_twice, never_started, finished_twice, pushed_twice, wrong_result]
lost at 4, after [1, 2]: [1, 2]
event 1: call 2 pushes an item that has already been pushed onto its queue true
END

# A user can release a program whose equal states or calls may differ, as Maps and floats can. The
# package's proofs don't hold for those, so it mustn't ask its importers to prove anything.
cat > src/main.stet <<'END'
import me/linearisable { Event, Model, check, check_by_key, check_legality }

fn put(values: Map<Text, F64>, call: (Text, F64)) -> (Map<Text, F64>, F64) {
  var next = copy values
  next[call.0] = call.1
  (next, values.get(call.0) else 0.0)
}

fn main() {
  model = Model { initial: Map<Text, F64>(), step: put }
  history: List<Event<(Text, F64), F64>> =
    [:start(1, ("a", 1.5)), :start(2, ("a", 2.5)), :finish(2, 1.5)]
  Console.print("{check(history, model, 100)} {check_by_key(history, model, call => call.0, 100)}")
  Console.print("{check_legality(history, model, 100)}")
}
END

stet release
expect_output <<'END'
legal([1, 2]) legal([1, 2])
legal([1, 2])
END
