// Records traces of threads that share correct queues, so they're always legal. Unlike a model's
// step, a call here takes no longer on a deep queue.

import random { Rng }
import ../../queue/trace { Call, Event, Reply }

// Threads tend to push onto a queue that has fewer than `depth` items, and to pop from any other.
// They give up on a call with the chance `timeouts`. Half of those calls have taken effect.
pub data Workload { calls: Size, threads: Size, depth: Size, queues: Size = 1, timeouts: F64 = 0.0 }

type Thread = idle | calling(Int, Call<Int, Int>) | answered(Int, Reply<Int>)

// Ids count up from 0, and a push's item is its id.
pub fn record(load: Workload, edit rng: Rng) -> List<Event<Int, Int>> {
  var trace = List<Event<Int, Int>>(), started = 0, busy = 0
  var threads = List.filled(load.threads, Thread.idle)
  var queues = List.filled(load.queues, Deque<Int>())
  while started < load.calls or busy > 0 {
    edit thread = threads[rng.below(load.threads)]
    if thread is not :idle and rng.chance(load.timeouts / 2.0) {
      thread = :idle
      busy -= 1
      continue
    }

    match replace(edit thread, :idle) {
      :idle => if started < load.calls {
        queue = rng.below(load.queues)
        is_push = rng.chance(if queues[queue].size < load.depth { 0.75 } else { 0.25 })
        call: Call<Int, Int> = if is_push { :push(queue, started) } else { :pop(queue) }
        trace.push(:start(started, call))
        thread = :calling(started, call)
        started += 1
        busy += 1
      }
      :calling(id, :push(queue, item)) => {
        queues[queue].push_back(item)
        thread = :answered(id, :done)
      }
      :calling(id, :pop(queue)) => {
        thread =
          :answered(id, if queues[queue].pop_front() is some(item) { :item(item) } else { :empty })
      }
      :answered(id, reply) => {
        trace.push(:finish(id, reply))
        busy -= 1
      }
    }
  }

  trace
}
