// Splits a trace into a lane for each queue, and links each item's push to the pop that returned
// it. Nothing after this has to look at an item or a queue's name.

import ./trace { Event }

// One queue's calls, in the order that they started, and their events. A call is known by its place
// in `calls`, and a time is a position in the whole trace.
pub data Lane { calls: List<Record> = [], marks: List<Mark> = [] }
pub data Record { id: Int, start: Size, finish: Size? = none, role: Role }
pub data Mark { at: Size, call: Size }

// A push has the pop that returned its item, if any did. A pop that returned an item has its push.
pub type Role = push(Size?) | took(Size) | found_empty | open_pop

// A pop that returned, at position `at`, an item that no ordering could have given it. If that item
// had been pushed, `earlier` has the ids of its push and its first pop.
pub data BadPop { at: Size, id: Int, earlier: (Int, Int)? }

// Takes an accepted trace. It stops at the first bad pop's return, since the trace has failed by
// then.
pub fn split<Queue: Key + Copy, Item: Key + Copy>(
  trace: [Event<Queue, Item>],
) -> (List<Lane>, BadPop?) {
  var lanes = List<Lane>(), numbers = Map<Queue, Size>()
  var places = Map<Int, (Size, Size)>(), pushes = Map<(Size, Item), Size>()
  for at, event in trace {
    match event {
      :start(id, call) => {
        number = numbers.get_or_insert(call.queue(), lanes.size)
        if number == lanes.size { lanes.push(Lane {}) }
        edit lane = lanes[number]
        place = lane.calls.size
        places[id] = (number, place)
        lane.marks.push(Mark { at, call: place })
        match call {
          :push(_, item) => {
            pushes[(number, item)] = place
            lane.calls.push(Record { id, start: at, role: :push(none) })
          }
          :pop(_) => lane.calls.push(Record { id, start: at, role: :open_pop })
        }
      }
      :finish(id, reply) => {
        (number, place) = places[id]
        edit lane = lanes[number]
        match reply {
          :done => {}
          :empty => lane.calls[place].role = :found_empty
          :item(item) => {
            push = pushes.get((number, item)) else return (lanes, BadPop { at, id, earlier: none })
            if lane.calls[push].role is :push(some(pop)) {
              earlier = (lane.calls[push].id, lane.calls[pop].id)
              return (lanes, BadPop { at, id, earlier })
            }

            lane.calls[push].role = :push(place)
            lane.calls[place].role = :took(push)
          }
        }

        lane.calls[place].finish = at
        lane.marks.push(Mark { at, call: place })
      }
    }
  }

  (lanes, none)
}

// The lane's events among the first `size` of the trace.
pub fn Lane.marks_within(self, size: Size) -> [Mark] {
  @marks[..@marks.partition_point(mark => mark.at < size)]
}

pub fn Lane.is_return(self, mark: Mark) -> Bool { mark.at != @calls[mark.call].start }

// A call's role as far as the first `size` events show it.
pub fn Lane.role_within(self, call: Size, size: Size) -> Role {
  match @calls[call].role {
    :push(some(pop)) if @calls[pop].is_finished_within(size) => :push(pop)
    :push(_) => :push(none)
    else => if @calls[call].is_finished_within(size) { @calls[call].role } else { :open_pop }
  }
}

fn Record.is_finished_within(self, size: Size) -> Bool { @finish is some(at) and at < size }
