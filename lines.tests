// README.md says how to find each size and position in a log, whose lines count from 1.

import ./fifo
import ./linearisable { Malformed, check, check_legality }
import ./test/support/register { History, busy_model }

test "each number that the general check gives leads to the line that it's about" {
  first_lines: History = [:start(1, :set(7)), :finish(1, :busy), :start(2, :get)]
  line = 4

  bad_read = first_lines + [:finish(2, :value(7)), :start(3, :get)]
  expect check(bad_read, busy_model(), 10) is :illegal(prefix) and prefix.size == line
  expect check(bad_read, busy_model(), 0) is :undecided(size) and size + 1 == line
  expect check_legality(bad_read, busy_model(), 10) is :not_legal(place) and place.at + 1 == line
  expect check_legality(bad_read, busy_model(), 0) is :undecided(place) and place.at + 1 == line

  malformed = first_lines + [:finish(1, :done), :start(3, :get)]
  expect check(malformed, busy_model(), 10) fails Malformed { at: 3, .. }
}

test "each number that the queue check gives leads to the line that it's about" {
  first_lines: List<fifo.Event<Int, Int>> = [
    :start(1, :push(0, 7)),
    :finish(1, :done),
    :start(2, :pop(0)),
  ]
  line = 4

  lost = first_lines + [:finish(2, :empty), :start(3, :pop(0))]
  expect fifo.check(lost) is :illegal(failure) and failure.size == line

  unsuitable = first_lines + [:finish(2, :done), :start(3, :pop(0))]
  expect fifo.check(unsuitable) fails fifo.Refusal { at: 3, .. }
}
