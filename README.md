# linearisable

Checks whether a recorded history of overlapping calls could have happened one at a time.
