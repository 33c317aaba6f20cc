"""Fills missing readings plainly, from the words of NOTES.md, for the scripts beside this one."""
WEEK = 168


def filled(readings):
    """`readings` has thousandths for each hour, or None where one is missing."""

    def highest(some):
        return max(reading or 0 for reading in some)

    def stand_in(hour):
        was_seen_busy = highest(readings[hour % WEEK :: WEEK]) > 0
        return highest(readings[hour % 24 :: 24] if was_seen_busy else readings) or 1000

    def nearest(hours):
        return next((readings[hour] for hour in hours if readings[hour] is not None), 0)

    def counted(gap):
        before, after = nearest(reversed(range(gap))), nearest(range(gap, len(readings)))
        return max(stand_in(gap), min(before, after))

    return [counted(hour) if reading is None else reading for hour, reading in enumerate(readings)]
