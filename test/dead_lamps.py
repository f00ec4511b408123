# Chooses lamps to be dead in a drawn rig.
import random


def draw_dead(count):
    """Returns the positions of some of the lamps, counting from 0, and never all of them."""
    return random.sample(range(count), random.randint(1, count - 1))


def dead_lines(dead):
    return [f"dead {at + 1}" for at in dead]
