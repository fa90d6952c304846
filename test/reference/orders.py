"""Makes up hierarchies, and prints the order that Python's own C3 gives each kind.

A line is "KIND PARENT...:ORDER", where ORDER is empty if Python refused the kind.
A blank line starts a new hierarchy.
"""

import random

rng = random.Random(3)
for _ in range(1000):
    print()
    classes = []
    for number in range(40):
        name = f"k{number}"
        parents = rng.sample(classes, min(len(classes), rng.randrange(6)))
        # Listing the newest first is refused less often, so the hierarchies grow deeper.
        if rng.random() < 0.6:
            parents.sort(key=classes.index, reverse=True)

        try:
            classes.append(type(name, tuple(parents), {}))
            order = [kind.__name__ for kind in classes[-1].__mro__ if kind is not object]
        except TypeError:
            order = []

        print(" ".join([name] + [parent.__name__ for parent in parents]) + ":" + " ".join(order))
