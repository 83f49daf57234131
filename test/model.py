# A slow, plain model of the puzzle, written from the spec's words, for the scripts here.


def rings(dishes, tastes):
    """Yields each ring of eleven in which every snake's complaints are true."""

    def is_truthful(left, snake, right):
        sides = [dishes[left], dishes[right]]
        return all(tastes[snake].count(food) <= sides.count(food) for food in tastes[snake])

    def grow(row):
        if len(row) == 11:
            if is_truthful(*row[-2:], row[0]) and is_truthful(row[-1], *row[:2]):
                yield row
            return
        for snake in dishes:
            if snake > row[0] and snake not in row and (len(row) < 2 or is_truthful(*row[-2:], snake)):
                yield from grow(row + [snake])

    for first in sorted(dishes)[:2]:
        yield from grow([first])


def neighbors(ring, snake):
    if snake not in ring:
        return set()
    at = ring.index(snake)
    return {ring[at - 1], ring[(at + 1) % 11]}


def after_olive(fitting, eater, objectors):
    """Keeps the rings in which the real snakes that objected are just the eater's neighbors."""
    return [ring for ring in fitting if neighbors(ring, eater) == objectors & set(ring)]


def strangers(fitting, snakes):
    """Those whom one of these rings leaves out."""
    return {snake for ring in fitting for snake in snakes if snake not in ring}
