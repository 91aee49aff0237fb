"""Checks the figures in the report of a finished match."""
import re
from fractions import Fraction

from figures import chance, percent, rise, seen, swing


def listed(items):
    return items[0] if len(items) == 1 else f"{', '.join(items[:-1])} and {items[-1]}"


def lead(points):
    winner, loser = points[-1].winner, points[-1].loser
    text = f"{winner} beat {loser} {points[-1].after.sets_text(winner)}"
    saved = sum(point.before.big_point(loser) == "match point" for point in seen(points))
    lowest = min(chance(point.before, winner) for point in points)
    if saved:
        text += f", saving {saved} match point{'s' * (saved > 1)} on the way"
    elif lowest <= Fraction(1, 4):
        text += f", from a position where the chance of doing so was {percent(lowest)}"
    count = len(seen(points))
    won = sum(point.winner == winner for point in seen(points))
    link = "despite winning only" if 2 * won < count else "and won"
    share = f"{link} {won} of the {count} points"
    if won == 0:
        share = "despite losing every point"
    elif count == 1:
        share = "and won the only point"
    caveat = " that we saw" * (count < len(points))
    return f"{text}, {share}{caveat}." if count else f"{text}."


def key_games(points):
    """The numbers of the points to tell, game by game, and that of the biggest."""
    ranks = [(swing(point), point.prize != "point", n) for n, point in enumerate(points, 1)]
    ranked = [n for _, _, n in sorted(ranks, reverse=True) if not points[n - 1].gap]
    games = {}
    for rank, number in enumerate(ranked):
        game = sum(point.prize != "point" for point in points[:number - 1])
        if rank < 3 or (len(games) < 3 and game not in games):
            games.setdefault(game, []).append(number)
    return [sorted(games[game]) for game in sorted(games)], ranked[0]


def story(point, number, is_biggest):
    score = point.before
    setting = "in the tiebreak" if score.is_tiebreak else f"with {score.server} serving"
    for name in filter(score.big_point, score.players):
        setting += f" and {score.big_point(name)} for {name}"
    reward = point.prize
    if reward == "game":
        reward = "hold" if point.winner == score.server else "break"
    return (
        f"On point {number}, at {score.points_text()} {setting}, {point.story}. "
        + ("" if reward == "point" else f"That was the {reward}, and ")
        + f"{point.winner}'s chances went {rise(point)}."
        + " No point mattered more." * is_biggest
    )


def check_report(lines, season, verdicts):
    points = season.matches[-1]
    blocks = "\n".join(lines[:-1]).split("\n\n")
    _, _, opening, *paragraphs = (block.replace("\n", " ") for block in blocks)
    assert opening == lead(points), opening

    games, biggest = key_games(points)
    for numbers in games:
        scene = paragraphs.pop(0)
        stories = " ".join(story(points[n - 1], n, n == biggest) for n in numbers)
        standing = points[numbers[0] - 1].before.games_text()
        assert scene.partition(" at ")[2] == f"{standing}. {stories}", scene

    heading, _, figures = paragraphs.pop(0).partition(". ")
    assert heading == "BY THE NUMBERS, from Ida", heading
    sentences = re.split(r"(?<=\.) ", figures)
    records = [
        f"{title} ({marks[-1]['feat']})"
        for title, marks in season.book.items()
        if marks and marks[-1]["number"] == len(season.matches)
    ]
    if records:
        assert sentences.pop(0) == f"The match set the record for {listed(records)}.", figures
    assert all(season.check(sentence) for sentence in sentences), figures

    column = " ".join(paragraphs)
    openings = {"held": "as I said they would,", "untested": "I maintain", "failed": "stated"}
    for verdict, words in openings.items():
        theses = [f"that {thesis}" for thesis in verdicts if verdicts[thesis] == verdict]
        if theses:
            expected = f"{words} {listed(theses)}"
            assert f"{expected}." in column or f"{expected}, and nothing" in column, column
        else:
            assert words not in column, column
