"""What the scripts check of an answer."""


def check_bounds(answer, true_count=None, about=None):
    """Checks what has to hold of every answer. `about` says which query it was, if that fails."""
    assert answer.lower <= answer.estimate <= answer.upper, (about, answer)
    if true_count is not None:
        assert answer.lower <= true_count <= answer.upper, (about, true_count, answer)
        assert answer.assumptions or answer.estimate == true_count, (about, true_count, answer)


def check_close(answer, true_count, about=None):
    """Also checks that the estimate is within a tenth of the true count."""
    check_bounds(answer, true_count, about)
    assert abs(answer.estimate - true_count) <= true_count / 10, (about, true_count, answer)


def error(answer, true_count):
    """The factor that the estimate is off by."""
    small, large = sorted([max(true_count, 1), max(answer.estimate, 1)])
    return large / small
