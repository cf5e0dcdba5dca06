"""The server's limits, and the largest inputs that they allow."""
MAX_LINE_SIZE = 8_192
MAX_QUEUED_JOBS = 100_000
MAX_REMEMBERED_JOBS = 100_000
MAX_RUNNERS = 10_000
PLACES = {16: 64, 20: 112, 24: 160, 32: 256, 48: 384}  # For each limit on memory, in MB.


def numbered_labels(count, size):
    """Returns a normalised list of labels that each have this size."""
    return ",".join(f"{i:0{size}}" for i in range(count))


LARGEST_PAYLOAD = "x" * 4_096
LONGEST_LABELS = numbered_labels(32, 64)


def longest_description(number):
    """Returns a runner's name and labels, for its sign-in."""
    return f"{number:0128} {LONGEST_LABELS}"
