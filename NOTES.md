# Notes

## Rules that must always hold

1. A job only goes to a runner that has every label it requires.
2. A runner gets the oldest queued job that it can run, and isn't left waiting while there is one.
3. No job is held by two runners at once.
4. A job whose runner disconnects before acknowledging it is back at its original place in line.
5. What the server has confirmed survives a restart, and a job never vanishes before it has ended.
6. A canceled job is never handed out, and a drained runner gets nothing new.
7. The spacing, case, order and repetition of labels make no difference.
