# The Site Next Week

Walk a building site on any date in its schedule, and find the weeks when a crew can't reach its work.

    stet build
    tmp/main example
