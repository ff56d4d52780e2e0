# Three Tugs and a Tide

A terminal game about running a tidal harbor.

    stet build -o tmp/tugs
    tmp/tugs
